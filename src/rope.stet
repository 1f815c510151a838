// A list that grows at its end and shrinks at its start, and whose copies share their items.
//
// Every change to the broker copies the sensor that it edits, so a sensor's history can't be a
// List. A `shared_state.Queue` takes up to 80 bytes for each item, and never gives them back.
must only panic explicitly

// Adding an item copies the last leaf, and each leaf takes about 100 bytes besides its items.
const max_leaf_size = 64

pub type Rope<T: Copy + Owned> { root: Frozen<Node<T>>? = none }

type Shape<T: Copy + Owned> = leaf(List<T>) | pair(Frozen<Node<T>>, Frozen<Node<T>>)

type Node<T: Copy + Owned> { size: Size, shape: Shape<T>, items: ProofOnly<List<T>> }
  claim @size == @items.size and @size > 0
  claim if @shape is :leaf(items) { @items == items }
  claim if @shape is :pair(left, right) { @items == left.items + right.items }

pub spec fn Rope.items(self) -> [T] {
  if @root is some(root) { root.items } else { [] }
}

pub fn Rope.new<T: Copy + Owned>() -> Rope<T> {
  claim result.items().is_empty()

  Rope {}
}

pub fn Rope.size(self) -> Size {
  claim result == @items().size

  if @root is some(root) { root.size } else { 0 }
}

pub fn Rope.at(self, index: Int) -> T {
  require 0 <= index < @size()
  claim result == @items()[index]

  item_at(@root else panic("the rope isn't empty"), index)
}

pub fn Rope.push(edit self, take item: T) {
  claim @items() == (old self).items() + [item]

  @root = if @root is some(root) { with_last(root, item) } else { leaf([item]) }
}

pub fn Rope.drop_first(edit self, count: Int) {
  require 0 <= count <= @size()
  claim @items() == (old self).items()[count..]

  @root = if @root is some(root) and count < root.size { without_first(root, count) } else { none }
}

fn leaf<T: Copy + Owned>(take items: List<T>) -> Frozen<Node<T>> {
  proved require not items.is_empty()
  claim result.items == items

  Frozen.of(Node { size: items.size, items: proof_only(items), shape: :leaf(items) })
}

fn pair<T: Copy + Owned>(
  take left: Frozen<Node<T>>,
  take right: Frozen<Node<T>>,
) -> Frozen<Node<T>> {
  claim result.items == left.items + right.items

  size = Size.of(left.size + right.size) else panic("every item is in memory")
  Frozen.of(Node { size, items: proof_only(left.items + right.items), shape: :pair(left, right) })
}

fn item_at<T: Copy + Owned>(node: Frozen<Node<T>>, index: Int) -> T {
  proved require 0 <= index < node.size
  claim result == node.items[index]

  match node.shape {
    :leaf(items) => items[index]
    :pair(left, right) => if index < left.size {
      item_at(left, index)
    } else {
      item_at(right, index - left.size)
    }
  }
}

// The last leaf stays just below the root until it's full, so that few nodes are copied.
fn with_last<T: Copy + Owned>(node: Frozen<Node<T>>, take item: T) -> Frozen<Node<T>> {
  claim result.items == node.items + [item]

  match node.shape {
    :leaf(items) if items.size < max_leaf_size => leaf(items + [item])
    :leaf(_) => pair(node, leaf([item]))
    :pair(left, right) if right.size < max_leaf_size => pair(left, with_last(right, item))
    :pair(left, right) => pair(joined(left, right), leaf([item]))
  }
}

// A pair's right side grows only until it's as large as its left, which keeps the tree shallow.
fn joined<T: Copy + Owned>(node: Frozen<Node<T>>, last: Frozen<Node<T>>) -> Frozen<Node<T>> {
  claim result.items == node.items + last.items

  if node.shape is :pair(left, right) and right.size < left.size {
    pair(left, joined(right, last))
  } else {
    pair(node, last)
  }
}

fn without_first<T: Copy + Owned>(node: Frozen<Node<T>>, count: Int) -> Frozen<Node<T>> {
  proved require 0 <= count < node.size
  claim result.items == node.items[count..]

  match node.shape {
    :leaf(items) => leaf(copy items[count..])
    :pair(left, right) if count < left.size => pair(without_first(left, count), right)
    :pair(left, right) => without_first(right, count - left.size)
  }
}
