fn depth(node: Frozen<Node<Int>>) -> Int {
  if node.shape is :pair(left, right) { 1 + max(depth(left), depth(right)) } else { 0 }
}

fn leaf_count(node: Frozen<Node<Int>>) -> Int {
  if node.shape is :pair(left, right) { leaf_count(left) + leaf_count(right) } else { 1 }
}

// The rope has to hold `first..end`, in a tree that's shallow and has few leaves with room to
// spare.
fn check(rope: Rope<Int>, first: Int, end: Int) {
  expect List.filled_by(rope.size(), i => rope.at(i)) == List.filled_by(end - first, i => first + i)
  root = rope.root else return
  bits = root.size.to_radix(2, 1).size
  expect depth(root) <= bits + 1 and leaf_count(root) <= root.size / max_leaf_size + bits + 1
}

type Count = Int where 0 <= it <= 300
type Step = push(Count) | drop(Count)

test "a rope holds what was pushed and not dropped" (steps: List<Step>) {
  var rope = Rope<Int>(), first = 0, end = 0
  for step in steps {
    match step {
      :push(count) => {
        for item in end..end + count { rope.push(item) }
        end += count
      }
      :drop(count) => if count <= rope.size() {
        rope.drop_first(count)
        first += count
      }
    }
  }

  check(rope, first, end)
}

test "a rope that slides along stays shallow" {
  size = each(1, 3, 64, 65, 100, 1000, 5000)
  var rope = Rope<Int>()
  for item in 0..30_000 {
    rope.push(item)
    if rope.size() > size { rope.drop_first(1) }
    if item % 1999 == 0 { check(rope, item + 1 - rope.size(), item + 1) }
  }
}

test "a copy is left as it was" {
  var rope = Rope<Int>()
  for item in 0..100 { rope.push(item) }
  earlier = rope
  rope.push(100)
  rope.drop_first(70)
  check(earlier, 0, 100)
  check(rope, 70, 101)
}
