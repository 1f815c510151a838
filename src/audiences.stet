// Who follows each feed, as a newcomer or as a veteran. eras.stet says why that matters.
import shared_state { Table, Visitor }
import ./sensor { FeedId }
import ./subscribers { SubscriberId }

// A sensor's full name, and one of its feeds.
pub type FeedKey = (Text, FeedId)

// A newcomer joined its feed during an outage, and the feed has sent nothing since.
pub type Role = newcomer | veteran

pub type Audience {
  pub readonly newcomers: Set<SubscriberId> = Set(),
  pub readonly veterans: Set<SubscriberId> = Set(),
}

pub fn Audience.size(self) -> Int { @newcomers.size + @veterans.size }

pub fn Audience.is_empty(self) -> Bool { @newcomers.is_empty() and @veterans.is_empty() }

pub fn Audience.has_only_veterans(self) -> Bool { @newcomers.is_empty() and not @is_empty() }

// An audience is split if it has both kinds. This is 1 if it is, and otherwise 0.
fn Audience.splits(self) -> Int { min(@newcomers.size, @veterans.size).sign() }

// Every open feed has an audience. One that's empty is kept until its feed is closed.
pub type Audiences { by_feed: Table<FeedKey, Audience> = Table(), split_count: Int = 0 }

pub spec fn Audiences.role(self, key: FeedKey, id: SubscriberId) -> Role? {
  audience = try @by_feed.get(key)
  if audience.newcomers.has(id) {
    :newcomer
  } else if audience.veterans.has(id) {
    :veteran
  } else {
    none
  }
}

spec fn has_same_roles(before: Audiences, after: Audiences) -> Bool {
  every key: FeedKey {
    every id: SubscriberId { after.role(key, id) == before.role(key, id) }
  }
}

// The subscriber has this role in one audience, and every other role is as it was.
spec fn sets_role(
  before: Audiences,
  after: Audiences,
  key: FeedKey,
  id: SubscriberId,
  role: Role?,
) -> Bool {
  every other_key: FeedKey {
    every other: SubscriberId {
      after.role(other_key, other)
        == if other_key == key and other == id { role } else { before.role(other_key, other) }
    }
  }
}

pub fn Audiences.new() -> Audiences {
  claim every key: FeedKey {
    every id: SubscriberId { result.role(key, id) is none }
  }

  Audiences {}
}

pub fn Audiences.visit_tables(edit self, edit visitor: Visitor) {
  claim has_same_roles(old self, self)

  @by_feed.visit(edit visitor)
}

pub fn Audiences.at(self, key: FeedKey) -> read Audience {
  claim every id: SubscriberId {
    result.newcomers.has(id) == (@role(key, id) == :newcomer)
      and (result.newcomers.has(id) or result.veterans.has(id)) == (@role(key, id) is not none)
  }

  @by_feed.at(key)
}

// How many feeds there'd be if the newcomers of each split audience needed one of their own.
pub fn Audiences.feeds_at_worst(self) -> Int { @by_feed.size() + @split_count }

// How many of these feeds of a sensor have a split audience.
pub fn Audiences.count_splits(self, name: Str, feeds: [FeedId]) -> Int {
  if @split_count == 0 { 0 } else { feeds.sum(feed => @by_feed.at((name, feed)).splits()) }
}

pub fn Audiences.add(edit self, key: FeedKey, id: SubscriberId, role: Role) {
  proved require @role(key, id) is none
  claim sets_role(old self, self, key, id, role)

  edit audience = @by_feed.get_or_insert(key, Audience {})
  @split_count -= audience.splits()
  match role {
    :newcomer => audience.newcomers.add(id)
    :veteran => audience.veterans.add(id)
  }

  @split_count += audience.splits()
}

// Returns whether that has left the audience empty.
pub fn Audiences.remove(edit self, key: FeedKey, id: SubscriberId) -> Bool {
  claim sets_role(old self, self, key, id, none)

  edit audience = @by_feed.at_to_edit(key)
  @split_count -= audience.splits()
  audience.newcomers.swap_remove(id)
  audience.veterans.swap_remove(id)
  @split_count += audience.splits()
  audience.is_empty()
}

// For when a feed sends something, which makes veterans of its whole audience.
pub fn Audiences.promote_newcomers(edit self, key: FeedKey) {
  claim every other: FeedKey {
    every id: SubscriberId {
      @role(other, id)
        == if other == key and (old self).role(key, id) is not none {
          :veteran
        } else {
          (old self).role(other, id)
        }
    }
  }

  // A change copies each row that it edits.
  if @by_feed.at(key).newcomers.is_empty() { return }
  edit audience = @by_feed.at_to_edit(key)
  @split_count -= audience.splits()
  audience.veterans.add_all(replace(edit audience.newcomers, Set()))
}

// Returns whether it did, and so whether the feed has to be closed.
pub fn Audiences.remove_if_empty(edit self, key: FeedKey) -> Bool {
  claim has_same_roles(old self, self)
  claim if result {
    every id: SubscriberId { @role(key, id) is none }
  }

  is_empty = @by_feed.get(key) is some(audience) and audience.is_empty()
  if is_empty { @by_feed.remove(key) }
  is_empty
}
