// Who follows each feed, as a newcomer or as a veteran. eras.stet says why that matters.
import shared_state { Table, Visitor }
import ./sensor { FeedId }
import ./subscribers { SubscriberId }

// A sensor's full name, and one of its feeds.
pub type FeedKey = (Text, FeedId)

// A newcomer joined its feed during an outage, and the feed has sent nothing since.
pub type Role = newcomer | veteran

pub type Audience {
  pub readonly newcomers: Set<SubscriberId> = Set(),
  pub readonly veterans: Set<SubscriberId> = Set(),
}
  claim every id: SubscriberId { not (@newcomers.has(id) and @veterans.has(id)) }

pub fn Audience.size(self) -> Int { @newcomers.size + @veterans.size }

pub fn Audience.is_empty(self) -> Bool { @newcomers.is_empty() and @veterans.is_empty() }

pub fn Audience.has_only_veterans(self) -> Bool { @newcomers.is_empty() and not @is_empty() }

// An audience is split if it has both kinds. This is 1 if it is, and otherwise 0.
fn Audience.splits(self) -> Int { min(@newcomers.size, @veterans.size).sign() }

// Every open feed has an audience. One that's empty is kept until its feed is closed.
pub type Audiences {
  by_feed: Table<FeedKey, Audience> = Table(),

  // How many of them are split, in all and for each sensor that has any.
  split_count: Int = 0,
  split_counts: Table<Text, Int> = Table(),
}

pub spec fn Audiences.role(self, key: FeedKey, id: SubscriberId) -> Role? {
  audience = try @by_feed.get(key)
  if audience.newcomers.has(id) {
    :newcomer
  } else if audience.veterans.has(id) {
    :veteran
  } else {
    none
  }
}

spec fn has_same_roles(before: Audiences, after: Audiences) -> Bool {
  every key: FeedKey {
    every id: SubscriberId { after.role(key, id) == before.role(key, id) }
  }
}

// The subscriber has this role in one audience, and every other role is as it was.
spec fn sets_role(
  before: Audiences,
  after: Audiences,
  key: FeedKey,
  id: SubscriberId,
  role: Role?,
) -> Bool {
  every other_key: FeedKey {
    every other: SubscriberId {
      after.role(other_key, other)
        == if other_key == key and other == id { role } else { before.role(other_key, other) }
    }
  }
}

pub fn Audiences.new() -> Audiences {
  claim every key: FeedKey {
    every id: SubscriberId { result.role(key, id) is none }
  }

  Audiences {}
}

pub fn Audiences.visit_tables(edit self, edit visitor: Visitor) {
  claim has_same_roles(old self, self)

  @by_feed.visit(edit visitor)
  @split_counts.visit(edit visitor)
}

pub fn Audiences.at(self, key: FeedKey) -> read Audience {
  claim every id: SubscriberId {
    result.newcomers.has(id) == (@role(key, id) == :newcomer)
      and result.veterans.has(id) == (@role(key, id) == :veteran)
  }

  @by_feed.at(key)
}

// How many feeds there'd be if the newcomers of each split audience needed one of their own.
pub fn Audiences.feeds_at_worst(self) -> Int { @by_feed.size() + @split_count }

pub fn Audiences.splits_of(self, name: Str) -> Int { @split_counts.get(name) else 0 }

fn Audiences.count_splits(edit self, name: Str, change: Int) {
  claim identical(@by_feed, old @by_feed)

  if change == 0 { return }
  @split_count += change
  count = @splits_of(name) + change
  if count == 0 { @split_counts.remove(name) } else { @split_counts.put(name, count) }
}

pub fn Audiences.add(edit self, key: FeedKey, id: SubscriberId, role: Role) {
  proved require @role(key, id) is none
  claim sets_role(old self, self, key, id, role)

  edit audience = @by_feed.get_or_insert(key, Audience {})
  splits_before = audience.splits()
  match role {
    :newcomer => audience.newcomers.add(id)
    :veteran => audience.veterans.add(id)
  }

  @count_splits(key.0, audience.splits() - splits_before)
}

// Returns whether that has left the audience empty.
pub fn Audiences.remove(edit self, key: FeedKey, id: SubscriberId) -> Bool {
  claim sets_role(old self, self, key, id, none)

  edit audience = @by_feed.at_to_edit(key)
  splits_before = audience.splits()
  audience.newcomers.swap_remove(id)
  audience.veterans.swap_remove(id)
  is_empty = audience.is_empty()
  @count_splits(key.0, audience.splits() - splits_before)
  is_empty
}

// For when a feed sends something, which makes veterans of its whole audience.
pub fn Audiences.promote_newcomers(edit self, key: FeedKey) {
  claim every other: FeedKey {
    every id: SubscriberId {
      @role(other, id)
        == if other == key and (old self).role(key, id) is not none {
          :veteran
        } else {
          (old self).role(other, id)
        }
    }
  }

  edit audience = @by_feed.at_to_edit(key)
  splits_before = audience.splits()
  audience.veterans.add_all(replace(edit audience.newcomers, Set()))
  @count_splits(key.0, -splits_before)
}

// Returns whether it did, and so whether the feed has to be closed.
pub fn Audiences.remove_if_empty(edit self, key: FeedKey) -> Bool {
  claim has_same_roles(old self, self)
  claim if result {
    every id: SubscriberId { @role(key, id) is none }
  }

  is_empty = @by_feed.get(key) is some(audience) and audience.is_empty()
  if is_empty { @by_feed.remove(key) }
  is_empty
}
