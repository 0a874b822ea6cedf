// The rules of SPEC.md as a user would put them. The package's users can't import this file.
//
// Generic code is proved for the types that it's used with, which the last functions here choose.

import ./layout { are_in_order, follow_on }
import ./shardmap { Amount, Directory, KeyRange, Limits, PageSize, Route, ShardMap }

// Every key is in one shard, and in no other.
pub proof fn has_one_owner<K: Key + Ordered + Copy + Owned>(map: ShardMap<K, Int>, key: K) {
  claim map.shard_of(key).range.has(key)
  claim every i, one in map.shards() {
    every j, other in map.shards() {
      if one.range.has(key) and other.range.has(key) { i == j }
    }
  }

  are_in_order(map.shards())
}

// A shard that has one key of a group has all the others.
pub proof fn is_never_parted<K: Key + Ordered + Copy + Owned>(
  map: ShardMap<K, Int>,
  first: K,
  last: K,
  one: K,
  other: K,
) {
  claim if map.has_group((first, last)) and first <= one <= last and first <= other <= last {
    every shard in map.shards() { shard.range.has(one) == shard.range.has(other) }
  }
}

// However a map came about, no two neighbors are still waiting to merge.
pub proof fn has_merged<K: Key + Ordered + Copy + Owned>(map: ShardMap<K, Int>) {
  claim every at in 1..map.shards().size {
    not map.limits().call_for_merging(map.shards()[at - 1].load, map.shards()[at].load)
  }
}

pub type Change<K: Key + Ordered + Copy + Owned> =
  | put(Route, K, Int, Amount)
  | get(Route, K)
  | remove(Route, K)
  | scan(Route, KeyRange<K>, PageSize)
  | end_period
  | keep_together(K, K)
  | release(K, K)
  | set_limits(Limits)

fn make<K: Key + Ordered + Copy + Owned>(edit map: ShardMap<K, Int>, change: Change<K>) {
  claim follow_on(map.shards(), map.version(), (old map).shards(), (old map).version())

  match change {
    :put(by, at, value, weight) => _ = map.put(by, at, value, weight) catch _ { return }
    :get(by, at) => _ = map.get(by, at)
    :remove(by, at) => _ = map.remove(by, at)
    :scan(by, range, max_entries) => _ = map.scan(by, range, max_entries)
    :end_period => map.end_period()
    :keep_together(one, other) => map.keep_together(one, other)
    :release(one, other) => _ = map.release(one, other)
    :set_limits(limits) => map.set_limits(limits)
  }
}

// A caller learns of a shard, and then anything at all happens to the map. If a write in that
// shard's name is carried out, then the shard is still there, with the range that the caller knew,
// and it owns the key.
fn write_late<K: Key + Ordered + Copy + Owned>(
  edit map: ShardMap<K, Int>,
  known_at: Size,
  changes: [Change<K>],
  key: K,
  is_removal: Bool,
) -> Bool {
  require known_at < map.shards().size
  claim if result { (old map).shards()[known_at].range.has(key) }

  known = copy map.shards()[known_at]
  route = Route { version: map.version(), shard: known.id }
  for change in changes {
    invariant known.id <= map.version()
    invariant every shard in map.shards() {
      if shard.id == known.id { shard.range == known.range }
    }

    make(edit map, change)
  }

  reply = if is_removal {
    map.remove(route, key)
  } else {
    map.put(route, key, 0) catch _ { return false }
  }

  reply is :done(_, _)
}

// A caller's directory is current, and then anything at all happens to the map. The reply to one
// request, about any key, makes it right about every key again.
fn catch_up<K: Key + Ordered + Copy + Owned>(
  edit map: ShardMap<K, Int>,
  edit caller: Directory<K>,
  changes: [Change<K>],
  asked: K,
  other: K,
) {
  claim if (old caller).version == (old map).version()
      and (old caller).route(other).shard == (old map).shard_of(other).id {
    caller.version == map.version() and caller.route(other).shard == map.shard_of(other).id
  }

  for change in changes { make(edit map, change) }

  reply = map.put(caller.route(asked), asked, 0, weight: 0) catch _ {
    panic("a weight of 0 always fits")
  }

  prove follow_on(map.shards(), map.version(), (old map).shards(), (old map).version())
  match reply {
    :done(_, none) => {}
    :done(_, some(correction)) | :refused(correction) => caller.apply(correction)
  }
}

fn use_rules<K: Key + Ordered + Copy + Owned>(
  limits: Limits,
  changes: [Change<K>],
  keys: [K; 4],
) -> Bool {
  var map = ShardMap<K, Int>.new(limits)
  for change in changes { make(edit map, change) }

  // Nothing needs these, but citing them is what has them proved for this type of key.
  proof has_one_owner(map, keys[0])
  proof is_never_parted(map, keys[0], keys[1], keys[2], keys[3])
  proof has_merged(map)

  var caller = map.directory()
  catch_up(edit map, edit caller, changes, keys[0], keys[1])
  write_late(edit map, 0, changes, keys[0], true)
}

pub fn with_int_keys(limits: Limits, changes: [Change<Int>], keys: [Int; 4]) -> Bool {
  use_rules(limits, changes, keys)
}

pub fn with_text_keys(limits: Limits, changes: [Change<Text>], keys: [Text; 4]) -> Bool {
  use_rules(limits, changes, keys)
}
