// Generic code is proved for the types that it's used with, so this file uses all of the map, with
// keys of Int and of Text. The package's users can't import it.

import ./shardmap { Amount, KeyRange, Limits, PageSize, Route, ShardMap }

pub type Change<K: Key + Ordered + Copy + Owned> =
  | put(Route, K, Int, Amount)
  | get(Route, K)
  | remove(Route, K)
  | scan(Route, KeyRange<K>, PageSize)
  | end_period
  | keep_together(K, K)
  | release(K, K)
  | set_limits(Limits)

fn make<K: Key + Ordered + Copy + Owned>(edit map: ShardMap<K, Int>, change: Change<K>) {
  match change {
    :put(route, key, value, weight) => _ = map.put(route, key, value, weight) catch _ { return }
    :get(route, key) => _ = map.get(route, key)
    :remove(route, key) => _ = map.remove(route, key)
    :scan(route, range, max_entries) => _ = map.scan(route, range, max_entries)
    :end_period => map.end_period()
    :keep_together(one, other) => map.keep_together(one, other)
    :release(one, other) => _ = map.release(one, other)
    :set_limits(limits) => map.set_limits(limits)
  }
}

pub fn with_int_keys(limits: Limits, change: Change<Int>) -> ShardMap<Int, Int> {
  var map = ShardMap<Int, Int>.new(limits)
  make(edit map, change)
  map
}
