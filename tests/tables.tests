// Builds small maps, and describes them in text.

import shardmap { Bounds, Limits, ShardMap, Worker }

pub type Table = ShardMap<Int, Int>

pub fn by_weight(lower: Int, upper: Int) -> Limits { Limits { weight: Bounds { lower, upper } } }

pub fn put(edit map: Table, key: Int, weight: Int) {
  expect map.put(map.directory().route(key), key, key, weight) is :done(_, _)
}

// Its shards are (.., 20), [20, 30), [30, 40) and [40, ..).
pub fn four_shards() -> Table {
  var map = Table.new(by_weight(0, 10), generation: 1)
  for (key, weight) in [(10, 6), (20, 7), (30, 8), (40, 9)] { put(edit map, key, weight) }
  map
}

pub fn placed(map: Table) -> Text {
  map.shards().map(shard => "{shard.range}@{name_of(shard.worker)}").join(" ")
}

pub fn collect(edit map: Table) -> Text {
  map.collect_handovers().map(it => "{it.range} {name_of(it.from)} to {it.to}").join("; ")
}

fn name_of(worker: Worker?) -> Text {
  if worker is some(number) { "{number}" } else { "none" }
}
