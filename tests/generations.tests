// Callers keep running while a map is rebuilt, and their messages come late.

import shardmap { Bounds, Directory, Generation, KeyRange, Limits, ShardMap, StillRefused }

type Table = ShardMap<Int, Int>

const limits = Limits { weight: Bounds { lower: 0, upper: 10 } }

// Returns a map that was given these keys in order. Each weighs 6, and so gets a shard of its own.
fn map_of(generation: Generation, keys: [Int]) -> Table {
  var map = Table.new(limits, generation)
  for key in keys { _ = map.put(map.directory().route(key), key, key, weight: 6) }
  map
}

fn listed(caller: Directory<Int>) -> Text {
  caller.shards().map(listing => "{listing.range}").join(" ")
}

test "a rebuilt map refuses and corrects an old route, though its shard and version match" {
  var caller = map_of(1, [10, 20]).directory(), rebuilt = map_of(2, [100, 200])
  route = caller.route(5)
  expect route.version == rebuilt.version() and route.shard == rebuilt.shard_of(5).id

  :refused(correction) = rebuilt.put(route, 5, 5, weight: 1) else panic("it wasn't refused")
  expect rebuilt.size() == 2 and caller.apply(correction)
  expect listed(caller) == "(.., 200) [200, ..)" and caller.shards() == rebuilt.directory().shards()
  expect rebuilt.put(caller.route(5), 5, 5, weight: 1) == :done(none, none)
  expect rebuilt.weight() == 13
}

test "a rebuilt map with a higher version corrects all of an old directory" {
  var caller = map_of(1, [10, 20]).directory(), rebuilt = map_of(2, [100, 200, 300])
  expect caller.send(5, route => rebuilt.get(route, 5), max_tries: 2) is none
  expect listed(caller) == "(.., 200) [200, 300) [300, ..)"
}

test "a late correction that lists every shard is ignored, and the reply behind it is taken" {
  var map = map_of(1, [])
  :refused(late) = map.get(Directory<Int>.new().route(10), 10) else panic("it wasn't refused")
  var caller = map.directory()
  for key in [10, 20] {
    _ = caller.send(key, route => map.put(route, key, key, weight: 6))
  }

  reply = map.put(caller.route(30), 30, 30, weight: 6)
  :done(_, some(correction)) = reply else panic("it wasn't corrected")
  expect not caller.apply(late) and listed(caller) == "(.., 20) [20, ..)"
  expect caller.apply(correction) and listed(caller) == "(.., 20) [20, 30) [30, ..)"
}

test "a caller who has reached the rebuilt map ignores the old one, and can't use it" {
  var earlier = map_of(1, [10, 20, 30, 40, 50]), caller = map_of(2, [100, 200]).directory()
  whole = earlier.correction_since(0, 0) else panic("a new directory lacks nothing")
  expect whole.version > caller.version and whole.shards.size == 5
  expect not caller.apply(whole)

  expect caller.send(
    5,
    route => earlier.put(route, 5, 5, weight: 6),
    max_tries: 3,
  ) fails StillRefused { tries: 3 }
  range = KeyRange<Int>.all()
  expect caller.send_scan(
    range,
    route => earlier.scan(route, range, 9),
    max_tries: 3,
  ) fails StillRefused { tries: 3 }
  expect earlier.size() == 5 and listed(caller) == "(.., 200) [200, ..)"
}
