// Callers keep running while a map is rebuilt, and their messages come late.

import shardmap { Bounds, Directory, Generation, KeyRange, Limits, ShardMap, StillRefused }
import ./links { Link }

type Table = ShardMap<Int, Int>

const limits = Limits { weight: Bounds { lower: 0, upper: 10 } }

// Returns a map that was given these keys in order. Each weighs 6, and so gets a shard of its own.
fn map_of(generation: Generation, keys: [Int]) -> Table {
  var map = Table.new(limits, generation)
  for key in keys { _ = map.put(map.directory().route(key), key, key, weight: 6) }
  map
}

fn listed(caller: Directory<Int>) -> Text {
  caller.shards().map(listing => "{listing.range}").join(" ")
}

test "a map has the generation that it was given, which is 1 or more" (generation: Generation) {
  map = map_of(generation, [10, 20])
  expect map.generation() == generation and map.directory().generation == generation
  expect Generation.of(1) == 1 and Generation.of(0) is none and Generation.of(-1) is none
}

test "a rebuilt map refuses and corrects an old route, though its shard and version match" {
  link = each(Link.all)
  generation = each(2, 1_799_280_000_000, Int.max_value())
  var caller = map_of(1, [10, 20]).directory(), rebuilt = map_of(generation, [100, 200])
  route = caller.route(5)
  expect route.version == rebuilt.version() and route.shard == rebuilt.shard_of(5).id

  :refused(correction) = link.put(edit rebuilt, route, 5) else panic("it wasn't refused")
  expect rebuilt.size() == 2 and caller.apply(correction)
  expect listed(caller) == "(.., 200) [200, ..)" and caller.shards() == rebuilt.directory().shards()
  expect link.put(edit rebuilt, caller.route(5), 5) == :done(none, none)
  expect rebuilt.weight() == 13
}

test "a rebuilt map with a higher version corrects all of an old directory" {
  var caller = map_of(1, [10, 20]).directory(), rebuilt = map_of(2, [100, 200, 300])
  expect caller.send(5, route => rebuilt.get(route, 5), max_tries: 2) is none
  expect listed(caller) == "(.., 200) [200, 300) [300, ..)"
}

test "another generation's requests aren't traffic, and a lower version's correction is taken" {
  outdated = map_of(1, [10, 20, 30, 40, 50]).directory()
  var rebuilt = Table.new(Limits { ..limits, traffic: Bounds { lower: 0, upper: 100 } }, 7)
  all = KeyRange<Int>.all()
  :refused(of_get) = rebuilt.get(outdated.route(10), 10) else panic("it got")
  :refused(of_remove) = rebuilt.remove(outdated.route(10), 10) else panic("it removed")
  :refused(of_scan) = rebuilt.scan(outdated.route_scan(all), all, 9) else panic("it scanned")
  expect rebuilt.shard_of(10).load.traffic == 0 and rebuilt.version() < outdated.version

  for correction in [of_get, of_remove, of_scan] {
    var caller = copy outdated
    expect caller.apply(correction) and listed(caller) == "(.., ..)"
  }
}

test "a correction of only some shards doesn't move a directory to a later generation" {
  var caller = map_of(1, [10, 20]).directory(), rebuilt = map_of(2, [100, 200])
  reply = rebuilt.put(rebuilt.directory().route(300), 300, 300, weight: 6)
  :done(_, some(correction)) = reply else panic("it wasn't corrected")
  expect correction.shards.map(listing => "{listing.range}") == ["[200, 300)", "[300, ..)"]
  expect not caller.apply(correction) and listed(caller) == "(.., 20) [20, ..)"
}

test "an asker from another generation lacks every shard, whatever its version" {
  map = map_of(2, [100, 200, 300])
  expect map.correction_since(2, map.version()) is none

  generation = each(0, 1, 3)
  for version in 0..=map.version() + 1 {
    correction = map.correction_since(generation, version) else panic("it lacks nothing")
    expect correction.generation == 2 and correction.since == 0
    expect correction.shards == map.directory().shards()
  }
}

test "a late correction that lists every shard is ignored, and the reply behind it is taken" {
  var map = map_of(1, [])
  :refused(late) = map.get(Directory<Int>.new().route(10), 10) else panic("it wasn't refused")
  var caller = map.directory()
  for key in [10, 20] {
    _ = caller.send(key, route => map.put(route, key, key, weight: 6))
  }

  reply = map.put(caller.route(30), 30, 30, weight: 6)
  :done(_, some(correction)) = reply else panic("it wasn't corrected")
  expect not caller.apply(late) and listed(caller) == "(.., 20) [20, ..)"
  expect caller.apply(correction) and listed(caller) == "(.., 20) [20, 30) [30, ..)"
}

test "a caller who has reached the rebuilt map ignores the old one, and can't use it" {
  var earlier = map_of(1, [10, 20, 30, 40, 50]), caller = map_of(2, [100, 200]).directory()
  whole = earlier.correction_since(0, 0) else panic("a new directory lacks nothing")
  expect whole.version > caller.version and whole.shards.size == 5
  expect not caller.apply(whole)

  expect caller.send(
    5,
    route => earlier.put(route, 5, 5, weight: 6),
    max_tries: 3,
  ) fails StillRefused { tries: 3 }
  range = KeyRange<Int>.all()
  expect caller.send_scan(
    range,
    route => earlier.scan(route, range, 9),
    max_tries: 3,
  ) fails StillRefused { tries: 3 }
  expect earlier.size() == 5 and listed(caller) == "(.., 200) [200, ..)"
}

test "a map that was given another's generation keeps a write out of the wrong shard" {
  var twin = map_of(1, [100, 200])
  expect twin.put(map_of(1, [10, 20]).directory().route(50), 50, 50, weight: 1) is :refused(_)
  expect twin.size() == 2 and twin.shards().map(shard => shard.load.weight) == [6, 6]
}

test "a caller who's ahead of a map that was given its generation needs a new directory" {
  var caller = map_of(1, [10, 20, 30, 40, 50]).directory(), twin = map_of(1, [100, 200])
  expect caller.send(200, route => twin.remove(route, 200)) fails StillRefused { .. }

  caller = Directory.new()
  expect caller.send(200, route => twin.remove(route, 200), max_tries: 2) == 200
}
