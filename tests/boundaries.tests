// The owner fixes boundaries at keys.

import shardmap { Bounds, Limits, Load, SeparatesGroup }
import ./links { Link }
import ./tables { Table, by_weight, collect, four_shards, placed, put }

fn empty() -> Table { Table.new(by_weight(3, 10), generation: 1) }

fn weighed(map: Table) -> Text {
  map.shards().map(shard => "{shard.range}={shard.load.weight}").join(" ")
}

// Puts the key's shard on worker 2 and the rest on worker 1, with no handovers left to collect.
fn set_apart(edit map: Table, key: Int) {
  map.add_worker(1)
  map.add_worker(2)
  map.move_shard(key, 2)
  _ = map.collect_handovers()
}

test "an empty map is cut at its fixed boundaries, and stays so while they're fixed" {
  var map = empty()
  expect map.fixed_boundaries() == []
  map.fix_boundary(200)
  map.fix_boundary(100)
  expect weighed(map) == "(.., 100)=0 [100, 200)=0 [200, ..)=0"
  expect map.fixed_boundaries() == [100, 200]

  version = map.version()
  map.fix_boundary(100)
  map.end_period()
  map.end_period()
  expect map.version() == version and map.fixed_boundaries() == [100, 200]

  expect map.unfix_boundary(100)
  expect weighed(map) == "(.., 200)=0 [200, ..)=0"
  expect not map.unfix_boundary(100)
  expect map.fixed_boundaries() == [200]
}

test "a map that's divided and placed first is loaded with no handovers" {
  var map = empty()
  map.add_worker(1)
  map.add_worker(2)
  map.fix_boundary(100)
  map.move_shard(100, 2)
  _ = map.collect_handovers()

  for key in [10, 20, 110, 120] { put(edit map, key, 6) }
  expect placed(map) == "(.., 20)@1 [20, 100)@1 [100, 120)@2 [120, ..)@2"
  expect collect(edit map) == ""
}

test "a route to the shard that was cut is refused and corrected, and the others keep their ids" {
  link = each(Link.all)
  var map = four_shards(), caller = map.directory()
  (kept, before) = (caller.route(27), copy map.shards())
  map.fix_boundary(25)
  expect weighed(map) == "(.., 20)=6 [20, 25)=7 [25, 30)=0 [30, 40)=8 [40, ..)=9"
  expect map.shards()[0] == before[0] and map.shards()[3..] == before[2..]

  expect link.put(edit map, kept, 27) is :refused(correction) and caller.apply(correction)
  expect link.put(edit map, caller.route(27), 27) is :done(none, none)
  expect weighed(map) == "(.., 20)=6 [20, 25)=7 [25, 30)=1 [30, 40)=8 [40, ..)=9"
}

test "fixing a boundary that's already there changes no shard, but stops a merge across it" {
  var map = four_shards()
  map.fix_boundary(20)
  expect map.version() == four_shards().version() and map.shards() == four_shards().shards()

  map.set_limits(by_weight(9, 20))
  expect weighed(map) == "(.., 20)=6 [20, 40)=15 [40, ..)=9"

  (version, before) = (map.version(), copy map.shards())
  expect not map.unfix_boundary(40)
  expect map.unfix_boundary(20)
  expect map.version() == version and map.shards() == before
}

test "unfixing merges two shards that are due to, on the worker of the heavier" {
  var map = four_shards()
  set_apart(edit map, 20)
  map.fix_boundary(20)
  map.set_limits(by_weight(7, 20))
  expect map.shards().size == 4

  expect map.unfix_boundary(20)
  expect placed(map) == "(.., 30)@2 [30, 40)@1 [40, ..)@1"
  expect collect(edit map) == "(.., 20) 1 to 2"
}

test "a part that's quiet merges with its other neighbor, and may change worker" {
  var map = empty()
  for (key, weight) in [(10, 6), (20, 6), (30, 4), (20, 1), (10, 2)] { put(edit map, key, weight) }
  expect weighed(map) == "(.., 20)=2 [20, ..)=5"
  set_apart(edit map, 20)

  map.fix_boundary(30)
  expect weighed(map) == "(.., 30)=3 [30, ..)=4" and placed(map) == "(.., 30)@1 [30, ..)@2"
  expect collect(edit map) == "[20, 30) 2 to 1"
}

test "both parts can merge away at once" {
  var map = empty()
  for (key, weight) in [(10, 6), (20, 6), (30, 6), (25, 2), (20, 2), (10, 3), (30, 3)] {
    put(edit map, key, weight)
  }

  expect weighed(map) == "(.., 20)=3 [20, 30)=4 [30, ..)=3"
  set_apart(edit map, 20)

  map.fix_boundary(25)
  expect weighed(map) == "(.., 25)=5 [25, ..)=5"
  expect collect(edit map) == "[20, 30) 2 to 1"
}

test "each part has the traffic of its own keys, in both periods" {
  var map = empty()
  map.set_limits(Limits { ..map.limits(), traffic: Bounds { lower: 0, upper: 100 } })
  for key in [5, 5, 50] { _ = map.get(map.directory().route(key), key) }
  map.end_period()
  for key in [50, 50, 50] { _ = map.get(map.directory().route(key), key) }

  map.fix_boundary(50)
  expect weighed(map) == "(.., 50)=0 [50, ..)=0"
  expect map.shards().map(shard => shard.load)
    == [Load { traffic: 0, last_traffic: 2 }, Load { traffic: 3, last_traffic: 1 }]
}

test "a boundary can be fixed at the least key, the greatest, or just past one that's fenced off" {
  var map = empty()
  put(edit map, 1, 50)
  map.fix_boundary(2)
  expect weighed(map) == "(.., 1)=0 [1, 1]=50 (1, 2)=0 [2, ..)=0"

  key = each(Int.min_value(), Int.max_value())
  map.fix_boundary(key)
  expect map.shards().size == 5 and map.shard_of(key).range.start == :before(key)
}

test "a boundary can be fixed beside a group, but not inside it" {
  var map = empty()
  map.keep_together(10, 20)
  version = map.version()
  expect map.fix_boundary(each(11, 20)) fails SeparatesGroup {}
  expect map.version() == version and map.fixed_boundaries() == []
  expect "{SeparatesGroup {}}"
    == "a boundary there would separate keys that are declared inseparable"

  map.fix_boundary(10)
  map.fix_boundary(21)
  expect weighed(map) == "(.., 10)=0 [10, 21)=0 [21, ..)=0"
}

test "a new group unfixes the boundaries that would separate it for good, and says which" {
  var map = empty()
  for key in [40, 30, 20, 10] { map.fix_boundary(key) }
  expect map.keep_together(30, 10) == [20, 30]
  expect map.keep_together(30, 10) == []
  if each(false, true) { expect map.release(10, 30) }
  expect map.fixed_boundaries() == [10, 40]
  expect weighed(map) == "(.., 10)=0 [10, 40)=0 [40, ..)=0"
}
