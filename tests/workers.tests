// The owner places shards on workers.

import shardmap { Bounds, KeyRange, Limits, Route, ShardMap, Worker, WorkerError }
import ./links { Link }
import ./tables { Table, by_weight, collect, four_shards, placed, put }

// Worker 1 has the four shards, and worker 2 has none.
fn two_workers() -> Table {
  var map = four_shards()
  map.add_worker(1)
  map.add_worker(2)
  _ = map.collect_handovers()
  map
}

// Each worker, its count of shards and their weight.
fn weights(map: Table) -> List<(Int, Int, Int)> {
  map.workers().map(it => (it.worker, it.shard_count, it.load.weight))
}

test "a worker's number is 1 or more" {
  expect Worker.of(1) == 1 and Worker.of(0) is none and Worker.of(-1) is none
}

test "the first worker takes every shard under a new id, and the next one moves nothing" {
  var map = four_shards()
  version = map.version()
  expect placed(map) == "(.., 20)@none [20, 30)@none [30, 40)@none [40, ..)@none"

  map.add_worker(5)
  expect placed(map) == "(.., 20)@5 [20, 30)@5 [30, 40)@5 [40, ..)@5"
  expect map.shards().all(shard => shard.id > version)

  before = copy map.shards()
  map.add_worker(2)
  expect map.shards() == before
}

test "the workers are listed in number order, with their shards and loads" {
  var map = four_shards()
  expect weights(map) == []
  for worker in [5, Int.max_value(), 2] { map.add_worker(worker) }
  expect weights(map) == [(2, 0, 0), (5, 4, 30), (Int.max_value(), 0, 0)]
  expect weights(two_workers()) == [(1, 4, 30), (2, 0, 0)]
}

test "the first worker's shards are one handover, which is collected once" {
  var map = four_shards()
  if each(false, true) { expect collect(edit map) == "" }
  map.add_worker(1)
  map.add_worker(2)
  expect collect(edit map) == "(.., ..) none to 1"
  expect collect(edit map) == ""
}

test "handovers that touch are joined only if both of their workers are the same" {
  var map = two_workers()
  map.add_worker(3)
  for (key, worker) in [(10, 2), (20, 2), (30, 3)] { map.move_shard(key, worker) }
  expect collect(edit map) == "(.., 30) 1 to 2; [30, 40) 1 to 3"

  for key in [30, 20, 10] { map.move_shard(key, 1) }
  expect collect(edit map) == "(.., 30) 2 to 1; [30, 40) 3 to 1"
}

test "a write between a move and the move back is shipped only if each move is collected" {
  var map = Table.new(by_weight(50, 200), generation: 1)
  for worker in [1, 2] { map.add_worker(worker) }
  _ = map.collect_handovers()

  collects_between = each(true, false)
  map.move_shard(5, 2)
  if collects_between { expect collect(edit map) == "(.., ..) 1 to 2" }
  put(edit map, 5, weight: 1)
  map.move_shard(5, 1)
  expect collect(edit map) == if collects_between { "(.., ..) 2 to 1" } else { "" }
}

test "a load on the first worker is shipped from it only if adding that worker was collected" {
  var map = Table.new(by_weight(0, 10), generation: 1)
  collects_first = each(true, false)
  map.add_worker(1)
  if collects_first { expect collect(edit map) == "(.., ..) none to 1" }
  for key in [10, 20] { put(edit map, key, weight: 6) }
  map.add_worker(2)
  map.balance(10, :weight)
  expect collect(edit map)
    == if collects_first { "(.., 20) 1 to 2" } else { "(.., 20) none to 2; [20, ..) none to 1" }
}

test "a call that fails says why, and neither it nor a move to the same place changes anything" {
  var map = two_workers()
  expect map.add_worker(2) fails :already_added(2)
  expect map.move_shard(10, 3) fails :unknown(3)
  expect map.remove_worker(3) fails :unknown(3)
  map.move_shard(10, 1)
  expect map.shards() == two_workers().shards() and map.version() == two_workers().version()

  expect "{WorkerError.already_added(2)}" == "the map already has worker 2"
  expect "{WorkerError.unknown(3)}" == "the map has no worker 3"
  expect "{WorkerError.last(1)}" == "worker 1 is the last one, so its shards have nowhere to go"
}

test "a route to a shard that has moved is refused, even once the shard is back" {
  link = each(Link.all)
  var map = two_workers(), caller = map.directory()
  kept = caller.route(25)
  expect kept.worker == 1

  map.move_shard(25, 2)
  :refused(correction) = link.put(edit map, kept, 25) else panic("it wasn't refused")
  expect caller.apply(correction) and caller.route(25).worker == 2
  expect link.put(edit map, caller.route(25), 25) == :done(none, none)

  map.move_shard(25, 1)
  expect collect(edit map) == ""
  expect link.put(edit map, kept, 25) is :refused(_)
}

test "a route with the right shard is refused and corrected unless it names the worker too" {
  var map = two_workers()
  route = Route { ..map.directory().route(25), worker: each(none, 2, 3) }
  :refused(correction) = map.put(route, 25, 25) else panic("it wasn't refused")
  expect correction.shards.has(map.directory().shards()[1])
  expect map.get(route, 20) is :refused(_) and map.remove(route, 20) is :refused(_)
  expect map.scan(route, KeyRange.inclusive(20, 25), 9) is :refused(_)
  expect map.shards() == two_workers().shards()
}

test "a plain split moves nothing" {
  var map = two_workers()
  map.move_shard(40, 2)
  expect collect(edit map) == "[40, ..) 1 to 2"
  put(edit map, 50, weight: 9)
  expect placed(map) == "(.., 20)@1 [20, 30)@1 [30, 40)@1 [40, 50)@2 [50, ..)@2"
  expect collect(edit map) == ""
}

test "a merged shard goes to the worker of its heavier part" {
  var map = two_workers()
  map.move_shard(20, 2)
  expect collect(edit map) == "[20, 30) 1 to 2"
  map.set_limits(by_weight(7, 20))
  expect placed(map) == "(.., 30)@2 [30, 40)@1 [40, ..)@1"
  expect collect(edit map) == "(.., 20) 1 to 2"
}

test "parts are weighed after the request that merges them, and a tie goes to the lower number" {
  var map = two_workers()
  map.move_shard(20, 2)
  map.set_limits(by_weight(6, 20))
  put(edit map, 20, weight: each(5, 6))
  expect placed(map) == "(.., 30)@1 [30, 40)@1 [40, ..)@1"
}

test "a worker's parts of a merged shard count together, even if they don't touch" {
  var map = two_workers()
  put(edit map, 10, weight: 5)
  put(edit map, 30, weight: 5)
  for key in [10, 30] { map.move_shard(key, 2) }
  map.set_limits(by_weight(17, 17))
  expect placed(map) == "(.., 40)@2 [40, ..)@1"
}

test "the shards around a new group go by who held them before it was declared" {
  var map = two_workers()
  map.move_shard(30, 2)
  expect collect(edit map) == "[30, 40) 1 to 2"
  map.keep_together(10, 30)
  expect placed(map) == "(.., 10)@1 [10, 30]@1 (30, 40)@2 [40, ..)@1"
  expect collect(edit map) == "[30, 30] 2 to 1"
}

test "shards that a group joins, and that fit together, go to the worker of the heavier" {
  var map = two_workers()
  map.move_shard(20, 2)
  map.set_limits(by_weight(0, 20))
  map.keep_together(10, 20)
  expect placed(map) == "(.., 30)@2 [30, 40)@1 [40, ..)@1"
}

test "a removed worker's shards are dealt out, and the last worker stays" {
  var map = two_workers()
  map.add_worker(3)
  map.remove_worker(1)
  expect weights(map) == [(2, 2, 15), (3, 2, 15)]
  expect collect(edit map) == "(.., 20) 1 to 2; [20, 40) 1 to 3; [40, ..) 1 to 2"
  expect map.move_shard(10, 1) fails :unknown(1)

  map.remove_worker(2)
  before = copy map.shards()
  expect map.remove_worker(3) fails :last(3)
  expect map.remove_worker(2) fails :unknown(2)
  expect weights(map) == [(3, 4, 30)] and map.shards() == before
}

test "a worker that's removed and added again doesn't bring old routes back" {
  var map = two_workers()
  kept = map.directory().route(25)
  map.remove_worker(1)
  map.add_worker(1)
  expect weights(map) == [(1, 0, 0), (2, 4, 30)]

  map.remove_worker(2)
  expect collect(edit map) == "" and map.get(kept, 25) is :refused(_)
}

test "balancing by weight evens the workers out, and then has nothing to do" {
  var map = two_workers()
  expect map.balance(each(10, Int.max_value()), :weight) == 2
  expect weights(map) == [(1, 2, 15), (2, 2, 15)]
  expect collect(edit map) == "(.., 20) 1 to 2; [40, ..) 1 to 2"

  version = map.version()
  expect map.balance(10, :weight) == 0 and map.version() == version
}

test "balancing makes no more moves than it's allowed, and none without workers" {
  var map = two_workers(), unplaced = four_shards()
  expect map.balance(0, :weight) == 0 and collect(edit map) == ""
  expect map.balance(1, :weight) == 1 and collect(edit map) == "[40, ..) 1 to 2"
  expect unplaced.balance(10, :weight) == 0
}

test "balancing by traffic counts this period and the last, and a shard keeps both" {
  var map = two_workers()
  map.set_limits(Limits { ..map.limits(), traffic: Bounds { lower: 0, upper: 100 } })
  for key in [10; 5] { _ = map.get(map.directory().route(key), key) }
  map.end_period()
  for key in [20, 20, 20, 30, 30] { _ = map.get(map.directory().route(key), key) }

  expect map.balance(10, :traffic) == 1 and collect(edit map) == "(.., 20) 1 to 2"
  expect map.shard_of(10).load.last_traffic == 5
}

test "a worker that has nothing to give doesn't stop a lighter one from giving" {
  var map = two_workers()
  map.add_worker(3)
  put(edit map, 40, weight: 100)
  map.move_shard(40, 3)
  expect map.balance(10, :weight) == 1
  expect map.workers().map(it => it.load.weight) == [13, 8, 100]
}

test "one balancing can move a shard twice" {
  var map = two_workers()
  map.add_worker(3)
  put(edit map, 50, weight: 9)
  for (key, weight, worker) in [(10, 1, 2), (20, 3, 3), (30, 1, 3), (40, 1, 3), (50, 5, 2)] {
    put(edit map, key, weight)
    map.move_shard(key, worker)
  }

  // The shards of 10 and 20 go to worker 1, which then passes the first on.
  _ = map.collect_handovers()
  expect map.balance(10, :weight) == 3
  expect collect(edit map) == "(.., 20) 2 to 3; [20, 30) 3 to 1"
}

test "weights that add up to the largest Int are balanced and dealt out" {
  var map = two_workers()
  half = Int.max_value() / 2
  for (key, weight) in [(10, 0), (20, 0), (30, half), (40, half + 1)] { put(edit map, key, weight) }
  expect map.balance(10, :weight) == 1
  expect map.workers().map(it => it.load.weight) == [half + 1, half]

  map.remove_worker(1)
  expect map.workers().map(it => it.load.weight) == [Int.max_value()]
}
