// Checks that fixing 10,000 boundaries in an empty map takes two seconds at most, and that requests
// are then about as fast as between ordinary boundaries. An argument can give another number.

import random
import shardmap { Bounds, Limits, Route, ShardMap }

type Table = ShardMap<Int, Int>

const time_limit = 2s
const request_count = 200_000
const max_slowdown = 3  // This leaves room for a busy machine.

// Two entries are too heavy for one shard, and empty neighbors are due to merge.
const limits = Limits { weight: Bounds { lower: 0, upper: 1 } }

type Order = ascending | descending | shuffled

fn Order.keys(self, count: Int) -> List<Int> {
  var keys = List.filled_by(count, key => key), rng = random.new(1)
  match self {
    :ascending => {}
    :descending => keys.reverse()
    :shuffled => rng.shuffle(edit keys)
  }

  keys
}

fn route_to(map: Table, key: Int) -> Route {
  Route { generation: 1, version: map.version(), shard: map.shard_of(key).id, worker: 1 }
}

fn empty() -> Table {
  var map = Table.new(limits, generation: 1)
  map.add_worker(1)
  map
}

fn time_of<E>(title: Str, work: fn() fails E) -> Duration fails E {
  start = Clock.monotonic()
  work()
  elapsed = Clock.monotonic() - start
  Console.print("{title}: {elapsed.ms()} ms")
  elapsed
}

fn fixes_in_time(count: Int, order: Order) -> Bool {
  var map = empty()
  keys = order.keys(count)
  elapsed = time_of("fix {order}", () => for key in keys { map.fix_boundary(key) })
  if map.shards().size != count + 1 or map.fixed_boundaries() != keys.sorted() {
    panic("a boundary is missing")
  }

  _ = time_of("unfix {order}", () => for key in keys { _ = map.unfix_boundary(key) })
  if map.shards().size != 1 { panic("a boundary was left behind") }
  elapsed <= time_limit
}

fn get_many(edit map: Table, keys: [Int]) {
  for turn in 0..request_count {
    key = keys[turn % keys.size]
    if map.get(route_to(map, key), key) is :refused(_) { panic("a request was refused") }
  }
}

// Empty shards are the worst case, since only their fixed boundaries keep each request from merging
// them. Only three slow tries in a row count.
fn requests_keep_pace(count: Int) -> Bool {
  var divided = empty(), filled = empty()
  for key in 0..count {
    divided.fix_boundary(key)
    _ = filled.put(route_to(filled, key), key, key)
  }

  keys = Order.shuffled.keys(count)
  for _ in 0..3 {
    ordinary = time_of("get between ordinary boundaries", () => get_many(edit filled, keys))
    fixed = time_of("get between fixed boundaries", () => get_many(edit divided, keys))
    if fixed <= ordinary * max_slowdown { return true }
  }

  false
}

fn main() -> u8 {
  asked = if Env.args().first() is some(arg) { arg.to_int() } else { 10_000 }
  count = asked else panic("the argument isn't a number")
  if Order.all.all(order => fixes_in_time(count, order)) and requests_keep_pace(count) {
    0
  } else {
    1
  }
}
