// Checks that with 10,000 shards on one of 100 workers, balancing fully or removing that worker
// takes two seconds at most. Two arguments can give other numbers of shards and workers.

import random
import shardmap { Bounds, Limits, Route, ShardMap }

type Table = ShardMap<Int, Int>

const time_limit = 2s

type Spread = equal | rising | scattered | skewed

fn Spread.weight_of(self, key: Int, edit rng: random.Rng) -> Int {
  match self {
    :equal => 1
    :rising => 1 + key
    :scattered => 1 + rng.below(1_000_000)
    :skewed => 1 + rng.below(1 << rng.below(40))
  }
}

fn route_to(map: Table, key: Int) -> Route {
  shard = map.shard_of(key)
  Route { generation: 1, version: map.version(), shard: shard.id, worker: shard.worker }
}

// Returns a map whose shards are all on worker 1. Each key is busy enough to have its own.
fn lopsided(shard_count: Int, worker_count: Int, spread: Spread) -> Table {
  limits = Limits {
    weight: Bounds { lower: 0, upper: Int.max_value() },
    traffic: Bounds { lower: 0, upper: 9 },
  }

  var map = Table.new(limits, generation: 1), rng = random.new(1)
  for worker in 1..=worker_count { map.add_worker(worker) }
  for key in 0..shard_count {
    _ = map.put(route_to(map, key), key, key, spread.weight_of(key, edit rng))
    for _ in 0..4 + rng.below(5) { _ = map.get(route_to(map, key), key) }
  }

  if map.workers()[0].shard_count != shard_count { panic("a key doesn't have its own shard") }
  map
}

type Job = balance_weight | balance_traffic | remove_worker

// Returns the number of moves.
fn Job.run(self, edit map: Table) -> Int {
  match self {
    :balance_weight => map.balance(Int.max_value(), :weight)
    :balance_traffic => map.balance(Int.max_value(), :traffic)
    :remove_worker => {
      map.remove_worker(1)
      map.shards().size
    }
  }
}

fn main() -> u8 {
  numbers = Env.args().map(arg => arg.to_int() else panic("an argument isn't a number"))
  var is_slow = false
  for spread in Spread.all {
    start = lopsided(numbers.get(0) else 10_000, numbers.get(1) else 100, spread)
    for job in Job.all {
      var map = copy start
      began = Clock.monotonic()
      moves = job.run(edit map)
      elapsed = Clock.monotonic() - began
      Console.print("{job}, {spread} weights: {moves} moves in {elapsed.ms()} ms")
      if map.workers().any(it => it.shard_count == 0) { panic("a worker was left idle") }
      if elapsed > time_limit { is_slow = true }
    }
  }

  if is_slow { 1 } else { 0 }
}
