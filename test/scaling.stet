// Checks that a job takes time in step with its size. One large run is compared with many small
// ones that add up to as much work, so the machine's speed doesn't matter. An argument picks the
// jobs whose titles have it.

import random
import shardmap { Bounds, Directory, KeyRange, Limits, Route, ShardMap }

type Table = ShardMap<Int, Int>

const scale = 128        // If a job is quadratic, its large run is up to this many times slower.
const max_slowdown = 16  // This leaves room for a logarithm, caches and fresh memory.

// Runs the job, which returns how long it took for a size. Only three slow tries in a row count,
// since the machine may be busy.
fn scales<E>(title: Str, size: Int, job: fn(Int) -> Duration fails E) -> Bool fails E {
  if Env.args().first() is some(word) and not title.contains("{word}") { return true }

  for _ in 0..3 {
    var small = 0ms
    for _ in 0..scale { small += job(size / scale) }
    large = job(size)
    Console.print("{title}: {small.micros()} us in small runs, {large.micros()} us in one")
    if large <= small * max_slowdown { return true }
  }

  Log.line("too slow: {title}")
  false
}

fn time_of<E>(work: fn() fails E) -> Duration fails E {
  start = Clock.monotonic()
  work()
  Clock.monotonic() - start
}

fn up_to(upper: Int) -> Limits { Limits { weight: Bounds { lower: upper / 4, upper } } }

fn route_to(map: Table, key: Int) -> Route {
  shard = map.shard_of(key)
  Route { generation: 1, version: map.version(), shard: shard.id, worker: shard.worker }
}

fn put(edit map: Table, key: Int, weight: Int = 1) {
  _ = map.put(route_to(map, key), key, key, weight)
}

// Returns a map of the keys 0..count, each of weight 1.
fn filled(count: Int, limits: Limits) -> Table {
  var map = Table.new(up_to(count), generation: 1)
  for key in 0..count { put(edit map, key) }
  map.set_limits(limits)
  map
}

// What happens to a map while a caller is away.
type Change = splits | merges | scattered_splits | whole_directory

fn catch_up(count: Int, change: Change) -> Duration {
  var map = filled(count, up_to(4)), caller = map.directory()
  match change {
    :splits => map.set_limits(up_to(2))
    :merges => map.set_limits(Limits { weight: Bounds { lower: 4, upper: 8 } })
    :scattered_splits => for key in 0..count by 16 { put(edit map, key, weight: 2) }
    :whole_directory => caller = Directory.new()
  }

  correction = map.correction_since(caller.generation, caller.version) else panic("nothing changed")
  elapsed = time_of(() => _ = caller.apply(correction))
  if caller.shards() != map.directory().shards() { panic("the caller didn't catch up") }
  elapsed
}

type Order = ascending | descending | inward | outward | shuffled

// Returns the keys 0..count in this order.
fn Order.keys(self, count: Int) -> List<Int> {
  var keys = List.filled_by(count, turn => match self {
    :ascending | :descending | :shuffled => turn
    :inward | :outward => if turn % 2 == 0 { turn / 2 } else { count - 1 - turn / 2 }
  })

  var rng = random.new(1)
  if self is :shuffled { rng.shuffle(edit keys) }
  if self is :descending | :outward { keys.reverse() }
  keys
}

// Each new entry is declared inseparable from the first.
fn grow_group(keys: [Int]) -> Duration {
  var map = Table.new(up_to(100), generation: 1)
  time_of(
    () => for key in keys {
      map.keep_together(keys[0], key)
      put(edit map, key)
    }
  )
}

// A group of all the keys gives them up from its ends, `step` at a time. Other groups of those keys
// may be declared first.
fn shrink_group(keys: [Int], step: Int, others: [(Int, Int)] = []) -> Duration {
  var map = filled(keys.size, up_to(100)), low = 0, high = keys.size - 1
  for (first, last) in others { map.keep_together(first, last) }
  map.keep_together(low, high)
  time_of(
    () => for leaving in keys[..keys.size - 1].chunks(step) {
      (first, last) = (low, high)
      for key in leaving {
        if key == low { low += 1 } else { high -= 1 }
      }

      map.keep_together(low, high)
      if not map.release(first, last) { panic("a group was forgotten") }
    }
  )
}

// Returns groups of the keys 0..count. The seed decides how long they can be, so they may be apart,
// overlap or nest.
fn drawn_groups(count: Int, seed: Int) -> List<(Int, Int)> {
  var rng = random.new(seed)
  List.filled_by(count / 2, _ => {
    first = rng.below(count)
    (first, min(first + rng.below(1 << (2 * seed)), count - 1))
  })
}

// Ways for many groups to hold one another together.
type Overlap = same_first | same_last | chain | windows | inside_one

fn Overlap.group_of(self, key: Int, count: Int) -> (Int, Int) {
  match self {
    :same_first => (0, key)
    :same_last => (key, count)
    :chain => (key, key + 1)
    :windows => (key, key + count / 2)
    :inside_one => (2 * key, 2 * key + 1)
  }
}

// Declares a group for each key, and then releases them one at a time.
fn release_all(keys: [Int], overlap: Overlap) -> Duration {
  var map = filled(keys.size, up_to(100))
  if overlap is :inside_one { map.keep_together(0, 2 * keys.size) }
  groups = keys.map(key => overlap.group_of(key, keys.size))
  time_of(() => {
    for (first, last) in groups { map.keep_together(first, last) }
    for (first, last) in groups {
      if not map.release(first, last) { panic("a group was forgotten") }
    }
  })
}

// Returns a map whose entries are all in one shard, until traffic splits it.
fn one_large_shard(count: Int) -> Table {
  filled(count, Limits { ..up_to(count), traffic: Bounds { lower: 50, upper: 200 } })
}

fn get_all(keys: [Int]) -> Duration {
  var map = one_large_shard(keys.size)
  time_of(() => for key in keys { _ = map.get(route_to(map, key), key) })
}

fn scan_all(count: Int) -> Duration {
  var map = one_large_shard(count)
  var caller = map.directory(), rest = some(KeyRange<Int>.all())
  time_of(
    () => while rest is some(range) {
      rest = caller.send_scan(range, route => map.scan(route, range, 100)).rest
    }
  )
}

const draw_count = 12

// Returns a map of the keys 0..count. The seed decides what they weigh, how many a shard holds,
// and whether there are workers or requests to count. Maps of one seed differ only in scale.
fn drawn_map(count: Int, seed: Int) -> Table {
  var rng = random.new(seed)
  weight = [0, 1, 16][seed % 3]
  var limits = up_to(max(weight, 1) * [100, count / 8, count / 2, 4 * count][seed % 4])
  if rng.below(2) == 0 {
    limits.traffic = Bounds { lower: count / 8, upper: count / 2 }
  }

  var map = Table.new(limits, generation: 1)
  for key in 0..count { put(edit map, key, weight) }
  if rng.below(2) == 0 { map.end_period() }
  for worker in 1..=rng.below(4) { map.add_worker(worker) }
  map.balance(count, :weight)
  map
}

// Puts each key with a weight that makes shards split. In every other draw, each batch is then
// marked as finished by a weight of 0, so that they merge again.
fn reweigh(keys: [Int], seed: Int) -> Duration {
  var map = drawn_map(keys.size, seed / 2)
  heavy = map.limits().weight.upper / 50
  time_of(
    () => for batch in keys.chunks(64) {
      for key in batch { put(edit map, key, heavy) }
      if seed % 2 == 0 {
        for key in batch { put(edit map, key, weight: 0) }
      }
    }
  )
}

// Declares each key of a loaded map inseparable from the first, or in every other draw from its
// neighbor.
fn join_loaded(keys: [Int], seed: Int) -> Duration {
  var map = drawn_map(keys.size, seed / 2)
  time_of(
    () => for key in keys {
      map.keep_together(if seed % 2 == 0 { keys[0] } else { key + 1 }, key)
    }
  )
}

// A group in the middle of many shards takes in these keys, and then gives them back.
fn stretch_among_many(keys: [Int]) -> Duration {
  var map = filled(keys.size, up_to(400))
  for key in -keys.size..2 * keys.size {
    if not (0 <= key < keys.size) { map.fix_boundary(key) }
  }

  time_of(() => {
    for key in keys { map.keep_together(keys[0], key) }
    for key in reverse keys {
      if not map.release(keys[0], key) { panic("a group was forgotten") }
    }
  })
}

// What happens to one shard or two.
type SmallChange = split | merge | move

// What has to learn of each change.
type Follower = directory | handovers

// Each key starts with a shard of its own, which is changed in turn. This times only the follower.
fn keep_up(keys: [Int], change: SmallChange, follower: Follower) -> Duration {
  var map = filled(keys.size, up_to(1))
  for worker in [1, 2] { map.add_worker(worker) }
  var caller = map.directory(), elapsed = 0ms
  for key in keys {
    match change {
      :split => put(edit map, key, weight: 2)
      :merge => put(edit map, key, weight: 0)
      :move => map.move_shard(key, 2)
    }

    elapsed += time_of(() => match follower {
      :directory => if map.correction_since(1, caller.version) is some(news) { caller.apply(news) }
      :handovers => _ = map.collect_handovers()
    })
  }

  if follower is :directory and caller.shards() != map.directory().shards() {
    panic("the caller didn't keep up")
  }

  elapsed
}

fn main() -> u8 {
  var passes = List<Bool>()
  for change in Change.all {
    passes.push(scales("catch up on {change}", 1 << 18, count => catch_up(count, change)))
  }

  passes.push(scales("scan a large shard", 1 << 18, scan_all))
  for order in Order.all {
    passes.push(scales("get keys {order}", 1 << 18, count => get_all(order.keys(count))))
    passes.push(scales("grow a group {order}", 1 << 15, count => grow_group(order.keys(count))))
    for overlap in Overlap.all {
      title = "release {overlap} {order}"
      passes.push(scales(title, 1 << 14, count => release_all(order.keys(count), overlap)))
    }

    passes.push(
      scales("stretch a group {order}", 1 << 15, count => stretch_among_many(order.keys(count)))
    )

    for change in SmallChange.all {
      title = "keep up with each {change} {order}"
      passes.push(scales(title, 1 << 15, count => keep_up(order.keys(count), change, :directory)))
    }

    // A split or a merge shifts the list that's kept for handovers, as it does the map's own.
    passes.push(
      scales(
        "collect each move {order}",
        1 << 13,
        count => keep_up(order.keys(count), :move, :handovers),
      )
    )

    for seed in 0..2 * draw_count {
      title = "{order}, draw {seed}"
      passes.push(scales("reweigh {title}", 1 << 17, count => reweigh(order.keys(count), seed)))
      passes.push(scales("join {title}", 1 << 15, count => join_loaded(order.keys(count), seed)))
    }
  }

  for order in [Order.ascending, :descending, :inward] {
    // What's given up at each step is under the limit on weight, or over it.
    for (step, size) in [(1, 1 << 15), (300, 1 << 18)] {
      title = "shrink a group {order} by {step}"
      passes.push(scales(title, size, count => shrink_group(order.keys(count), step)))
    }

    for seed in 0..4 {
      title = "shrink a group {order} around others, draw {seed}"
      passes.push(
        scales(
          title,
          1 << 14,
          count => shrink_group(order.keys(count), 1, drawn_groups(count, seed)),
        )
      )
    }
  }

  if passes.has(false) { 1 } else { 0 }
}
