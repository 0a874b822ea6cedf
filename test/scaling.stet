// Checks that a job takes time in step with its size. One large run is compared with many small
// ones that add up to as much work, so the machine's speed doesn't matter.

import shardmap { Bounds, Directory, Limits, ShardMap }

type Table = ShardMap<Int, Int>

const scale = 32        // If a job is quadratic, its large run is this many times slower.
const max_slowdown = 6  // This leaves room for a logarithm, and for caches.

// Runs the job, which returns how long it took for a size. Only three slow tries in a row count,
// since the machine may be busy.
fn scales<E>(title: Str, size: Int, job: fn(Int) -> Duration fails E) -> Bool fails E {
  for _ in 0..3 {
    var small = 0ms
    for _ in 0..scale { small += job(size / scale) }
    large = job(size)
    Console.print("{title}: {small.micros()} us in small runs, {large.micros()} us in one")
    if large <= small * max_slowdown { return true }
  }

  Log.line("too slow: {title}")
  false
}

fn time_of<E>(work: fn() fails E) -> Duration fails E {
  start = Clock.monotonic()
  work()
  Clock.monotonic() - start
}

fn up_to(upper: Int) -> Limits { Limits { weight: Bounds { lower: upper / 4, upper } } }

// Returns a map of the keys 0..count, each of weight 1.
fn filled(count: Int, limits: Limits) -> Table {
  var map = Table.new(up_to(count)), caller = Directory<Int>.new()
  for key in 0..count { _ = caller.send(key, route => map.put(route, key, key)) }
  map.set_limits(limits)
  map
}

fn catch_up(count: Int) -> Duration {
  var map = filled(count, up_to(4)), caller = map.directory()
  map.set_limits(up_to(2))
  correction = map.correction_since(caller.version) else panic("nothing changed")
  elapsed = time_of(() => _ = caller.apply(correction))
  if caller.shards() != map.directory().shards() { panic("the caller didn't catch up") }
  elapsed
}

fn main() -> u8 {
  var passes = List<Bool>()
  passes.push(scales("catch up after splits", 1 << 17, catch_up))
  if passes.has(false) { 1 } else { 0 }
}
