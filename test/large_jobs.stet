// Runs large jobs at full size, and checks the outcome of each, and that it ends in time. An
// argument picks the jobs whose titles have it.

import shardmap { Bounds, Directory, Limits, ShardMap }
import unix

type Job {
  map: ShardMap<Int, Int>,
  caller: Directory<Int>,
  start: Duration,
  time_limit: Duration,
  call_count: Int = 0,
}

type OutOfTime {}

// The scripts run side by side, so a clock would also count the time spent waiting for a core.
fn cpu_time() -> Duration {
  Duration.from_ms(unix.Process.read_clock(:thread) / 1_000_000)
}

fn Job.check_time(self) {
  if cpu_time() - @start > @time_limit { fail OutOfTime {} }
}

// A job that stalls is stopped, since it could take minutes.
fn Job.count_call(edit self) {
  @call_count += 1
  if @call_count % 1024 == 0 { @check_time() }
}

fn Job.put(edit self, key: Int, weight: Int = 1) {
  _ = @caller.send(key, route => @map.put(route, key, key, weight))
  @count_call()
}

fn Job.keep_together(edit self, first: Int, last: Int) {
  @map.keep_together(first, last)
  @count_call()
}

fn Job.weights(self) -> List<Int> { @map.shards().map(shard => shard.load.weight) }

fn check(is_right: Bool) {
  if not is_right { panic("the map gave a wrong result") }
}

// A key is marked as finished by putting it again with weight 0.
fn Job.keep_a_queue(edit self) {
  for first in 0..2_000_000 by 250 {
    for key in first..first + 250 { @put(key) }
    for key in first..first + 250 { @put(key, weight: 0) }
  }

  check(@map.size() == 2_000_000 and @weights() == [0])
}

fn Job.weigh_down(edit self) {
  for key in 0..1_000_000 { @put(key, weight: 0) }
  for key in reverse 0..1_000_000 { @put(key) }
  check(@weights() == [100] + List.filled(9900, 101))
}

fn Job.weigh_down_in_bytes(edit self) {
  @map.set_limits(Limits { weight: Bounds { lower: 16_000_000, upper: 64_000_000 } })
  for key in 0..1_000_000 { @put(key, weight: 16) }
  for key in reverse 0..1_000_000 { @put(key, weight: 300_000) }
  check(@weights().size == 9345 and @weights().sum() == 300_000_000_000)
}

// The callers take turns, so each lacks the few shards that the others have just made.
fn Job.grow_by_turns(edit self, caller_count: Int) {
  for key in 0..3_000_000 { @put(key) }
  var callers = List.filled(caller_count, @map.directory())

  @start = cpu_time()
  for key in 3_000_000..4_000_000 {
    _ = callers[key % caller_count].send(key, route => @map.put(route, key, key))
    @count_call()
  }

  check(@weights() == List.filled(39_998, 100) + [200])
}

// Declares each key inseparable from the first, or else from the one before it.
fn Job.grow_over_large_shards(edit self, is_chain: Bool) {
  @map.set_limits(Limits { weight: Bounds { lower: 125_000, upper: 500_000 } })
  for key in 0..1_000_000 { @put(key) }
  if is_chain {
    for key in 1..1_000_000 { @keep_together(key - 1, key) }
  } else {
    for key in 0..1_000_000 { @keep_together(0, key) }
  }

  check(@map.shards().map(shard => "{shard.range}") == ["(.., 0)", "[0, 999999]", "(999999, ..)"])
  check(@weights() == [0, 1_000_000, 0])
}

fn Job.grow_over_many_shards(edit self) {
  for key in 0..1_000_000 { @put(key) }
  for key in 0..1_000_000 { @keep_together(0, key) }
  check(@weights() == [0, 1_000_000, 0])
}

// The owner collects after every call, as README.md says to.
fn Job.grow_and_collect(edit self) {
  for worker in [1, 2] { @map.add_worker(worker) }
  var handover_count = 0
  for key in 0..1_000_000 {
    @put(key)
    handover_count += @map.collect_handovers().size
  }

  check(handover_count == 1)
  @map.balance(Int.max_value(), :weight)
  for key in 0..500_000 {
    _ = @map.collect_handovers()
    @keep_together(0, key)
  }

  check(@map.shard_of(0).load.weight == 500_000)
}

fn Job.trim_from_the_top(edit self) {
  for key in 0..200_000 { @put(key) }
  for key in 0..200_000 by 2 { @keep_together(key, key + 1) }
  var last = 199_999
  @keep_together(0, last)
  while last > 3 {
    @keep_together(0, last - 2)
    check(@map.release(0, last))
    last -= 2
  }

  check(@weights().size == 3845 and @weights().all(weight => weight <= 200))
  for key in 0..200_000 by 2 { check(@map.shard_of(key).range.has(key + 1)) }
}

// Does the work on a new map, and returns whether it ended in time. Only three slow tries in a row
// count, since the machine may be busy.
fn run<E>(title: Str, time_limit: Duration, work: fn(edit Job) fails E) -> Bool {
  if Env.args().first() is some(word) and not title.contains("{word}") { return true }

  map = ShardMap<Int, Int>.new(Limits { weight: Bounds { lower: 50, upper: 200 } }, generation: 1)
  for _ in 0..3 {
    var job = Job { caller: map.directory(), map, start: cpu_time(), time_limit }
    {
      work(edit job)
      job.check_time()
    } catch _ {
      continue
    }

    Console.print("{title}: {(cpu_time() - job.start).ms()} ms")
    return true
  }

  Log.line("{title}: not done in {time_limit}")
  false
}

fn main() -> u8 {
  passes = [
    run("keep a queue", 5s, Job.keep_a_queue),
    run("weigh light entries down", 5s, Job.weigh_down),
    run("weigh light entries down, in bytes", 5s, Job.weigh_down_in_bytes),
    run("50 callers take turns", 10s, (edit job) => job.grow_by_turns(50)),
    run("500 callers take turns", 10s, (edit job) => job.grow_by_turns(500)),
    run("grow a group over large shards", 5s, (edit job) => job.grow_over_large_shards(false)),
    run("grow a chain over large shards", 5s, (edit job) => job.grow_over_large_shards(true)),
    run("grow a group over many shards", 10s, Job.grow_over_many_shards),
    run("collect as a map and a group grow", 10s, Job.grow_and_collect),
    run("trim a group of pairs from the top", 5s, Job.trim_from_the_top),
  ]

  if passes.has(false) { 1 } else { 0 }
}
