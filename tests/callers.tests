// Several callers share one map over a slow link, so their routes and corrections go stale in
// flight.

import bytes { Bytes }
import json { Json }
import shardmap {
  Bounds, Directory, KeyRange, Limits, Reply, Route, SeparatesGroup, ShardMap, TooHeavy, Worker,
  WorkerError,
}
import sim
import tasks

const caller_count = 4
const keys_each = 8

data Put is Json { route: Route, key: Int, value: Int }
data Answer is Json, Bytes { reply: Reply<Int, Int?> }

shared port Service = Server {
  put,
  end_period,
  rebuild,
  replace_worker,
  shift_boundary,
  refusals,
  entries,
}

type Server { map: ShardMap<Int, Int>, refusal_count: Int = 0 }

fn Server.put(edit self, message: Str) -> Text fails TooHeavy {
  request = json.decode<Put>(message) catch _ { panic("a request didn't read back") }
  owner = copy @map.shard_of(request.key)
  reply = @map.put(request.route, request.key, request.value, weight: 2)
  expect (reply is :done(_, _))
    == (request.route.generation == @map.generation()
      and request.route.shard == owner.id
      and request.route.worker == owner.worker)
  expect @map.fixed_boundaries().all(key => @map.shard_of(key).range.start == :before(key))
  if reply is :refused(_) { @refusal_count += 1 }
  json.encode(Answer { reply })
}

fn Server.end_period(edit self) { @map.end_period() }

// Moves the entries to a map of the next generation.
fn Server.rebuild(edit self) fails TooHeavy {
  var rebuilt = ShardMap<Int, Int>.new(@map.limits(), @map.generation() + 1)
  @map.each_in(KeyRange.all(), (key, value, weight) => {
    _ = rebuilt.put(rebuilt.directory().route(key), key, value, weight)
  })

  @map = rebuilt
}

// Gives a new worker its share, and then removes the oldest if there are three.
fn Server.replace_worker(edit self, worker: Worker) fails WorkerError {
  @map.add_worker(worker)
  @map.balance(3, :weight)
  if @map.workers() is [oldest, _, _] { @map.remove_worker(oldest.worker) }
}

// Fixes a boundary, and then unfixes the lowest if there are three.
fn Server.shift_boundary(edit self, key: Int) fails SeparatesGroup {
  @map.fix_boundary(key)
  if @map.fixed_boundaries() is [lowest, _, _] { expect @map.unfix_boundary(lowest) }
}

fn Server.refusals(self) -> Int { @refusal_count }

fn Server.entries(self) -> List<(Int, Int)> {
  var found = List<(Int, Int)>()
  @map.each_in(KeyRange.all(), (key, value, _) => found.push((key, value)))
  found
}

fn travel() { _ = Timer.sleep(1ms * Sim.below(5)) }

fn put_remotely(edit directory: Directory<Int>, key: Int, value: Int) -> Int? {
  directory.send(key, route => {
    travel()
    answer = Service.put(json.encode(Put { route, key, value }))
    travel()
    json.decode<Answer>(answer).reply
  })
}

fn write_at_once(has_fixed_boundaries: Bool) {
  is_rebuilt = each(false, true)
  has_workers = each(false, true)
  limits = Limits { weight: Bounds { lower: 6, upper: 8 }, traffic: Bounds { lower: 2, upper: 3 } }

  with Service = Server { map: ShardMap.new(limits, generation: 1) } {
    _ = simulate(only: [], () => tasks.map(List.filled_by(caller_count, i => i), caller => {
      var directory = Directory<Int>.new()
      for turn in 0..keys_each {
        // The callers' keys are interleaved, so they all work on the same shards.
        key = turn * caller_count + caller
        expect put_remotely(edit directory, key, -1) is none
        expect put_remotely(edit directory, key, key) == -1
        if caller == 0 { Service.end_period() }
        if caller == 1 and is_rebuilt { Service.rebuild() }
        if caller == 2 and has_workers { Service.replace_worker(1 + turn) }
        if caller == 3 and has_fixed_boundaries { Service.shift_boundary(key + 2) }
      }
    }))

    expect Service.entries() == List.filled_by(caller_count * keys_each, key => (key, key))
    expect Service.refusals() > caller_count
  }
}

test "each write is made exactly once, while shards split, merge or move, or the map is rebuilt" {
  write_at_once(has_fixed_boundaries: false)
}

test "each write is still made exactly once, while boundaries are fixed and unfixed too" {
  write_at_once(has_fixed_boundaries: true)
}

test "a reply reads back from bytes too" {
  var map = ShardMap<Int, Int>.new(Limits { weight: Bounds { lower: 0, upper: 1 } }, generation: 1)
  answer = Answer { reply: map.put(map.directory().route(5), 5, 0, weight: 2) }
  expect answer.reply is :done(_, some(correction)) and correction.shards.size == 3
  expect bytes.try_decode<Answer>(bytes.encode(answer)) == answer
}
