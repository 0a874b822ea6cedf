// Times each kind of work on a large map, and checks the outcome. An argument can give the number
// of keys.

import random
import shardmap { Bounds, Directory, KeyRange, Limits, ShardMap }

const default_count = 1_000_000
const max_weight = 200

type Trial { map: ShardMap<Int, Int>, callers: List<Directory<Int>>, keys: List<Int> }

// The callers take turns, so each is outdated by what the others have just done.
fn Trial.put_all(edit self) {
  for turn, key in @keys {
    _ = @callers[turn % @callers.size].send(key, route => @map.put(route, key, -key))
  }

  check(@map.size() == @keys.size and @map.shards().all(shard => shard.load.weight <= max_weight))
}

fn Trial.get_all(edit self) {
  for turn, key in @keys {
    check(@callers[turn % @callers.size].send(key, route => @map.get(route, key)) == -key)
  }

  // The last caller has kept up through corrections alone.
  check(@callers[(@keys.size - 1) % @callers.size].shards() == @map.directory().shards())
}

fn Trial.scan_all(edit self) {
  var rest = some(KeyRange<Int>.all()), next_key = 0
  while rest is some(range) {
    page = @callers[0].send_scan(range, route => @map.scan(route, range, 1000))
    for entry in page.entries {
      check(entry.key == next_key)
      next_key += 1
    }

    rest = page.rest
  }

  check(next_key == @keys.size)
}

fn Trial.group_by_tens(edit self) {
  for key in @keys {
    if key % 10 == 0 { @map.keep_together(key, key + 9) }
  }

  check(@map.shard_of(0).id == @map.shard_of(9).id)
}

// A group that can't be split mustn't be searched for a cut at every request.
fn Trial.use_one_huge_group(edit self) {
  @map.keep_together(0, @keys.size)
  @get_all()
  check(@map.shards().size == 3)
  check(@map.release(0, @keys.size))
}

fn Trial.remove_all(edit self) {
  for turn, key in @keys {
    _ = @callers[turn % @callers.size].send(key, route => @map.remove(route, key))
  }

  @map.end_period()
  @map.end_period()
  check(@map.size() == 0 and @map.shards().size == 1)
}

fn check(is_right: Bool) {
  if not is_right { panic("the map gave a wrong result") }
}

fn Trial.time<E>(edit self, title: Str, work: fn(edit Trial) fails E) fails E {
  start = Clock.monotonic()
  work(edit self)
  elapsed = Clock.monotonic() - start
  Console.print(
    "{title.pad_end(20)}{"{elapsed.ms()}".pad_start(7)} ms, {@map.shards().size} shards"
  )
}

fn main() {
  asked = if Env.args().first() is some(arg) { arg.to_int() } else { default_count }
  count = asked else panic("the argument isn't a number")
  if count < 1000 { panic("the checks need at least 1000 keys") }

  limits = Limits {
    weight: Bounds { lower: max_weight / 4, upper: max_weight },
    traffic: Bounds { lower: 250, upper: 1000 },
  }

  var rng = random.new(1)
  var trial = Trial {
    map: ShardMap.new(limits, generation: 1),
    callers: List.filled(4, Directory<Int>.new()),
    keys: List.filled_by(count, key => key),
  }

  rng.shuffle(edit trial.keys)
  trial.time("put", Trial.put_all)
  trial.time("get", Trial.get_all)
  trial.time("scan", Trial.scan_all)
  trial.time("end a period", (edit it) => it.map.end_period())
  trial.time("group by tens", Trial.group_by_tens)
  trial.time("one huge group", Trial.use_one_huge_group)
  trial.time("remove", Trial.remove_all)
}
