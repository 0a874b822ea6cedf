# shardmap

An ordered map for Stet programs, divided into key ranges called shards. A shard that gets too heavy
or too busy splits near its midpoint of load, quiet neighbors merge, and keys that you declare
inseparable stay together. Each caller keeps its own directory of the shards, and a request made with
an outdated one returns the correction. You can also fix boundaries at keys of your choice, and have the
map place its shards on workers and even them out.

Add it with `stet add PATH/TO/shardmap local/shardmap`. It uses no ports.

```stet
import local/shardmap { Bounds, Directory, KeyRange, Limits, ShardMap }

fn main() {
  // Each time that a map is rebuilt, it needs a higher generation.
  limits = Limits { weight: Bounds { lower: 30, upper: 100 } }
  var map = ShardMap<Text, Int>.new(limits, generation: Clock.now().ms())
  map.keep_together("gull", "heron")

  // `send` finds the route, applies any correction, and tries again if it was refused.
  var directory = Directory<Text>.new()
  for bird in ["auk", "gull", "heron", "tern"] {
    _ = directory.send(bird, route => map.put(route, bird, bird.size, weight: 40))
  }

  // This prints (.., gull) 40, then [gull, heron] 80, then (heron, ..) 40.
  for shard in map.shards() { Console.print("{shard.range} {shard.load.weight}") }

  // A scan goes a page at a time, and carries on through splits and merges.
  var rest = some(KeyRange<Text>.all())
  while rest is some(range) {
    page = directory.send_scan(range, route => map.scan(route, range, 100))
    for entry in page.entries { Console.print("{entry.key} = {entry.value}") }
    rest = page.rest
  }
}
```

demo/main.stet is a longer example, with traffic. tests/callers.tests has several tasks share a map
through a port, with their routes and replies sent as JSON.

## Calls

| Requests, which take a route | |
|-|-|
| `put(route, key, value, weight)` | Answers with the value that it replaces. It fails only if the map's total weight would overflow an Int. |
| `get(route, key)`, `remove(route, key)` | Answer with the value, if there is one. |
| `scan(route, range, max_entries)` | Answers with a page of entries from one shard, and the range that's left. |

A reply is `:done(answer, correction?)` or `:refused(correction)`. A request is refused, and changes
nothing, unless its route is from the map's generation and names the shard that owns the key, and that
shard's worker. To handle replies yourself, use the directory's `route(key)` and `apply(correction)` in
place of `send`.

| For the map's owner | |
|-|-|
| `keep_together(a, b)`, `release(a, b)` | Declare that two keys, and all between them, are inseparable, or take that back. A new group unfixes any [fixed boundaries](#fixed-boundaries) in its way. |
| `end_period()` | Starts a new period of traffic. |
| `set_limits(limits)` | Changes the limits, and reshapes the shards at once. |
| `shards()`, `shard_of(key)`, `peek(key)`, `each_in(range, visit)` | Look at shards and entries, without counting as traffic. |
| `directory()`, `correction_since(generation, version)` | Give a current directory, or the shards that a directory of that generation and version lacks. Within a generation, a shard's id always means one range on one worker. |

## Workers

A worker is a whole number of 1 or more. Shards, listings and routes each have a `worker`, which is none
until you add the first.

```stet
import local/shardmap { Bounds, Directory, Limits, ShardMap }

// Do this after each call that can change a key's worker, before you serve another request.
fn ship(edit map: ShardMap<Int, Text>) {
  for handover in map.collect_handovers() {
    if handover.from is some(from) {
      Console.print("ship {handover.range} from {from} to {handover.to}")
    }
  }
}

fn main() {
  limits = Limits { weight: Bounds { lower: 0, upper: 10 } }
  var map = ShardMap<Int, Text>.new(limits, generation: Clock.now().ms())
  map.add_worker(1)  // The first worker takes every shard.
  ship(edit map)     // There are no files yet, but without this the next handovers are from none.

  var directory = Directory<Int>.new()
  for (key, weight) in [(10, 6), (20, 7), (30, 8), (40, 9)] {
    _ = directory.send(key, route => map.put(route, key, "a file", weight))
    ship(edit map)
  }

  map.add_worker(2)  // This moves nothing, until you balance.
  map.balance(max_moves: 10, measure: :weight)

  // This prints 1 has 15, then 2 has 15.
  for total in map.workers() { Console.print("{total.worker} has {total.load.weight}") }

  // This prints ship (.., 20) from 1 to 2, then ship [40, ..) from 1 to 2.
  ship(edit map)

  // This prints asking 1, which is refused and corrected, and then asking 2.
  _ = directory.send(40, route => {
    if route.worker is some(worker) { Console.print("asking {worker}") }
    map.get(route, 40)
  })
}
```

| For the map's owner | |
|-|-|
| `add_worker(worker)` | The first takes every shard, and a later one starts with none. |
| `remove_worker(worker)` | Deals out its shards, heaviest first, each to the worker that then has the least weight. |
| `move_shard(key, worker)` | Moves the shard that owns the key, unless it's there already. |
| `balance(max_moves, measure)` | Evens out `:weight`, or `:traffic` in this period and the last together. Answers with the number of moves. |
| `workers()` | Lists them in number order, each with its `shard_count` and total `load`. |
| `collect_handovers()` | Lists each `range` whose worker differs from what it was at the last collection, or else when the map was made, with `from` and `to`. Keys that left and came back aren't listed, so [collect in time](#when-to-collect-and-ship). Nothing piles up if you never call it. |

Adding a worker twice, naming an unknown one and removing the last one change nothing, and fail with a
`WorkerError`: `:already_added(worker)`, `:unknown(worker)` or `:last(worker)`.

- A shard that **changes worker**, or gets its first, takes a new id. It keeps its range, entries and
  traffic.
- **Splits and merges** take no notice of workers. Each new shard then goes to one that held part of its
  range before the call: the one whose parts now weigh the most. So a plain split moves nothing, but any
  request that causes a merge may leave you files to ship.
- **Balancing** happens only when you ask. Each move is to the least loaded worker. A shard may move if
  its load is above 0, and less than the gap between its worker and that one. The most loaded worker that
  has such a shard gives the one that leaves the two closest. Traffic is counted only if you limit it.
- Of equally loaded receivers, in balancing and removal, the one with the fewest shards comes first. Any
  other **tie** goes to the lower worker number, or the shard with lower keys.
- A rebuilt map starts with no workers, and knows nothing of where the old one's keys were.

### When to collect and ship

Handovers are net changes. They compare each key's worker now with its worker at the last collection, and
know nothing of the writes in between. So **after any call that can change a key's worker, collect and
ship before you serve another request.** These calls can:
- `add_worker`, for the first worker, and `remove_worker`, `move_shard` and `balance`.
- Any that can merge or join shards: `put`, `remove`, `keep_together`, `release`, `fix_boundary`,
  `unfix_boundary`, `set_limits` and `end_period`, and also `get` and `scan` if traffic is limited.

A call that leaves `version()` as it was has moved nothing, and collecting then costs next to nothing, so it's
simplest to collect after every call. One collection also does for several of the owner's calls in a row,
if you serve no request between them. Ship collections in the order that you got them, and keep a removed
worker running until its files have left.

A write can move its own key, by causing a merge. So first carry it out on the worker that its route named,
and then collect and ship.

If you collect late, nothing fails, but files can be left on the wrong worker for good:
- **A shard that leaves and comes back isn't listed.** Move one from worker 1 to 2, put a key in it and
  move it back. If you collected after the first move, you now get a handover from 2 to 1. If you didn't,
  you get none, and that file stays on worker 2. Likewise, a shard that goes from 1 to 2 to 3 is listed as
  from 1 to 3, which leaves behind what 2 was given.
- **The first collection after you add the first worker is all from none.** Add worker 1, load it, add
  worker 2, balance and only then collect. No handover is from 1, so the loop above ships nothing. Collect
  right after adding the first worker, even if the map is empty. If it isn't, a handover from none means
  that you have to bring those files from wherever you've kept them.

## Fixed boundaries

Keys that are loaded in ascending order all land in the last shard, so most have to be shipped to another
worker later. If you know your key ranges, divide the empty map and place the pieces first.

```stet
import local/shardmap { Bounds, Limits, ShardMap }

fn main() {
  limits = Limits { weight: Bounds { lower: 50, upper: 200 } }
  var map = ShardMap<Int, Text>.new(limits, generation: Clock.now().ms())
  for worker in 1..=8 { map.add_worker(worker) }

  // Worker 1 keeps the lowest keys. Place the rest yourself, since `balance` moves no empty shard.
  for worker in 2..=8 {
    first_key = (worker - 1) * 6250
    map.fix_boundary(first_key)
    map.move_shard(first_key, worker)
  }

  _ = map.collect_handovers()  // The map is empty, so there are no files to ship.

  var directory = map.directory()
  var handover_count = 0
  for key in 0..50_000 {
    _ = directory.send(key, route => map.put(route, key, "a file"))
    handover_count += map.collect_handovers().size
  }

  // This prints 1 has 6250, and so on up to 8 has 6250, and then 0 handovers.
  for total in map.workers() { Console.print("{total.worker} has {total.load.weight}") }
  Console.print("{handover_count} handovers")
}
```

| For the map's owner | |
|-|-|
| `fix_boundary(key)` | Has a shard begin at the key, whether or not it has an entry. Fixing it again changes nothing. |
| `unfix_boundary(key)` | Makes it an ordinary boundary, whose two shards merge at once if they're due to. Answers whether it was fixed. |
| `fixed_boundaries()` | Lists their keys in order. A new or rebuilt map has none. |

- If no shard begins at the key yet, its shard is **cut at once**, however light it is. Each part has the
  load of its own keys, and merges with its other neighbor if they're due to. So fixing, like unfixing,
  may leave you files to ship. None of these calls is traffic.
- **A group outranks a fixed boundary.** If a boundary would separate a group, `fix_boundary` changes
  nothing and fails with `SeparatesGroup`. If you declare a group across fixed boundaries,
  `keep_together` unfixes them and answers with their keys in order, so that you can fix them again after
  a `release`.

## Rebuilding a map

Callers can keep their directories when a map is rebuilt. `ShardMap.new` takes the map's **generation**,
a whole number of 1 or more, and `generation()` reads it back. Give a rebuilt map a higher one, such as
a count of restarts, or the time if your clock never goes back. Routes and corrections carry it.

- A request with another generation's route is refused, and isn't traffic. Its correction lists every
  shard, which a `since` of 0 says.
- Only such a correction moves a directory to a later generation, and it then keeps nothing of the old
  map. A new directory's generation is 0, which is earlier than any map's.
- A directory never goes back. If a correction is from an earlier generation, or from an older version
  of its own, `apply` ignores it and returns false. So a caller who has reached the rebuilt map can't
  use the old one, where `send` and `send_scan` fail with `StillRefused`.
- **Two maps that are given the same generation can't be told apart.** A write still reaches only the
  shard that owns the key, but a directory from one may be left listing shards that the other doesn't
  have, or be refused on every try. Such callers may need new directories.

## When shards change

- A shard **splits** as soon as its weight, or its requests in this period, go over the upper limit.
  One key or one group that's over a limit by itself gets a shard of its own.
- Two neighbors **merge** as soon as both are at or under the lower limits, if together they're within
  the upper ones. For traffic, that has to be true of both this period and the last. Keep a lower
  limit under half of the upper, so that a small change seldom undoes a split. They never merge across a
  fixed boundary.
- **Traffic** is counted only if you limit it, as in `traffic: Bounds { lower: 50, upper: 500 }`. Then
  call `end_period()` at a steady pace. Until you do, the counts grow, and so do the shards' number and
  the memory for each key that was asked for.
- **Polling with empty scans leaves a shard looking quiet,** so it may merge instead of splitting. A scan
  is traffic only for the entries that it returns.

## Speed

A request takes logarithmic time, and so does finding where to cut a shard, however many entries it has
and whatever they weigh. With a million Int keys in 7,000 shards, in random order and with traffic counted,
a request took about 2 µs, counting its splits and four callers' corrections. Some calls do more:
- A correction takes logarithmic time for each shard that it lists, both to make and to apply. With 500
  callers who took turns, a million puts into a map of three million took 1 s in ascending order, 3 s in
  descending and 12 s in random.
- **A call that changes the number of shards shifts the list of those above it,** so choose limits that
  keep them to some tens of thousands. Filling 30,000 shards took 0.4 s in ascending order, and 1.6 s in
  descending. It adds up if nearly every call splits or merges. Putting each of a million keys over the
  upper limit, and then at weight 1, took 6 s in ascending order and 27 s in descending, for 20,000 shards.
  That grows with the square of the map's size.
- Fixing a boundary costs as much as a split, and unfixing one as much as a merge. Fixing 10,000 in an
  empty map took 3 ms in ascending order, and 60 ms in descending. For 90,000 that was 50 ms and 9 s.
  `fixed_boundaries` sorts them at each call.
- `keep_together` takes logarithmic time for each shard and group that it joins. Growing a group over a
  million entries, a key at a time, took 1 to 2 s.
- `release` takes logarithmic time for each group that only the released one enclosed, and each shard that
  it splits off. Trimming a group of 100,000 pairs, a pair at a time, took 0.2 s. To trim one, declare the
  smaller group before you release the larger, or else all of it is split and joined again each time.
- `end_period`, `set_limits`, `directory`, listing workers, balancing, adding the first worker and removing
  any read every shard. Each move of a balancing or a removal reads every worker. With 10,000 shards on one
  of 100 workers, balancing fully took 6 ms, and removing that worker took 2 ms. With 90,000 on one of
  1,000, they took 0.3 s and 0.1 s.
- Collecting handovers reads the shards from the lowest to the highest that has changed since the last
  collection, if any has. If their number has changed, it also shifts a list, as a split does.

## What's proved

For keys of Int and of Text, with values of Int, after any series of calls:

**Shards**
- Every possible key is in exactly one shard.
- The keys of a declared group are all in one shard, until the group is released.
- No shard is over an upper limit, unless it's a single key or every cut would separate a group. So no
  merge leaves a shard that qualifies for splitting.
- No two neighbors that are due to merge are left apart, except by a fixed boundary.
- A shard that stays above a lower limit and within the upper ones keeps its id, range and worker, unless
  you declare a group, have it moved or fix a boundary inside it.
- The cut that's chosen for a split leaves as little weight, or traffic, on its fuller side as any cut
  that keeps the groups whole. That a split then uses that cut is only tested.
- The loads that all this goes by are the true totals of the entries' weights and of the requests. If
  traffic is limited, a request that's served counts once, a scan counts once for each entry that it
  returns, and nothing else counts.

**Requests**
- A map keeps the generation that it was given. Within a map, a shard's id never comes to mean another
  range or another worker.
- A request is served exactly when its route has the map's generation, and names the right shard and the
  worker that holds it now. The right shard is the one that owns the key, or in which the scan starts. Any
  other request changes nothing.
- The one exception is a put that would take `weight()`, the sum of the entries' weights, past the largest
  Int. Just those puts fail. They change nothing, and have no reply or correction.
- A put, a get or a removal answers with the value that the key had. A put or a removal changes only
  its own key, and nothing else changes an entry.
- A page has just the entries of the range that come before its `rest`, each once and in key order.
  The `rest` is all that's left of the range, and is shorter than it. There's a `rest` only if the
  page is full or its shard has ended.

**Any directory**
- A write reaches only the shard that owns the key in this map.
- No correction takes a directory to an earlier generation, or to an older version of its own. If `apply`
  returns false, it has changed nothing. Only a correction whose `since` is 0 moves a directory to a later
  generation.
- A correction lists just the shards that are newer than its `since`. For a caller from another
  generation, that's every shard.
- With a directory from a later generation, `send` and `send_scan` fail with `StillRefused`, and change
  neither the map nor the directory.

**Catching up**

These hold for a new directory, one from this map, and one from any earlier generation. They don't hold for
one that has taken a correction from a later generation, or from another map with the same generation,
such as a copy of this map that has changed separately.
- Every reply to an outdated route has a correction.
- Applying the reply to one request of any kind brings the directory at least to the version that the map
  replied at. Unless the shards have changed again, it's then right about the shard and the worker for
  every key and every scan. That holds even if other corrections were lost, repeated or out of order, or
  got in ahead of the reply.
- `send` and `send_scan` need at most one retry, unless the map changes in between.

**Workers**
- Once there are workers, every shard is on exactly one current worker. Until then, none has a worker.
- Applying each collection of handovers in turn gives the true worker of every key. A collection has just
  the keys whose worker differs, with the right old and new ones. It's in key order, and no two of its
  ranges could be joined. What the map keeps for handovers doesn't grow between collections.
- If you collect and ship after each call that changes `version()`, the file of a key's latest put is
  always on that key's worker. The list above of the calls that can move a key isn't proved.
- Adding a worker twice, naming an unknown one and removing the last one fail, and change nothing. No
  other call about workers fails. Moving a shard to where it already is changes nothing.
- The first worker takes every shard, and a later one moves none. `move_shard` puts the key's shard on
  the chosen worker and touches no other, and a removal touches only that worker's shards.
- Balancing makes no more moves than you allow. That it evens anything out is only tested.
- No call about workers changes a shard's range or load.
- `workers()` lists just the current workers, in order, with their true counts and loads.

**Fixed boundaries**
- A shard begins at every key that `fixed_boundaries()` lists.
- The list has just the keys that you've fixed and that haven't been unfixed since, each once and in order.
- A boundary stays fixed until you unfix it, or declare a group across it. `unfix_boundary` answers
  whether it was fixed, and `keep_together` answers with just the keys that it unfixed.
- Fixing and unfixing change no entry, and aren't traffic.
- Fixing fails just when the boundary would separate a group, and then changes nothing.
- Fixing a boundary again, or unfixing one that isn't fixed, changes nothing.
- Fixing a boundary where a shard already begins leaves the shards and the version as they are.

**Panics and hangs**
- Every call ends, if the closures that you pass it do.
- No index, sum or other check in the package's own code can fail, unless the shard ids, a worker's count
  of shards, or the requests in one period, pass the largest Int, or the height of one of its trees passes
  the largest Size. This doesn't cover running out of memory or stack, or Stet's own libraries.
- `stet add` doesn't use these proofs, so it still reports 1 call of `panic`, 63 unproved guards and 2
  loops that may not end. All are ruled out, but for the guards on those counters and on the stack. A
  program that says `must terminate` or `must not panic` can't be released with this package.

**Only tested**

Most of these are tested against a plain model in tests/model.tests that predicts every boundary and every
worker.
- Which of several equally good cuts is taken, which neighbor a shard merges with, and that shards
  change only when they must.
- Which worker gets a shard after a split, a merge or a removal, which moves a balancing makes, and that
  it goes on while a shard may move. That includes a plain split moving nothing, and the pieces of a
  divided map staying on the workers that you chose.
- Which `WorkerError` a call fails with, and the order of the keys that `keep_together` answers with.
- What `size`, `groups`, `each_in` and a directory's `shards` return. So a current directory's routes are
  proved right, but that it lists just the map's shards, and none of an old map's, is only tested.
- A scan of many pages while the shards change.
- That `send` returns the first answer that it gets, applies the correction that comes with it, and
  gives up after `max_tries`.
- That a correction's shards are in key order.
- Speed, including that the package's trees stay balanced. test/scaling.stet checks that puts, corrections,
  collections, and growing, trimming and releasing groups don't take quadratic time, in several orders and
  on drawn maps. It leaves out the shifting of the list of shards. test/large_jobs.stet gives jobs of up to
  four million keys five or ten seconds of CPU time each. test/many_workers.stet checks that balancing or
  dealing out 10,000 shards takes two seconds at most. test/many_boundaries.stet checks the same of fixing
  10,000 boundaries, and that requests keep their pace afterward.
- Several tasks that share a map, and sending replies as JSON or bytes.
- That neither splits nor trees nest deeply enough to run out of stack.
- Other types of keys and values. test/importers.sh releases and runs a program that uses six.

**Checked at run time**

Your program panics if it passes any of these, so test the numbers that come from outside it first:
- A negative weight, limit, `max_tries` or `max_moves`.
- A generation, a worker or a page size below 1.
- A lower limit that's above its upper one.
- Loads whose sum would overflow in `Load.plus`.
