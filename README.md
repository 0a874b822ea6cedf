# shardmap

An ordered map for Stet programs, divided into key ranges called shards. A shard that gets too heavy
or too busy splits near its midpoint of load, quiet neighbors merge, and keys that you declare
inseparable stay together. Each caller keeps its own directory of the shards, and a request made with
an outdated one returns the correction.

Add it with `stet add PATH/TO/shardmap local/shardmap`. It uses no ports.

```stet
import local/shardmap { Bounds, Directory, KeyRange, Limits, ShardMap }

fn main() {
  // Each time that a map is rebuilt, it needs a higher generation.
  limits = Limits { weight: Bounds { lower: 30, upper: 100 } }
  var map = ShardMap<Text, Int>.new(limits, generation: Clock.now().ms())
  map.keep_together("gull", "heron")

  // `send` finds the route, applies any correction, and tries again if it was refused.
  var directory = Directory<Text>.new()
  for bird in ["auk", "gull", "heron", "tern"] {
    _ = directory.send(bird, route => map.put(route, bird, bird.size, weight: 40))
  }

  // This prints (.., gull) 40, then [gull, heron] 80, then (heron, ..) 40.
  for shard in map.shards() { Console.print("{shard.range} {shard.load.weight}") }

  // A scan goes a page at a time, and carries on through splits and merges.
  var rest = some(KeyRange<Text>.all())
  while rest is some(range) {
    page = directory.send_scan(range, route => map.scan(route, range, 100))
    for entry in page.entries { Console.print("{entry.key} = {entry.value}") }
    rest = page.rest
  }
}
```

demo/main.stet is a longer example, with traffic. tests/callers.tests has several tasks share a map
through a port, with their routes and replies sent as JSON.

## Calls

| Requests, which take a route | |
|-|-|
| `put(route, key, value, weight)` | Answers with the value that it replaces. It fails only if the map's total weight would overflow an Int. |
| `get(route, key)`, `remove(route, key)` | Answer with the value, if there is one. |
| `scan(route, range, max_entries)` | Answers with a page of entries from one shard, and the range that's left. |

A reply is `:done(answer, correction?)` or `:refused(correction)`. A request is refused, and changes
nothing, unless its route is from the map's generation and names the shard that owns the key. To handle
replies yourself, use the directory's `route(key)` and `apply(correction)` in place of `send`.

| For the map's owner | |
|-|-|
| `keep_together(a, b)`, `release(a, b)` | Declare that two keys, and all between them, are inseparable, or take that back. |
| `end_period()` | Starts a new period of traffic. |
| `set_limits(limits)` | Changes the limits, and reshapes the shards at once. |
| `shards()`, `shard_of(key)`, `peek(key)`, `each_in(range, visit)` | Look at shards and entries, without counting as traffic. |
| `directory()`, `correction_since(generation, version)` | Give a current directory, or the shards that a directory of that generation and version lacks. Within a generation, a shard's id always means the same range, so you can hand out work by it. |

## Rebuilding a map

Callers can keep their directories when a map is rebuilt. `ShardMap.new` takes the map's **generation**,
a whole number of 1 or more, and `generation()` reads it back. Give a rebuilt map a higher one, such as
a count of restarts, or the time if your clock never goes back. Routes and corrections carry it.

- A request with another generation's route is refused, and isn't traffic. Its correction lists every
  shard, which a `since` of 0 says.
- Only such a correction moves a directory to a later generation, and it then keeps nothing of the old
  map. A new directory's generation is 0, which is earlier than any map's.
- A directory never goes back. If a correction is from an earlier generation, or from an older version
  of its own, `apply` ignores it and returns false. So a caller who has reached the rebuilt map can't
  use the old one, where `send` and `send_scan` fail with `StillRefused`.
- **Two maps that are given the same generation can't be told apart.** A write still reaches only the
  shard that owns the key, but a directory from one may be left listing shards that the other doesn't
  have, or be refused on every try. Such callers may need new directories.

## When shards change

- A shard **splits** as soon as its weight, or its requests in this period, go over the upper limit.
  One key or one group that's over a limit by itself gets a shard of its own.
- Two neighbors **merge** as soon as both are at or under the lower limits, if together they're within
  the upper ones. For traffic, that has to be true of both this period and the last. Keep a lower
  limit under half of the upper, so that a small change seldom undoes a split.
- **Traffic** is counted only if you limit it, as in `traffic: Bounds { lower: 50, upper: 500 }`. Then
  call `end_period()` at a steady pace. Until you do, the counts grow, and so do the shards' number and
  the memory for each key that was asked for.
- **Polling with empty scans leaves a shard looking quiet,** so it may merge instead of splitting. A scan
  is traffic only for the entries that it returns.

## Speed

A request takes logarithmic time. With a million Int keys in 7,000 shards, one took about 2 µs,
counting its splits and four callers' corrections. Some calls do more:
- A split reads the entries on the shorter side of its cut. A split by weight also reads those below
  the midpoint, but steps over a group that makes up most of the shard.
- A split, a merge or a correction passes once over the list of shards, so choose limits that keep them
  to some tens of thousands. Filling 40,000 shards took 1 s, and 200,000 took 37 s.
- `release` reads the groups that only the released one enclosed. That adds up if thousands are nested
  like rings, and you release them from the outside in: 10,000 took 2 s.

## What's proved

For keys of Int and of Text, with values of Int, after any series of calls:

**Shards**
- Every possible key is in exactly one shard.
- The keys of a declared group are all in one shard, until the group is released.
- No shard is over an upper limit, unless it's a single key or every cut would separate a group. So no
  merge leaves a shard that qualifies for splitting.
- No two neighbors that are due to merge are left apart. A shard that's within the upper limits and
  isn't quiet keeps its id and range through any call but `keep_together`.
- The cut that's chosen for a split leaves as little weight, or traffic, on its fuller side as any cut
  that keeps the groups whole. That a split then uses that cut is only tested.
- The loads that all this goes by are the true totals of the entries' weights and of the requests. If
  traffic is limited, a request that's served counts once, a scan counts once for each entry that it
  returns, and nothing else counts.

**Requests**
- A map keeps the generation that it was given. A request is served exactly when its route has that
  generation, and names the shard that owns its key or in which its scan starts. Otherwise it changes
  nothing. A shard's id never comes to mean another range in the same map, however old the route is.
- The one exception is a put that would take the sum of the entries' weights past the largest Int.
  Just those puts fail, and they change nothing. `weight()` is that sum.
- A put, a get or a removal answers with the value that the key had. A put or a removal changes only
  its own key, and nothing else changes an entry.
- A page has just the entries of the range that come before its `rest`, each once and in key order.
  The `rest` is all that's left of the range, and is shorter than it. There's a `rest` only if the
  page is full or its shard has ended.

**Directories**
- Every reply to an outdated route has a correction, which lists just the shards that are newer than its
  `since`. For a route or an asker from another generation, that's every shard. A put that fails has no
  reply, and so no correction.
- The reply to one request of any kind brings a directory at least to the version that the map replied
  at. Unless the shards have changed again, it's then right about every key and every scan. That holds
  even if other corrections were lost, repeated or out of order, or got in ahead of the reply.
- `send` and `send_scan` need at most one retry, unless the map changes in between.
- Those last two cover a new directory, one from this map, and one from any earlier generation. They stop
  at one that has taken a correction from a later generation, or from another map with this generation.
- No correction takes any directory to an earlier generation, or to an older version of its own. One that
  `apply` returns false for changes nothing. Only one whose `since` is 0 moves it to a later generation.
- With a directory from a later generation, `send` and `send_scan` fail with `StillRefused`, and change
  neither the map nor the directory.
- With any directory at all, a write reaches only the shard that owns the key in this map.

**Panics and hangs**
- Every call ends, if the closures that you pass it do.
- No index, sum or other check in the package's own code can fail, unless the shard ids, or the requests
  in one period, pass the largest Int. This doesn't cover running out of memory or stack, or Stet's own
  libraries.
- `stet add` doesn't use these proofs, so it still reports 1 call of `panic`, 19 unproved guards and 3
  loops that may not end. Three of the guards are on those counters, and all the rest is ruled out. A
  program that says `must terminate` can't be released with this package.

These are only tested, mostly against a plain model in tests/model.tests that predicts every boundary:
- Which of several equally good cuts is taken, which neighbor a shard merges with, and that shards
  change only when they must.
- What `size`, `groups`, `each_in` and a directory's `shards` return. So a current directory's routes are
  proved right, but that it lists just the map's shards, and none of an old map's, is only tested.
- A scan of many pages while the shards change.
- That `send` returns the first answer that it gets, applies the correction that comes with it, and
  gives up after `max_tries`.
- Speed. test/scaling.stet checks that catching up, cutting large shards and releasing groups don't take
  quadratic time.
- Several tasks that share a map, and sending replies as JSON or bytes.
- That splits don't nest deeply enough to run out of stack.
- Other types of keys and values. test/importers.sh releases and runs a program that uses six.

These are checked at run time, when you pass them: that a weight isn't negative, a lower limit isn't
above its upper one, a generation and a page's size are at least 1, `max_tries` isn't negative, and the
loads that you give to `Load.plus` add up without overflow.
