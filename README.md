# shardmap

An ordered map for Stet programs, divided into key ranges called shards. A shard that gets too heavy
or too busy splits near its midpoint of load, quiet neighbors merge, and keys that you declare
inseparable stay together. Each caller keeps its own directory of the shards, and a request made with
an outdated one returns the correction.

Add it with `stet add PATH/TO/shardmap local/shardmap`. It uses no ports.

```stet
import local/shardmap { Bounds, Directory, KeyRange, Limits, ShardMap }

fn main() {
  var map = ShardMap<Text, Int>.new(Limits { weight: Bounds { lower: 30, upper: 100 } })
  map.keep_together("gull", "heron")

  // `send` finds the route, applies any correction, and tries again if it was refused.
  var directory = Directory<Text>.new()
  for bird in ["auk", "gull", "heron", "tern"] {
    _ = directory.send(bird, route => map.put(route, bird, bird.size, weight: 40))
  }

  // This prints (.., gull) 40, then [gull, heron] 80, then (heron, ..) 40.
  for shard in map.shards() { Console.print("{shard.range} {shard.load.weight}") }

  // A scan goes a page at a time, and carries on through splits and merges.
  var rest = some(KeyRange<Text>.all())
  while rest is some(range) {
    page = directory.send_scan(range, route => map.scan(route, range, 100))
    for entry in page.entries { Console.print("{entry.key} = {entry.value}") }
    rest = page.rest
  }
}
```

demo/main.stet is a longer example, with traffic. tests/callers.tests has several tasks share a map
through a port, with their routes and replies sent as JSON.

## Calls

| Requests, which take a route | |
|-|-|
| `put(route, key, value, weight)` | Answers with the value that it replaces. It fails only if the map's total weight would overflow an Int. |
| `get(route, key)`, `remove(route, key)` | Answer with the value, if there is one. |
| `scan(route, range, max_entries)` | Answers with a page of entries from one shard, and the range that's left. |

A reply is `:done(answer, correction?)` or `:refused(correction)`. A request is refused, and changes
nothing, unless its route names the shard that owns the key. To handle replies yourself, use the
directory's `route(key)` and `apply(correction)` in place of `send`.

| For the map's owner | |
|-|-|
| `keep_together(a, b)`, `release(a, b)` | Declare that two keys, and all between them, are inseparable, or take that back. |
| `end_period()` | Starts a new period of traffic. |
| `set_limits(limits)` | Changes the limits, and reshapes the shards at once. |
| `shards()`, `shard_of(key)`, `peek(key)`, `each_in(range, visit)` | Look at shards and entries, without counting as traffic. |
| `directory()`, `correction_since(version)` | Give a current directory, or the shards that are new since a version. A shard's id always means the same range, so you can hand out work by it. |

## When shards change

- A shard **splits** as soon as its weight, or its requests in this period, go over the upper limit.
  One key or one group that's over a limit by itself gets a shard of its own.
- Two neighbors **merge** as soon as both are at or under the lower limits, if together they're within
  the upper ones. For traffic, that has to be true of both this period and the last. Keep a lower
  limit under half of the upper, so that a small change seldom undoes a split.
- **Traffic** is counted only if you limit it, as in `traffic: Bounds { lower: 50, upper: 500 }`. Then
  call `end_period()` at a steady pace. Until you do, the counts grow, and so do the shards' number and
  the memory for each key that was asked for.

A request takes logarithmic time. A split also reads its shard's entries, and a split, a merge or a
correction passes once over the list of shards. With a million Int keys in 7,000 shards, a request
took about 2 µs, counting its splits and four callers' corrections.

## What's proved

For keys of Int and of Text, after any series of calls:

- Every possible key is in exactly one shard.
- The keys of a declared group are all in one shard, until the group is released.
- No shard is over an upper limit, unless it's a single key or every cut would separate a group. So no
  merge leaves a shard that qualifies for splitting. The loads that this goes by are the true totals of
  the entries' weights and of the requests that were counted.
- A put or a removal is carried out exactly when its route names the shard that owns the key (apart
  from a put that overflows), and otherwise changes nothing. A shard's id never comes to mean another
  range, however old the route is.
- A put or a removal changes only its own key, a get answers with what's stored, and nothing else
  changes an entry.
- Every reply to an outdated route has a correction, which lists the shards that the caller lacks.
  Applied to a directory that was once current, the correction from a put makes it right about every
  key.

These are only tested, mostly against a plain model in tests/model.tests: that a cut is the best one
for the load, that shards merge when they should and change only when they must, which requests are
counted, what a scan returns, the retries of `send`, recovering from lost or late corrections or another
map's directory, and that no call panics or runs forever. That a weight isn't negative, a lower limit
isn't above its upper one and a page's size is at least 1 is checked when you pass them.
