const by_weight = Limits { weight: Bounds { lower: 3, upper: 10 } }

fn ShardMap.store(edit self, key: K, take value: V, weight: Amount) {
  _ = @put(@directory().route(key), key, value, weight)
}

// Returns a map with the keys 0..count, whose values are their names.
fn filled(
  count: Int,
  weight: Amount,
  limits: Limits = by_weight,
  generation: Generation = 1,
) -> ShardMap<Int, Text> {
  var map = ShardMap<Int, Text>.new(limits, generation)
  for key in 0..count { map.store(key, "{key}", weight) }
  map
}

fn ranges(map: ShardMap<Int, Text>) -> Text { map.shards().map(shard => "{shard.range}").join(" ") }

test "a caller with a blank directory can put, get and remove" {
  var map = ShardMap<Text, Int>.new(by_weight, generation: 1), caller = Directory<Text>.new()
  expect caller.send("heron", route => map.put(route, "heron", 7, weight: 4)) is none
  expect caller.send("heron", route => map.put(route, "heron", 8, weight: 2)) == 7
  expect caller.send("heron", route => map.get(route, "heron")) == 8
  expect map.size() == 1 and map.weight() == 2 and map.peek("heron") == 8

  expect caller.send("heron", route => map.remove(route, "heron")) == 8
  expect caller.send("heron", route => map.get(route, "heron")) is none
  expect map.size() == 0 and map.weight() == 0
}

test "shards split as the map fills, and merge as it empties" {
  var map = filled(4, 6), caller = map.directory()
  expect ranges(map) == "(.., 1) [1, 2) [2, 3) [3, ..)"

  for key in 0..4 { _ = caller.send(key, route => map.remove(route, key)) }
  expect ranges(map) == "(.., ..)"
  expect caller.version == map.version()
}

test "a request to a shard that has since split is refused, and told just what changed" {
  var map = filled(2, 6)
  route = map.directory().route(1)
  map.store(2, "2", 6)

  reply = match each(0..3) {
    0 => map.put(route, 1, "new")
    1 => map.remove(route, 1)
    else => map.get(route, 1)
  }

  :refused(correction) = reply else panic("it wasn't refused")
  expect correction.shards.map(listing => "{listing.range}") == ["[1, 2)", "[2, ..)"]
  expect map.peek(1) == "1"
}

test "an outdated route to a shard that hasn't changed is served, and corrected too" {
  var map = filled(2, 6), caller = map.directory()
  map.store(2, "2", 6)

  :done(value, some(correction)) = map.get(caller.route(0), 0) else panic("it wasn't corrected")
  expect value == "0" and caller.apply(correction)
  expect caller.shards() == map.directory().shards()
  expect map.get(caller.route(0), 0) is :done(_, none)
}

test "a current route for one key doesn't let in another shard's" {
  var map = filled(2, 6)
  expect map.put(map.directory().route(0), 1, "new") is :refused(_)
}

test "a route that names a worker is refused by a map that has none" {
  var map = filled(2, 6)
  route = Route { ..map.directory().route(1), worker: 1 }
  expect map.put(route, 1, "new") is :refused(_) and map.peek(1) == "1"
}

test "a directory from an earlier generation, of any version, is mended by one refusal" {
  var map = filled(6, 6, generation: 2), caller = filled(each(2, 9, 14, 40), 4).directory()
  for key in 0..6 {
    expect caller.send(key, route => map.get(route, key), max_tries: 2) == "{key}"
  }

  expect caller.shards() == map.directory().shards()
}

// This is where rule 5 stops. Two maps that were given the same generation can't be told apart.
test "another map's directory goes uncorrected while its generation, version and route all fit" {
  limits = Limits { weight: Bounds { lower: 0, upper: 10 } }
  var earlier = filled(0, 1, limits), map = filled(0, 1, limits)
  for key in [10, 20] {
    earlier.store(key, "earlier", 6)
    map.store(10 * key, "rebuilt", 6)
  }

  var caller = earlier.directory()
  expect map.put(caller.route(5), 5, "five") == :done(none, none)
  expect map.shard_of(5).load.weight == 7 and "{map.shard_of(5).range}" == "(.., 200)"
  expect "{caller.shards()[0].range}" == "(.., 20)"

  // A write that it would send astray is still refused, and that mends it.
  :refused(correction) = map.put(caller.route(50), 50, "fifty") else panic("it wasn't refused")
  expect map.peek(50) is none and caller.apply(correction)
  expect caller.shards() == map.directory().shards()
}

test "a caller gives up on a shard that changes before every try" {
  var map = filled(1, 6), caller = map.directory()
  expect caller.send(99, max_tries: 3, request: route => {
    map.store(map.size(), "more", 6)
    map.put(route, 99, "late")
  }) fails StillRefused { tries: 3 }

  expect map.peek(99) is none

  range = KeyRange.inclusive(99, 99)
  expect caller.send_scan(range, max_tries: 3, request: route => {
    map.store(map.size(), "more", 6)
    map.scan(route, range, 1)
  }) fails StillRefused { tries: 3 }

  expect map.size() == 7
}

test "a put that's too heavy to add up changes nothing" {
  var map = filled(1, Int.max_value()), caller = map.directory()
  expect caller.send(1, route => map.put(route, 1, "one more")) fails TooHeavy {}
  expect map.size() == 1 and caller.version == map.version()
}

test "a put is judged by the total that it would leave, after what it replaces" {
  var map = filled(2, Int.max_value() / 2)
  map.store(0, "just fits", Int.max_value() / 2 + 1)
  expect map.weight() == Int.max_value()
  expect map.store(1, "one too many", Int.max_value() / 2 + 1) fails TooHeavy {}

  // One that reaches the wrong shard is refused, whatever it weighs.
  expect map.put(map.directory().route(0), 1, "astray", Int.max_value()) is :refused(_)

  _ = map.remove(map.directory().route(0), 0)
  map.store(1, "all of it", Int.max_value())
  expect map.weight() == Int.max_value() and map.size() == 1
}

const by_traffic = Limits {
  weight: Bounds { lower: 1000, upper: 1000 },
  traffic: Bounds { lower: 10, upper: 10 },
}

fn ShardMap.visit(edit self, keys: [K]) {
  for key in keys { _ = @get(@directory().route(key), key) }
}

test "a busy shard splits at its midpoint of traffic, even where there are no entries" {
  var map = filled(8, 1, by_traffic)
  map.end_period()
  map.visit([0, 50, 50, 50, 50, 60, 60, 60, 60, 60])
  expect map.shards().size == 1

  map.visit([70])
  expect ranges(map) == "(.., 60) [60, ..)"
  expect map.shards().map(shard => shard.load)
    == [Load { weight: 8, traffic: 5, last_traffic: 8 }, Load { traffic: 6 }]
}

test "a hot key is fenced off once, and merges back after a whole quiet period" {
  var map = filled(0, 1, by_traffic)
  map.visit([5; 11])
  expect ranges(map) == "(.., 5) [5, 5] (5, ..)"

  version = map.version()
  map.visit([5, 9, 8, 7, 6, 5, 4])
  map.end_period()
  expect map.version() == version

  map.end_period()
  expect ranges(map) == "(.., ..)"
}

test "steady traffic doesn't split and merge over and over" {
  var map = filled(0, 1, by_traffic), versions = List<Version>()
  for _ in 0..8 {
    map.visit(List.filled_by(100, i => i * 37 % 100))
    map.end_period()
    versions.push(map.version())
  }

  expect map.shards().size >= 10 and versions[3] == versions[7]
}

test "only requests that are served count as traffic, and only if it has limits" {
  var map = filled(1, 1, by_traffic)
  _ = map.get(Directory<Int>.new().route(0), 0)
  expect map.peek(0) == "0" and map.shard_of(0).load.traffic == 1
  expect filled(1, 1).shard_of(0).load.traffic == 0
}

test "a group stays whole however heavy it gets, and splits once it's released" {
  var map = filled(0, 1)
  map.keep_together(0, 3)
  for key in 0..4 { map.store(key, "{key}", 6) }
  expect ranges(map) == "(.., 0) [0, 3] (3, ..)"
  expect map.groups() == [KeyRange.inclusive(0, 3)]

  expect not map.release(0, 2) and map.release(3, 0)
  expect map.groups().is_empty() and map.shards().all(shard => shard.load.weight <= 10)
}

test "a group that's declared across a boundary moves it" {
  var map = filled(6, 2), caller = map.directory()
  expect ranges(map) == "(.., 3) [3, ..)"

  map.keep_together(2, 3)
  expect ranges(map) == "(.., 2) [2, ..)"
  expect map.put(caller.route(2), 2, "new") is :refused(_)
}

test "a group that's declared inside a shard leaves directories current" {
  var map = filled(6, 2)
  version = map.version()
  map.keep_together(3, 5)
  map.keep_together(3, 5)
  expect map.version() == version and map.groups().size == 1
}

test "new limits take effect at once" {
  var map = filled(8, 1)
  map.set_limits(Limits { weight: Bounds { lower: 0, upper: 2 } })
  expect ranges(map) == "(.., 2) [2, 4) [4, 6) [6, ..)"

  map.set_limits(Limits { weight: Bounds { lower: 4, upper: 4 } })
  expect ranges(map) == "(.., 4) [4, ..)" and map.limits().weight.upper == 4
}

// Scans a range to its end, and returns the keys of each page. `between` runs after each one.
fn pages_of(
  edit map: ShardMap<Int, Text>,
  range: KeyRange<Int>,
  max_entries: PageSize,
  between: fn(edit ShardMap<Int, Text>),
) -> List<List<Int>> {
  var caller = Directory<Int>.new(), pages = List<List<Int>>(), rest = some(range)
  while rest is some(left) {
    page = caller.send_scan(left, route => map.scan(route, left, max_entries))
    pages.push(page.entries.map(entry => entry.key))
    rest = page.rest
    between(edit map)
  }

  pages
}

test "a page ends when it's full, or with its shard or its range" {
  var map = filled(6, 2)
  expect pages_of(edit map, KeyRange.all(), 2, _ => {}) == [[0, 1], [2], [3, 4], [5]]
  expect pages_of(edit map, KeyRange.half_open(1, 3), 2, _ => {}) == [[1, 2]]
  expect pages_of(edit map, KeyRange.inclusive(3, 4), 9, _ => {}) == [[3, 4]]
  expect pages_of(edit map, KeyRange.inclusive(4, 1), 9, _ => {}) == [[]]
  expect pages_of(edit map, KeyRange { start: :top, end: :top }, 9, _ => {}) == [[]]
}

test "a scan sees each entry once, though the shards change between its pages" {
  var map = filled(40, 1), turn = 0
  pages = pages_of(edit map, KeyRange.all(), 3, (edit changing) => {
    turn += 1
    upper = if turn % 2 == 0 { 2 } else { 17 }
    changing.set_limits(Limits { weight: Bounds { lower: upper, upper } })
  })

  expect pages.flat_map(page => page) == List.filled_by(40, key => key)
}

test "a scan that's sent to another shard is refused, and changes nothing" {
  var map = filled(3, 600, by_traffic)
  before = copy map.shards()
  route = map.directory().route(each(0, 2))
  expect map.scan(route, KeyRange.inclusive(1, 2), 9) is :refused(_) and map.shards() == before
}

test "a scan is traffic for the entries that it returns, and the owner's visit isn't" {
  var map = filled(4, 1, by_traffic), seen = List<(Int, Text, Int)>()
  map.end_period()
  map.each_in(KeyRange.inclusive(2, 9), (key, value, weight) => seen.push((key, value, weight)))
  expect seen == [(2, "2", 1), (3, "3", 1)]

  _ = pages_of(edit map, KeyRange.inclusive(1, 9), 2, _ => {})
  expect map.shard_of(0).load.traffic == 3
}

test "polling with empty scans leaves a shard quiet" {
  var map = filled(0, 1, by_traffic)
  for _ in 0..20 {
    expect pages_of(edit map, KeyRange.inclusive(1, 9), 2, _ => {}) == [[]]
  }

  expect map.shards().map(shard => shard.load) == [Load {}]
}

test "nothing is kept for handovers that aren't collected" {
  var map = filled(20, 6)
  for worker in 1..=3 { map.add_worker(worker) }
  for turn in 0..100 { map.move_shard(turn % 20, 1 + turn % 3) }
  expect map.collected == filled(0, 6).collected
}

test "keys can be tuples, with a group for each customer's rows" {
  var map = ShardMap<(Text, Int), ()>.new(by_weight, generation: 1)
  for customer in ["ann", "bob"] {
    map.keep_together((customer, Int.min_value()), (customer, Int.max_value()))
    for row in 0..8 { map.store((customer, row), (), 1) }
  }

  expect map.shards().map(shard => shard.load.weight) == [8, 8]
}

// Each cut takes off only the heaviest key, so the splits nest deeply.
test "loads that double from key to key are split all the way down" {
  var map = filled(0, 1, Limits { weight: Bounds { lower: 0, upper: Int.max_value() } })
  direction = each(1, -1)
  for power in 0..63 { map.store(direction * power, "", 1 << power) }
  expect map.shards().size == 1 and map.weight() == Int.max_value()

  map.set_limits(Limits { weight: Bounds { lower: 0, upper: 0 } })
  for power in 0..63 {
    key = direction * power
    expect map.shard_of(key).range == KeyRange.inclusive(key, key)
  }
}
