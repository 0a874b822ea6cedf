fn listing(id: ShardId, start: Edge<Int>, end: Edge<Int>) -> Listing<Int> {
  Listing { id, range: KeyRange { start, end } }
}

fn halves() -> Correction<Int> {
  shards: List<Listing<Int>> = [listing(2, :bottom, :before(50)), listing(3, :before(50), :top)]
  Correction { generation: 1, since: 0, version: 3, shards }
}

fn upper_half_split() -> Correction<Int> {
  shards: List<Listing<Int>> = [listing(4, :before(50), :after(70)), listing(5, :after(70), :top)]
  Correction { generation: 1, since: 3, version: 5, shards }
}

test "a new directory names no real shard" {
  expect Directory<Int>.new().route(7) == Route { generation: 0, version: 0, shard: 0 }
}

test "a correction replaces just the ranges that it lists" {
  var directory = Directory<Int>.new()
  expect directory.apply(halves()) and directory.apply(upper_half_split())
  expect directory.version == 5
  expect [49, 50, 70, 71].map(key => directory.route(key).shard) == [2, 4, 4, 5]
  expect directory.shards() == halves().shards[..1] + upper_half_split().shards
}

test "routes and listings name the worker that a correction gave" {
  var directory = Directory<Int>.new()
  moved = Listing { ..listing(4, :before(50), :top), worker: 7 }
  directory.apply(halves())
  directory.apply(Correction { generation: 1, since: 3, version: 4, shards: [moved] })
  expect directory.route(49).worker is none and directory.route(50).worker == 7
  expect directory.route_scan(KeyRange.inclusive(60, 70)).worker == 7
  expect directory.shards() == [halves().shards[0], moved]
}

test "a correction that comes late, or skips a version, is ignored" {
  var directory = Directory<Int>.new()
  expect not directory.apply(upper_half_split())

  directory.apply(halves())
  merged = listing(6, :bottom, :top)
  expect directory.apply(Correction { generation: 1, since: 3, version: 6, shards: [merged] })
  expect not directory.apply(upper_half_split())
  expect directory.version == 6 and directory.shards() == [merged]
}

test "a whole directory doesn't replace a newer one" {
  var directory = Directory<Int>.new()
  expect directory.apply(halves()) and directory.apply(upper_half_split())
  expect not directory.apply(halves())
  expect directory.version == 5
    and directory.shards() == halves().shards[..1] + upper_half_split().shards
}

test "a correction that's repeated at once is taken, and changes nothing" {
  var directory = Directory<Int>.new()
  for correction in [halves(), upper_half_split()] {
    directory.apply(correction)
    before = directory.shards()
    expect directory.apply(correction) and directory.shards() == before
  }
}

type SmallKey = Int where 0 <= it <= 4

test "any list of ranges, however damaged, leaves each key with the last shard that had it" (
  shards: List<Listing<SmallKey>>,
) {
  var directory = Directory<SmallKey>.new()
  directory.apply(Correction { generation: 1, since: 0, version: 1, shards })
  for key in 0..=4 {
    expected = shards.last_where(shard => shard.range.has(key))
    expect directory.route(key).shard == (expected?.id else blank)
    expect directory.route(key).worker == expected?.worker
    expect directory.shards().count(shard => shard.range.has(key)) == 1
  }
}

test "a long correction, in any order, does what its listings would do one at a time" (
  known: List<Listing<SmallKey>>,
  news: List<Listing<SmallKey>>,
) {
  var at_once = Directory<SmallKey>.new()
  at_once.apply(Correction { generation: 1, since: 0, version: 1, shards: known })
  var one_by_one = copy at_once

  empty = Listing<SmallKey> { id: 1, range: KeyRange { start: :bottom, end: :bottom } }
  shards = List.filled(16, empty) + news
  expect at_once.apply(Correction { generation: 1, since: 1, version: 2, shards })
  for shard in shards {
    one_by_one.apply(Correction { generation: 1, since: 1, version: 2, shards: [shard] })
  }

  expect at_once.shards() == one_by_one.shards()
}
