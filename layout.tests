import ./limits { Bounds }

const small = Limits { weight: Bounds { lower: 3, upper: 10 } }

// Puts these weights at the keys 0, 1, 2 and so on.
fn contents_of(weights: [Int]) -> Contents<Int, ()> {
  var contents = Contents<Int, ()>.new()
  for key, weight in weights { _ = contents.put(key, (), weight) }
  contents
}

// Starts with all of the weights in one shard, and then rebalances it.
fn layout_of(weights: [Int], spans: [(Int, Int)] = []) -> Layout<Int> {
  contents = contents_of(weights)
  var layout = Layout<Int>.new(small, generation: 1)
  for (first, last) in spans { layout.rules.groups.add(first, last) }
  layout.set_load(0, Load { weight: contents.stored.weight() }, contents)
  layout
}

fn Layout.picture<K: Key + Ordered + Copy + Owned + Shown>(self) -> Text {
  @shards.map(shard => "{shard.range}={shard.load.weight}").join(" ")
}

test "a shard at its limit is left alone" {
  layout = layout_of([5, 5])
  expect layout.picture() == "(.., ..)=10" and layout.version == 1
}

test "a shard splits at its midpoint of weight, and not of keys" {
  expect layout_of([6, 1, 1, 1, 1, 1, 1]).picture() == "(.., 1)=6 [1, ..)=6"
  expect layout_of([1, 1, 1, 1, 1, 1, 6]).picture() == "(.., 6)=6 [6, ..)=6"
}

test "the key at the midpoint goes with the lighter side" {
  expect layout_of([5, 4, 3]).picture() == "(.., 1)=5 [1, ..)=7"
  expect layout_of([3, 4, 5]).picture() == "(.., 1]=7 (1, ..)=5"
}

test "splitting goes on until every part is within the limit" {
  expect layout_of([8, 8, 8, 8]).shards.map(shard => shard.load.weight) == [8, 8, 8, 8]
}

test "a key that's too heavy by itself is fenced off" {
  expect layout_of([1, 50, 1]).picture() == "(.., 1)=1 [1, 1]=50 (1, ..)=1"
}

test "a cut goes around a group" {
  expect layout_of([2, 2, 2, 2, 2, 2], [(1, 3)]).picture() == "(.., 3]=8 (3, ..)=4"
  expect layout_of([1, 9, 9, 1], [(1, 2)]).picture() == "(.., 1)=1 [1, 2]=18 (2, ..)=1"
}

test "a shard that has become quiet merges with a quiet neighbor, and the rest keep their ids" {
  var layout = layout_of([8, 8, 8, 8]), contents = contents_of([8, 8, 8, 8])
  before = layout.shards.map(shard => shard.id)
  for key in [1, 2] {
    _ = contents.put(key, (), 3)
    layout.set_load(key, Load { weight: 3 }, contents)
  }

  expect layout.picture() == "(.., 1)=8 [1, 3)=6 [3, ..)=8"
  expect layout.shards.map(shard => shard.id) == [before[0], layout.version, before[3]]
  expect [0, 1, 2, 3].map(key => layout.find(key)) == [0, 1, 1, 2]
}
