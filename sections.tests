import random
import ./entries { weight_of }

// That's enough for the sections above the entries to split and join too.
const key_count = 10_000

// A tree, its map, and a plain list of every key's weight.
type Trial {
  root: Section<Int> = Section.new(),
  map: SortedMap<Int, Stored<()>> = SortedMap.new(),
  weights: List<Int> = List.filled(key_count, 0),
}

fn Trial.set(edit self, key: Int, weight: Amount?) {
  growth = Growth {
    weight: (weight else 0) - weight_of(@map.get(key)),
    size: (if weight is none { 0 } else { 1 }) - (if @map.has(key) { 1 } else { 0 }),
  }

  spec earlier = @map
  _ = if weight is some(it) {
    @map.put(key, Stored { value: (), weight: it })
  } else {
    @map.remove(key)
  }

  @root.update(key, growth, @map, proof_only(earlier))
  @weights[key] = weight else 0
}

fn Trial.check(self, edit rng: random.Rng) {
  first = rng.below(key_count)
  limit = first + rng.below(key_count - first + 1)
  expect @root.weigh(KeyRange.half_open(first, limit), @map) == @weights[first..limit].sum()
  expect @root.weight == @weights.sum() and @root.size == @map.size and @root.is_narrow()
  if @root.weight > 0 {
    mark = rng.below(@root.weight)
    key = @root.key_past(mark, @map)
    expect @weights[..key].sum() <= mark < @weights[..key + 1].sum()
  }
}

fn Section.is_narrow(self) -> Bool { not @is_too_wide() and @parts.all(part => part.is_narrow()) }

fn Section.count(self) -> Int { 1 + @parts.sum(part => part.count()) }

test "the totals stay right as a map fills and empties, in any order" {
  var rng = random.new(1), trial = Trial {}, keys = List.filled_by(key_count, key => key)
  for is_filling in [true, false] {
    match each(0..3) {
      0 => keys.sort()
      1 => keys.sort_by(key => -key)
      else => rng.shuffle(edit keys)
    }

    for turn, key in keys {
      trial.set(key, [0, 0, 1, 1000][rng.below(4)])
      if not is_filling { trial.set(key, none) }
      if turn % 250 == 0 { trial.check(edit rng) }
    }

    expect trial.root.height == if is_filling { 2 } else { 0 }
  }
}

test "a queue leaves no sections behind it" {
  var trial = Trial {}
  for key in 0..key_count {
    trial.set(key, 1)
    if key >= max_entries { trial.set(key - max_entries, none) }
  }

  expect trial.root.count() <= 5
}
