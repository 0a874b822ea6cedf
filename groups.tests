fn groups_of(spans: [(Int, Int)]) -> Groups<Int> {
  var groups = Groups<Int>.new()
  for (first, last) in spans { groups.add(first, last) }
  groups
}

test "a key is with its group, or else alone" {
  groups = groups_of([(3, 6)])
  expect groups.unit_around(each(3..=6)) == KeyRange.inclusive(3, 6)
  expect groups.unit_around(2) == KeyRange.inclusive(2, 2)
  expect groups.unit_around(7) == KeyRange.inclusive(7, 7)
}

test "groups that share a key are one unit, and groups that are only adjacent aren't" {
  groups = groups_of([(1, 3), (5, 7), (3, 5), (8, 9)])
  expect groups.unit_around(1) == KeyRange.inclusive(1, 7)
  expect groups.is_unit(KeyRange.inclusive(1, 7))
  expect not groups.is_unit(KeyRange.inclusive(1, 9))
}

test "removing a group frees only what it held together" {
  var groups = groups_of([(1, 3), (5, 7), (3, 5)])
  expect not groups.remove(1, 7)
  expect groups.remove(3, 5)
  expect groups.blocks.iter().map((first, last) => (first, last)) == [(1, 3), (5, 7)]
}

type SmallKey = Int where 0 <= it <= 9
type Step = add(SmallKey, SmallKey) | remove(SmallKey, SmallKey)

test "a unit reaches as far as a chain of groups does" (steps: List<Step>) {
  var groups = Groups<Int>.new(), model = Set<(Int, Int)>()
  for step in steps {
    match step {
      :add(a, b) => {
        groups.add(min(a, b), max(a, b))
        model.add((min(a, b), max(a, b)))
      }
      :remove(a, b) => {
        expect groups.remove(a, b) == model.has((a, b))
        model.retain(span => span != (a, b))
      }
    }

    for key in 0..=9 {
      var low = key, high = key
      while model.any(((first, last)) => first < low <= last) { low -= 1 }
      while model.any(((first, last)) => first <= high < last) { high += 1 }
      expect groups.unit_around(key) == KeyRange.inclusive(low, high)
    }
  }
}

// The test above seldom removes a group that's there. This one removes them all.
test "a removed group leaves no trace" (spans: List<(SmallKey, SmallKey)>, picks: [u8; 8]) {
  var left = Set.of(spans.map(((a, b)) => (Int(min(a, b)), Int(max(a, b))))).keys()
  var groups = groups_of(left)
  while not left.is_empty() {
    (first, last) = left.remove(Int(picks[left.size % 8]) % left.size)
    expect groups.remove(first, last)
    expect groups.blocks == groups_of(left).blocks and groups.ranges() == groups_of(left).ranges()
  }
}
