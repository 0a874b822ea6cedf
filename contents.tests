import ./keyspace { Edge }

type SmallKey = Int where 0 <= it <= 9

// Adds up a range's load the slow way.
fn Contents.load_in(self, range: KeyRange<K>) -> Load {
  Load {
    weight: sum_in(@stored, range),
    traffic: sum_in(@traffic, range),
    last_traffic: sum_in(@last_traffic, range),
  }
}

fn sum_in<K: Key + Ordered + Copy + Owned, V: Copy + Owned>(
  map: WeightedMap<K, V>,
  range: KeyRange<K>,
) -> Int {
  map.items.iter().map((key, stored) => if range.has(key) { stored.weight } else { 0 }).sum()
}

test "the total weight follows puts and removals" {
  var contents = Contents<Text, Int>.new()
  expect contents.put("a", 1, 10) is none and contents.put("b", 2, 5) is none
  expect contents.put("a", 3, 7) == Stored { value: 1, weight: 10 }
  expect contents.stored.weight() == 12
  expect contents.remove("b") == Stored { value: 2, weight: 5 } and contents.remove("b") is none
  expect contents.stored.weight() == 7
}

test "a put that would overflow the total is refused, and one that just fits isn't" {
  var contents = Contents<Int, Int>.new()
  _ = contents.put(1, 0, Int.max_value() - 1)
  expect contents.put(2, 0, 2) fails TooHeavy {}
  expect not contents.stored.items.has(2)

  _ = contents.put(1, 0, Int.max_value())
  expect contents.stored.weight() == Int.max_value()
}

test "requests are remembered for one more period" {
  var contents = Contents<Int, Int>.new()
  for key in [1, 1, 2] { contents.count_request(key) }
  contents.end_period()
  contents.count_request(1)
  expect contents.load_in(KeyRange.inclusive(1, 1)) == Load { traffic: 1, last_traffic: 2 }

  contents.end_period()
  contents.end_period()
  expect contents.load_in(KeyRange.all()) == Load {}
}

test "every kind of range finds just its own keys" {
  var contents = Contents<Int, Int>.new()
  for key in 0..4 { _ = contents.put(key, 0, 1) }
  edges: List<Edge<Int>> = [:bottom, :before(1), :after(1), :before(2), :after(2), :top]
  for start in edges {
    for end in edges {
      range = KeyRange { start, end }
      expected = [0, 1, 2, 3].filter(key => range.has(key))
      expect contents.stored_in(range).map((key, _) => key) == expected
    }
  }
}

test "the midpoint has at most half of the load on each side" (puts: List<(SmallKey, u8)>) {
  var contents = Contents<Int, Int>.new()
  _ = contents.put(10, 0, 1)
  contents.count_request(10)
  for (key, weight) in puts {
    _ = contents.put(key, 0, weight)
    contents.count_request(key)
  }

  load = contents.load_in(KeyRange.all())
  for measure in Measure.all {
    key = contents.key_past(load.amount(measure) / 2, KeyRange.all(), measure)
    for side in [KeyRange.half_open(0, key), KeyRange.inclusive(key + 1, 10)] {
      match measure {
        :weight => expect 2 * contents.load_in(side).weight <= load.weight
        :traffic => expect 2 * contents.load_in(side).traffic <= load.traffic
      }
    }
  }
}
