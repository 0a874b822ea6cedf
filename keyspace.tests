const edges_in_order: List<Edge<Int>> = [
  :bottom,
  :before(1),
  :after(1),
  :before(2),
  :after(2),
  :top,
]

test "edges are ordered along the key space" {
  for i, one in edges_in_order {
    for j, other in edges_in_order { expect one.precedes(other) == (i < j) }
  }
}

test "a key lies between its own two edges" {
  expect edges_in_order.map(edge => edge.is_below(1)) == [true, true, false, false, false, false]
  expect edges_in_order.map(edge => edge.is_below(2)) == [true, true, true, true, false, false]
}

test "a range has the keys that its maker names" (first: Int, last: Int, key: Int) {
  expect KeyRange<Int>.inclusive(first, last).has(key) == (first <= key <= last)
  expect KeyRange<Int>.half_open(first, last).has(key) == (first <= key < last)
  expect KeyRange<Int>.all().has(key)
}

test "a range isn't cut by its own edges" {
  range = KeyRange<Int>.inclusive(1, 2)
  expect edges_in_order.filter(edge => range.is_cut_by(edge)) == [:after(1), :before(2)]
}

test "a range prints as an interval" {
  expect "{KeyRange<Int>.all()}" == "(.., ..)"
  expect "{KeyRange<Text>.inclusive("a", "c")}" == "[a, c]"
  expect "{KeyRange<Int> { start: :after(3), end: :before(8) }}" == "(3, 8)"
}
