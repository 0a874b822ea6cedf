// Reads a range of a sorted map's weighted entries, one by one.

import sorted { Entry, Iter, SortedMap, has_entry, is_ascending }
import ./keyspace { Edge, KeyRange }
import ./limits { Amount }

pub data Stored<V: Copy + Owned> { value: V, weight: Amount }

pub fn weight_of<V: Copy + Owned>(stored: Stored<V>?) -> Amount { stored?.weight else 0 }

pub spec fn weight_in<K: Key + Ordered + Copy + Owned, V: Copy + Owned>(
  all: [Entry<K, Stored<V>>],
  range: KeyRange<K>,
) -> Int {
  all.sum(item => if range.has(item.key) { item.value.weight } else { 0 })
}

pub spec fn size_in<K: Key + Ordered + Copy + Owned, V: Copy + Owned>(
  all: [Entry<K, Stored<V>>],
  range: KeyRange<K>,
) -> Int {
  all.count(item => range.has(item.key))
}

// Whether the range's running total passes the mark at this key's entry.
pub spec fn passes_at<K: Key + Ordered + Copy + Owned, V: Copy + Owned>(
  key: K,
  mark: Int,
  all: [Entry<K, Stored<V>>],
  range: KeyRange<K>,
) -> Bool {
  range.has(key)
    and (any item in all { item.key == key })
    and weight_in(all, KeyRange { start: range.start, end: :before(key) }) <= mark
    and weight_in(all, KeyRange { start: range.start, end: :after(key) }) > mark
}

// The totals on the two sides of a cut add up to those of the whole.
internal proof fn totals_add_up<K: Key + Ordered + Copy + Owned, V: Copy + Owned>(
  all: [Entry<K, Stored<V>>],
  start: Edge<K>,
  cut: Edge<K>,
  end: Edge<K>,
) {
  require not cut.precedes(start), not end.precedes(cut)

  spec lower = KeyRange { start, end: cut }
  spec upper = KeyRange { start: cut, end }
  claim weight_in(all, KeyRange { start, end }) == weight_in(all, lower) + weight_in(all, upper)
  claim size_in(all, KeyRange { start, end }) == size_in(all, lower) + size_in(all, upper)
}

// So do the weights that two neighbors have in another range.
internal proof fn overlaps_add_up<K: Key + Ordered + Copy + Owned, V: Copy + Owned>(
  all: [Entry<K, Stored<V>>],
  lower: KeyRange<K>,
  upper: KeyRange<K>,
  whole: KeyRange<K>,
  other: KeyRange<K>,
) {
  spec both = KeyRange { start: lower.start, end: upper.end }

  require lower.end == upper.start, both.covers(lower), both.covers(upper), whole.covers(both)

  claim weight_in(all, both.overlap(other))
    == weight_in(all, lower.overlap(other)) + weight_in(all, upper.overlap(other))
  claim weight_in(all, both.overlap(other)) <= weight_in(all, whole)
  claim upper.meets(other) or weight_in(all, upper.overlap(other)) == 0
}

// Returns the key of the entry that has this position in the range.
internal fn key_at<K: Key + Ordered + Copy + Owned, V: Copy + Owned>(
  position: Amount,
  map: SortedMap<K, Stored<V>>,
  range: KeyRange<K>,
) -> K {
  proved require map.is_valid() and position < size_in(map.entries(), range)
  claim range.has(result)

  items = inside(map, range)
  spec all = items.entries()
  for at, item in copy items {
    invariant _rest.is_valid() and not _rest.is_reversed()
    invariant 0 <= at <= position and identical(_rest.entries(), all[at..])

    prove at < all.size and identical(item, all[at])
    if at == position { return item.key }
  }

  never
}

internal fn total<K: Key + Ordered + Copy + Owned, V: Copy + Owned>(
  map: SortedMap<K, Stored<V>>,
  range: KeyRange<K>,
) -> Amount {
  proved require map.is_valid() and weight_in(map.entries(), range) <= Int.max_value()
  claim result == weight_in(map.entries(), range)

  var sum = 0
  for item in inside(map, range) {
    invariant sum + _rest.entries().sum(unread => unread.value.weight)
      == weight_in(map.entries(), range)

    sum += item.value.weight
  }

  sum
}

// Returns the key at which the range's running total passes the mark.
internal fn key_past<K: Key + Ordered + Copy + Owned, V: Copy + Owned>(
  mark: Amount,
  map: SortedMap<K, Stored<V>>,
  range: KeyRange<K>,
) -> K {
  proved require map.is_valid() and mark < weight_in(map.entries(), range)
  claim passes_at(result, mark, map.entries(), range)

  items = inside(map, range)
  spec all = items.entries()
  proof items.is_ascending_when_valid()
  var left = mark
  for at, item in copy items {
    invariant _rest.is_valid() and not _rest.is_reversed()
    invariant 0 <= at <= all.size and identical(_rest.entries(), all[at..])
    invariant 0 <= left and left == mark - all[..at].sum(passed => passed.value.weight)

    left -= item.value.weight
    if left < 0 {
      proof sum_up_to(all, at)
      proof sum_of_first_part(map.entries(), range, item.key)
      return item.key
    }
  }

  never
}

// In key order, the entries with smaller keys than one are those that come before it.
proof fn sum_up_to<K: Key + Ordered, V: Copy + Owned>(all: [Entry<K, Stored<V>>], at: Int) {
  require is_ascending(all), 0 <= at < all.size

  spec key = all[at].key
  spec before = all[..at].sum(item => item.value.weight)
  claim all.sum(item => if item.key < key { item.value.weight } else { 0 }) == before
  claim all.sum(item => if item.key <= key { item.value.weight } else { 0 })
    == before + all[at].value.weight

  prove every i, item in all {
    (item.key < key) == (i < at) and (item.key <= key) == (i <= at)
  }
}

// A range's load up to one of its keys can be added up from the range's own entries.
proof fn sum_of_first_part<K: Key + Ordered + Copy + Owned, V: Copy + Owned>(
  all: [Entry<K, Stored<V>>],
  range: KeyRange<K>,
  key: K,
) {
  require range.has(key)

  spec own = all.filter(item => range.has(item.key))
  claim weight_in(all, KeyRange { start: range.start, end: :before(key) })
    == own.sum(item => if item.key < key { item.value.weight } else { 0 })
  claim weight_in(all, KeyRange { start: range.start, end: :after(key) })
    == own.sum(item => if item.key <= key { item.value.weight } else { 0 })
}

internal fn inside<K: Key + Ordered + Copy + Owned, T>(
  map: SortedMap<K, T>,
  range: KeyRange<K>,
) -> Iter<K, T> {
  proved require map.is_valid()
  claim result.is_valid() and not result.is_reversed()
  claim every entry in result.entries() { has_entry(map.entries(), entry) and range.has(entry.key) }
  claim identical(result.entries(), map.entries().filter(entry => range.has(entry.key)))

  from_start = match range.start {
    :bottom => map.iter()
    :before(key) => map.iter().at_least(key)
    :after(key) => map.iter().greater_than(key)
    :top => nothing_of(map)
  }

  found = match range.end {
    :bottom => nothing_of(map)
    :before(key) => from_start.less_than(key)
    :after(key) => from_start.at_most(key)
    :top => from_start
  }

  spec wanted = map.entries().filter(entry => range.has(entry.key))
  proof map.is_ascending_when_valid()
  proof found.is_ascending_when_valid()
  prove every entry in wanted { has_entry(found.entries(), entry) }
  prove every entry in found.entries() { has_entry(map.entries(), entry) and range.has(entry.key) }
  prove every entry in found.entries() { has_entry(wanted, entry) }
  proof same_members_sorted(found.entries(), wanted, (a, b) => a.key < b.key)
  found
}

fn nothing_of<K: Key + Ordered, T>(map: SortedMap<K, T>) -> Iter<K, T> {
  proved require map.is_valid()
  claim result.is_valid() and not result.is_reversed() and result.entries().size == 0

  if map.first() is some(first) { map.iter().less_than(first.key) } else { map.iter() }
}
