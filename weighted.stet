// A sorted map that weighs any range of its entries in logarithmic time.

import sorted { SortedMap }
import ./entries { Stored, passes_at, totals_add_up, weight_in, weight_of }
import ./keyspace { KeyRange }
import ./limits { Amount }
import ./sections { Growth, Section }

pub type WeightedMap<K: Key + Ordered + Copy + Owned, V: Copy + Owned> {
  pub readonly items: SortedMap<K, Stored<V>>,
  totals: Section<K>,
}
  claim @items.is_valid()
  claim @totals.range == KeyRange.all() and @totals.sums_up(@items)

pub spec fn WeightedMap.weight_in(self, range: KeyRange<K>) -> Int {
  weight_in(@items.entries(), range)
}

pub fn WeightedMap.new() -> WeightedMap<K, V> {
  WeightedMap { items: SortedMap.new(), totals: Section.new() }
}

pub fn WeightedMap.weight(self) -> Amount {
  claim result == @weight_in(KeyRange.all())

  @totals.weight
}

// Whether its ranges weigh what the earlier map's did, but for this change at the key.
pub spec fn WeightedMap.has_gained(self, weight: Int, key: K, earlier: WeightedMap<K, V>) -> Bool {
  every range: KeyRange<K> {
    @weight_in(range) == earlier.weight_in(range) + (if range.has(key) { weight } else { 0 })
  }
}

// Returns what the key held before.
internal fn WeightedMap.put(edit self, key: K, take value: V, weight: Amount) -> Stored<V>? {
  proved require @weight_in(KeyRange.all()) - weight_of(@items.get(key)) + weight <= Int.max_value()
  claim @has_gained(weight - weight_of(result), key, old self)

  spec earlier = @items
  replaced = @items.put(key, Stored { value, weight })
  size = if replaced is none { 1 } else { 0 }
  @totals.update(
    key,
    Growth { weight: weight - weight_of(replaced), size },
    @items,
    proof_only(earlier),
  )
  replaced
}

// Adds 1 to the key's weight. If it has no entry, it gets this value.
internal fn WeightedMap.increment(edit self, key: K, take value: V) {
  proved require @weight_in(KeyRange.all()) < Int.max_value()
  claim @has_gained(1, key, old self)

  spec earlier = @items
  if edit @items.get(key) is some(stored) {
    stored.weight += 1
    @totals.update(key, Growth { weight: 1, size: 0 }, @items, proof_only(earlier))
  } else {
    _ = @put(key, value, 1)
  }
}

pub fn WeightedMap.remove(edit self, key: K) -> Stored<V>? {
  claim @has_gained(-weight_of(result), key, old self)
  claim identical(result, (old self).items.get(key)) and not @items.has(key)
  claim every other: K {
    other == key or identical(@items.get(other), (old self).items.get(other))
  }

  spec earlier = @items
  removed = @items.remove(key)
  size = if removed is none { 0 } else { -1 }
  @totals.update(key, Growth { weight: -weight_of(removed), size }, @items, proof_only(earlier))
  removed
}

pub fn WeightedMap.weigh(self, range: KeyRange<K>) -> Amount {
  claim result == @weight_in(range)

  @totals.weigh(range, @items)
}

// Returns the key at which the range's running total passes the mark.
internal fn WeightedMap.key_past(self, mark: Amount, range: KeyRange<K>) -> K {
  proved require mark < @weight_in(range)
  claim passes_at(result, mark, @items.entries(), range)

  proof totals_add_up(@items.entries(), :bottom, range.start, range.end)
  key = @totals.key_past(@weigh(KeyRange { start: :bottom, end: range.start }) + mark, @items)

  // The running total only grows, so it can't have passed that mark outside the range.
  prove range.has(key) by {
    if not range.start.is_below(key) {
      totals_add_up(@items.entries(), :bottom, :after(key), range.start)
    }

    if range.end.is_below(key) {
      totals_add_up(@items.entries(), :bottom, range.end, :before(key))
    }
  }

  proof totals_add_up(@items.entries(), :bottom, range.start, :before(key))
  proof totals_add_up(@items.entries(), :bottom, range.start, :after(key))
  key
}
