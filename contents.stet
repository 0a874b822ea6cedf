// The entries, and the requests that each key has had.
//
// These are kept in key order for the whole map, and a shard owns a range of them. So a split or a
// merge moves nothing, and can't lose anything.

import sorted { Iter, SortedMap, has_entry, is_ascending }
import ./keyspace { KeyRange }
import ./limits { Amount, Load, Measure }

pub data Stored<V: Copy + Owned> { value: V, weight: Amount }

pub type Contents<K: Key + Ordered + Copy + Owned, V: Copy + Owned> {
  pub readonly stored: SortedMap<K, Stored<V>>,
  pub readonly weight: Amount,

  // A request is work for its shard even if it finds nothing, so these have keys with no entry too.
  traffic: SortedMap<K, Amount>,
  last_traffic: SortedMap<K, Amount>,
}
  claim @stored.is_valid() and @traffic.is_valid() and @last_traffic.is_valid()
  claim @weight == @total_weight()

// The value and the weight that a key has, if any.
pub spec fn Contents.at(self, key: K) -> (V, Int)? {
  if @stored.get(key) is some(stored) { (stored.value, stored.weight) } else { none }
}

// Whether this is really the load on the range.
pub spec fn Contents.has_load(self, range: KeyRange<K>, load: Load) -> Bool {
  load.weight == @weight_in(range)
    and load.traffic == @traffic_in(range)
    and load.last_traffic == @last_traffic_in(range)
}

pub spec fn Contents.total_weight(self) -> Int {
  @stored.entries().sum(entry => entry.value.weight)
}

pub spec fn Contents.weight_in(self, range: KeyRange<K>) -> Int {
  @stored.entries().sum(entry => if range.has(entry.key) { entry.value.weight } else { 0 })
}

pub spec fn Contents.traffic_in(self, range: KeyRange<K>) -> Int { requests_in(@traffic, range) }

pub spec fn Contents.last_traffic_in(self, range: KeyRange<K>) -> Int {
  requests_in(@last_traffic, range)
}

spec fn requests_in<K: Key + Ordered + Copy + Owned>(
  counts: SortedMap<K, Amount>,
  range: KeyRange<K>,
) -> Int {
  counts.entries().sum(entry => if range.has(entry.key) { entry.value } else { 0 })
}

// The loads of two neighbors add up to the load on both.
pub proof fn Contents.loads_add_up(self, lower: KeyRange<K>, upper: KeyRange<K>) {
  require lower.start.precedes(lower.end), lower.end == upper.start, upper.start.precedes(upper.end)

  spec both = KeyRange { start: lower.start, end: upper.end }
  claim @weight_in(both) == @weight_in(lower) + @weight_in(upper)
  claim @traffic_in(both) == @traffic_in(lower) + @traffic_in(upper)
  claim @last_traffic_in(both) == @last_traffic_in(lower) + @last_traffic_in(upper)
}

pub fn Contents.new() -> Contents<K, V> {
  claim result.has_load(KeyRange.all(), Load {})

  Contents {
    stored: SortedMap.new(),
    weight: 0,
    traffic: SortedMap.new(),
    last_traffic: SortedMap.new(),
  }
}

pub data TooHeavy {}

pub TooHeavy is Shown {
  fn text(self) -> Text { "the map's total weight wouldn't fit in an Int" }
}

// Returns what the key held before.
pub fn Contents.put(edit self, key: K, take value: V, weight: Amount) -> Stored<V>? fails TooHeavy {
  claim if succeeds {
    every range: KeyRange<K> {
      @weight_in(range)
        == (old self).weight_in(range)
          + (if range.has(key) { weight - weight_of(result) } else { 0 })
    }
  }

  room = Int.max_value() - @weight
  if weight > room and weight - weight_of(@stored.get(key)) > room { fail TooHeavy {} }

  replaced = @stored.put(key, Stored { value, weight })
  @weight = @weight - weight_of(replaced) + weight
  replaced
}

pub fn Contents.remove(edit self, key: K) -> Stored<V>? {
  claim every range: KeyRange<K> {
    @weight_in(range)
      == (old self).weight_in(range) - (if range.has(key) { weight_of(result) } else { 0 })
  }

  removed = @stored.remove(key)
  @weight -= weight_of(removed)
  removed
}

pub fn weight_of<V: Copy + Owned>(stored: Stored<V>?) -> Amount { stored?.weight else 0 }

pub fn Contents.count_request(edit self, key: K) {
  claim every range: KeyRange<K> {
    @traffic_in(range) == (old self).traffic_in(range) + (if range.has(key) { 1 } else { 0 })
  }

  @traffic.get_or_insert(key, 0) += 1
}

pub fn Contents.end_period(edit self) { @last_traffic = replace(edit @traffic, SortedMap.new()) }

pub fn Contents.stored_in(self, range: KeyRange<K>) -> Iter<K, Stored<V>> {
  claim result.is_valid() and not result.is_reversed()
  claim is_ascending(result.entries())
  claim every entry in result.entries() {
    range.has(entry.key)
      and identical(@at(entry.key), some((entry.value.value, entry.value.weight)))
  }

  claim every key: K {
    if range.has(key) and @at(key) is not none {
      any entry in result.entries() { entry.key == key }
    }
  }

  found = inside(@stored, range)
  proof found.is_ascending_when_valid()
  proof @stored.is_ascending_when_valid()
  prove every entry in found.entries() { has_entry(@stored.entries(), entry) }
  prove every entry in found.entries() { identical(@stored.get(entry.key), some(entry.value)) }
  found
}

pub fn Contents.load_in(self, range: KeyRange<K>) -> Load {
  claim @has_load(range, result)

  Load {
    weight: total(inside(@stored, range), stored => stored.weight),
    traffic: total(inside(@traffic, range), count => count),
    last_traffic: total(inside(@last_traffic, range), count => count),
  }
}

// Returns a key in the range that has at most half of its load on each side. `load` is the range's
// own, and this measure of it mustn't be 0.
internal fn Contents.midpoint(self, range: KeyRange<K>, load: Load, measure: Measure) -> K {
  claim range.has(result)

  match measure {
    :weight => key_past(load.weight / 2, inside(@stored, range), stored => stored.weight)
    :traffic => key_past(load.traffic / 2, inside(@traffic, range), count => count)
  }
}

fn total<K: Key + Ordered, T>(items: Iter<K, T>, amount_of: fn(T) -> Amount) -> Amount {
  proved require items.is_valid() and not items.is_reversed()
  claim result == items.entries().sum(item => amount_of(item.value))

  var sum = 0
  for item in copy items { sum += amount_of(item.value) }
  sum
}

// Returns the key at which the running total passes the mark.
fn key_past<K: Key + Ordered + Copy + Owned, T>(
  mark: Amount,
  items: Iter<K, T>,
  amount_of: fn(T) -> Amount,
) -> K {
  proved require items.is_valid()
  claim any item in items.entries() { item.key == result }

  var left = mark
  for item in copy items {
    left -= amount_of(item.value)
    if left < 0 { return item.key }
  }

  panic("a shard's load is more than its contents")
}

fn inside<K: Key + Ordered + Copy + Owned, T>(
  map: SortedMap<K, T>,
  range: KeyRange<K>,
) -> Iter<K, T> {
  proved require map.is_valid()
  claim result.is_valid() and not result.is_reversed()
  claim every entry in result.entries() { has_entry(map.entries(), entry) and range.has(entry.key) }
  claim identical(result.entries(), map.entries().filter(entry => range.has(entry.key)))

  from_start = match range.start {
    :bottom => map.iter()
    :before(key) => map.iter().at_least(key)
    :after(key) => map.iter().greater_than(key)
    :top => nothing_of(map)
  }

  found = match range.end {
    :bottom => nothing_of(map)
    :before(key) => from_start.less_than(key)
    :after(key) => from_start.at_most(key)
    :top => from_start
  }

  spec wanted = map.entries().filter(entry => range.has(entry.key))
  proof map.is_ascending_when_valid()
  proof found.is_ascending_when_valid()
  prove every entry in wanted { has_entry(found.entries(), entry) }
  prove every entry in found.entries() { has_entry(map.entries(), entry) and range.has(entry.key) }
  prove every entry in found.entries() { has_entry(wanted, entry) }
  proof same_members_sorted(found.entries(), wanted, (a, b) => a.key < b.key)
  found
}

fn nothing_of<K: Key + Ordered, T>(map: SortedMap<K, T>) -> Iter<K, T> {
  proved require map.is_valid()
  claim result.is_valid() and not result.is_reversed() and result.entries().size == 0

  if map.first() is some(first) { map.iter().less_than(first.key) } else { map.iter() }
}
