// The entries, and the requests that each key has had.
//
// These are kept in key order for the whole map, and a shard owns a range of them. So a split or a
// merge moves nothing, and can't lose anything.

import sorted { Iter, is_ascending }
import ./entries { Stored, inside, weight_of }
import ./keyspace { Edge, KeyRange }
import ./limits { Amount, Load, Measure }
import ./weighted { WeightedMap }

pub type Contents<K: Key + Ordered + Copy + Owned, V: Copy + Owned> {
  internal readonly stored: WeightedMap<K, V>,

  // In these, a key's weight is its number of requests. A request is work for its shard even if it
  // finds nothing, so they have keys with no entry too.
  traffic: WeightedMap<K, ()>,
  last_traffic: WeightedMap<K, ()>,

  // This period's requests in all. Since this fits in an Int, so does any part of it.
  request_count: Int,
}
  claim @request_count == @traffic_in(KeyRange.all())

// The value and the weight that a key has, if any.
pub spec fn Contents.at(self, key: K) -> (V, Int)? {
  if @stored.items.get(key) is some(stored) { (stored.value, stored.weight) } else { none }
}

// Whether this is really the load on the range.
pub spec fn Contents.has_load(self, range: KeyRange<K>, load: Load) -> Bool {
  load.weight == @weight_in(range)
    and load.traffic == @traffic_in(range)
    and load.last_traffic == @last_traffic_in(range)
}

pub spec fn Contents.total_weight(self) -> Int {
  @stored.items.entries().sum(entry => entry.value.weight)
}

pub spec fn Contents.weight_in(self, range: KeyRange<K>) -> Int { @stored.weight_in(range) }

pub spec fn Contents.traffic_in(self, range: KeyRange<K>) -> Int { @traffic.weight_in(range) }

pub spec fn Contents.last_traffic_in(self, range: KeyRange<K>) -> Int {
  @last_traffic.weight_in(range)
}

internal spec fn Contents.amount_in(self, range: KeyRange<K>, measure: Measure) -> Int {
  match measure {
    :weight => @weight_in(range)
    :traffic => @traffic_in(range)
  }
}

// The load on whichever side of a cut has more.
internal spec fn Contents.fuller_side(
  self,
  range: KeyRange<K>,
  cut: Edge<K>,
  measure: Measure,
) -> Int {
  max(
    @amount_in(KeyRange { start: range.start, end: cut }, measure),
    @amount_in(KeyRange { start: cut, end: range.end }, measure),
  )
}

// Whether the range's running total passes half of its load within this part of it.
internal spec fn Contents.has_midpoint_in(
  self,
  part: KeyRange<K>,
  range: KeyRange<K>,
  measure: Measure,
) -> Bool {
  @amount_in(KeyRange { start: range.start, end: part.start }, measure)
    <= @amount_in(range, measure) / 2
    < @amount_in(KeyRange { start: range.start, end: part.end }, measure)
}

// The keys that have an entry, and then those that have had a request in this period.
pub spec fn Contents.keys(self) -> [K] {
  @stored.items.entries().map(entry => entry.key) + @traffic.items.entries().map(entry => entry.key)
}

// The loads of two neighbors add up to the load on both.
pub proof fn Contents.loads_add_up(self, lower: KeyRange<K>, upper: KeyRange<K>) {
  require lower.start.precedes(lower.end), lower.end == upper.start, upper.start.precedes(upper.end)

  spec both = KeyRange { start: lower.start, end: upper.end }
  claim @weight_in(both) == @weight_in(lower) + @weight_in(upper)
  claim @traffic_in(both) == @traffic_in(lower) + @traffic_in(upper)
  claim @last_traffic_in(both) == @last_traffic_in(lower) + @last_traffic_in(upper)
}

// A cut shares out a range's load, even if it's at one end.
internal proof fn Contents.cut_shares_out(
  self,
  range: KeyRange<K>,
  cut: Edge<K>,
  measure: Measure,
) {
  require not cut.precedes(range.start), not range.end.precedes(cut)

  spec below = @amount_in(KeyRange { start: range.start, end: cut }, measure)
  spec above = @amount_in(KeyRange { start: cut, end: range.end }, measure)
  claim below >= 0 and above >= 0 and below + above == @amount_in(range, measure)
}

// A range has at least the load of any range inside it.
internal proof fn Contents.part_has_less(
  self,
  part: KeyRange<K>,
  whole: KeyRange<K>,
  measure: Measure,
) {
  require not part.start.precedes(whole.start), not whole.end.precedes(part.end)
  claim 0 <= @amount_in(part, measure) <= @amount_in(whole, measure)
}

// Of the cuts on one side of the keys around the midpoint, the nearest is the most even.
internal proof fn Contents.cuts_worsen_outward(
  self,
  range: KeyRange<K>,
  middle: KeyRange<K>,
  measure: Measure,
) {
  spec whole = @amount_in(range, measure)
  spec below = @amount_in(KeyRange { start: range.start, end: middle.start }, measure)
  spec above = @amount_in(KeyRange { start: middle.end, end: range.end }, measure)

  require middle.start.precedes(middle.end),
    not middle.start.precedes(range.start),
    not range.end.precedes(middle.end)
  require @has_midpoint_in(middle, range, measure)

  claim @fuller_side(range, middle.start, measure) == whole - below
  claim @fuller_side(range, middle.end, measure) == whole - above
  claim every cut: Edge<K> {
    if not middle.start.precedes(cut) { @fuller_side(range, cut, measure) >= whole - below }
  } by {
    @part_has_less(
      KeyRange { start: middle.start, end: range.end },
      KeyRange { start: cut, end: range.end },
      measure,
    )
  }

  claim every cut: Edge<K> {
    if not cut.precedes(middle.end) { @fuller_side(range, cut, measure) >= whole - above }
  } by {
    @part_has_less(
      KeyRange { start: range.start, end: middle.end },
      KeyRange { start: range.start, end: cut },
      measure,
    )
  }

  @cut_shares_out(range, middle.start, measure)
  @cut_shares_out(range, middle.end, measure)
}

// Each part of the load on any range fits in an Int.
pub proof fn Contents.load_fits(self, range: KeyRange<K>) {
  claim @weight_in(range) <= Int.max_value()
  claim @traffic_in(range) <= Int.max_value()
  claim @last_traffic_in(range) <= Int.max_value()
}

pub fn Contents.new() -> Contents<K, V> {
  claim result.has_load(KeyRange.all(), Load {})

  Contents {
    stored: WeightedMap.new(),
    traffic: WeightedMap.new(),
    last_traffic: WeightedMap.new(),
    request_count: 0,
  }
}

pub data TooHeavy {}

pub TooHeavy is Shown {
  fn text(self) -> Text { "the map's total weight wouldn't fit in an Int" }
}

// Returns what the key held before.
pub fn Contents.put(edit self, key: K, take value: V, weight: Amount) -> Stored<V>? fails TooHeavy {
  claim if succeeds {
    every range: KeyRange<K> {
      @weight_in(range)
        == (old self).weight_in(range)
          + (if range.has(key) { weight - weight_of(result) } else { 0 })
    }
  }

  claim if succeeds {
    @total_weight() == (old self).total_weight() - weight_of(result) + weight
  }

  room = Int.max_value() - @stored.weight()
  if weight > room and weight - weight_of(@stored.items.get(key)) > room { fail TooHeavy {} }

  @stored.put(key, value, weight)
}

pub fn Contents.remove(edit self, key: K) -> Stored<V>? {
  claim every range: KeyRange<K> {
    @weight_in(range)
      == (old self).weight_in(range) - (if range.has(key) { weight_of(result) } else { 0 })
  }

  @stored.remove(key)
}

pub fn Contents.count_request(edit self, key: K) {
  claim every range: KeyRange<K> {
    @traffic_in(range) == (old self).traffic_in(range) + (if range.has(key) { 1 } else { 0 })
  }

  @request_count += 1
  @traffic.increment(key, ())
}

pub fn Contents.end_period(edit self) {
  @last_traffic = replace(edit @traffic, WeightedMap.new())
  @request_count = 0
}

pub fn Contents.stored_in(self, range: KeyRange<K>) -> Iter<K, Stored<V>> {
  claim result.is_valid() and not result.is_reversed()
  claim is_ascending(result.entries())
  claim every entry in result.entries() {
    range.has(entry.key)
      and identical(@at(entry.key), some((entry.value.value, entry.value.weight)))
  }

  claim every key: K {
    if range.has(key) and @at(key) is not none {
      any entry in result.entries() { entry.key == key }
    }
  }

  found = inside(@stored.items, range)
  proof found.is_ascending_when_valid()
  found
}

internal fn Contents.amount_of(self, range: KeyRange<K>, measure: Measure) -> Amount {
  claim result == @amount_in(range, measure)

  match measure {
    :weight => @stored.weigh(range)
    :traffic => @traffic.weigh(range)
  }
}

// Returns the loads below and above a cut.
internal fn Contents.loads_beside(
  self,
  cut: Edge<K>,
  range: KeyRange<K>,
  load: Load,
) -> (Load, Load) {
  proved require @has_load(range, load) and range.is_cut_by(cut)
  claim @has_load(KeyRange { start: range.start, end: cut }, result.0)
  claim @has_load(KeyRange { start: cut, end: range.end }, result.1)

  lower = KeyRange { start: range.start, end: cut }
  below = Load {
    weight: @stored.weigh(lower),
    traffic: @traffic.weigh(lower),
    last_traffic: @last_traffic.weigh(lower),
  }

  (below, load.minus(below))
}

// Returns the key at which the range's running total passes the mark.
internal fn Contents.key_past(self, mark: Amount, range: KeyRange<K>, measure: Measure) -> K {
  proved require mark < @amount_in(range, measure)
  claim range.has(result) and @keys().has(result)
  claim @amount_in(KeyRange { start: range.start, end: :before(result) }, measure) <= mark
  claim @amount_in(KeyRange { start: range.start, end: :after(result) }, measure) > mark

  match measure {
    :weight => @stored.key_past(mark, range)
    :traffic => @traffic.key_past(mark, range)
  }
}
