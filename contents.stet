// The entries, and the requests that each key has had.
//
// These are kept in key order for the whole map, and a shard owns a range of them. So a split or a
// merge moves nothing, and can't lose anything.

import sorted { Entry, Iter, SortedMap, has_entry, is_ascending }
import ./keyspace { Edge, KeyRange }
import ./limits { Amount, Load, Measure }

pub data Stored<V: Copy + Owned> { value: V, weight: Amount }

pub type Contents<K: Key + Ordered + Copy + Owned, V: Copy + Owned> {
  pub readonly stored: SortedMap<K, Stored<V>>,
  pub readonly weight: Amount,

  // A request is work for its shard even if it finds nothing, so these have keys with no entry too.
  traffic: SortedMap<K, Amount>,
  last_traffic: SortedMap<K, Amount>,

  // This period's requests in all. Since this fits in an Int, so does any part of it.
  request_count: Int,
}
  claim @stored.is_valid() and @traffic.is_valid() and @last_traffic.is_valid()
  claim @weight == @total_weight()
  claim @request_count == @traffic_in(KeyRange.all())
  claim @last_traffic_in(KeyRange.all()) <= Int.max_value()

// The value and the weight that a key has, if any.
pub spec fn Contents.at(self, key: K) -> (V, Int)? {
  if @stored.get(key) is some(stored) { (stored.value, stored.weight) } else { none }
}

// Whether this is really the load on the range.
pub spec fn Contents.has_load(self, range: KeyRange<K>, load: Load) -> Bool {
  load.weight == @weight_in(range)
    and load.traffic == @traffic_in(range)
    and load.last_traffic == @last_traffic_in(range)
}

pub spec fn Contents.total_weight(self) -> Int {
  @stored.entries().sum(entry => entry.value.weight)
}

pub spec fn Contents.weight_in(self, range: KeyRange<K>) -> Int {
  @stored.entries().sum(entry => if range.has(entry.key) { entry.value.weight } else { 0 })
}

pub spec fn Contents.traffic_in(self, range: KeyRange<K>) -> Int { requests_in(@traffic, range) }

pub spec fn Contents.last_traffic_in(self, range: KeyRange<K>) -> Int {
  requests_in(@last_traffic, range)
}

internal spec fn Contents.amount_in(self, range: KeyRange<K>, measure: Measure) -> Int {
  match measure {
    :weight => @weight_in(range)
    :traffic => @traffic_in(range)
  }
}

// The load on whichever side of a cut has more.
internal spec fn Contents.fuller_side(
  self,
  range: KeyRange<K>,
  cut: Edge<K>,
  measure: Measure,
) -> Int {
  max(
    @amount_in(KeyRange { start: range.start, end: cut }, measure),
    @amount_in(KeyRange { start: cut, end: range.end }, measure),
  )
}

// Whether the range's running total passes half of its load within this part of it.
internal spec fn Contents.has_midpoint_in(
  self,
  part: KeyRange<K>,
  range: KeyRange<K>,
  measure: Measure,
) -> Bool {
  @amount_in(KeyRange { start: range.start, end: part.start }, measure)
    <= @amount_in(range, measure) / 2
    < @amount_in(KeyRange { start: range.start, end: part.end }, measure)
}

// The keys that have an entry, and then those that have had a request in this period.
pub spec fn Contents.keys(self) -> [K] {
  @stored.entries().map(entry => entry.key) + @traffic.entries().map(entry => entry.key)
}

spec fn requests_in<K: Key + Ordered + Copy + Owned>(
  counts: SortedMap<K, Amount>,
  range: KeyRange<K>,
) -> Int {
  counts.entries().sum(entry => if range.has(entry.key) { entry.value } else { 0 })
}

// The loads of two neighbors add up to the load on both.
pub proof fn Contents.loads_add_up(self, lower: KeyRange<K>, upper: KeyRange<K>) {
  require lower.start.precedes(lower.end), lower.end == upper.start, upper.start.precedes(upper.end)

  spec both = KeyRange { start: lower.start, end: upper.end }
  claim @weight_in(both) == @weight_in(lower) + @weight_in(upper)
  claim @traffic_in(both) == @traffic_in(lower) + @traffic_in(upper)
  claim @last_traffic_in(both) == @last_traffic_in(lower) + @last_traffic_in(upper)
}

// A cut shares out a range's load, even if it's at one end.
internal proof fn Contents.cut_shares_out(
  self,
  range: KeyRange<K>,
  cut: Edge<K>,
  measure: Measure,
) {
  require not cut.precedes(range.start), not range.end.precedes(cut)

  spec below = @amount_in(KeyRange { start: range.start, end: cut }, measure)
  spec above = @amount_in(KeyRange { start: cut, end: range.end }, measure)
  claim below >= 0 and above >= 0 and below + above == @amount_in(range, measure)
}

// A range has at least the load of any range inside it.
internal proof fn Contents.part_has_less(
  self,
  part: KeyRange<K>,
  whole: KeyRange<K>,
  measure: Measure,
) {
  require not part.start.precedes(whole.start), not whole.end.precedes(part.end)
  claim 0 <= @amount_in(part, measure) <= @amount_in(whole, measure)
}

// Of the cuts on one side of the keys around the midpoint, the nearest is the most even.
internal proof fn Contents.cuts_worsen_outward(
  self,
  range: KeyRange<K>,
  middle: KeyRange<K>,
  measure: Measure,
) {
  spec whole = @amount_in(range, measure)
  spec below = @amount_in(KeyRange { start: range.start, end: middle.start }, measure)
  spec above = @amount_in(KeyRange { start: middle.end, end: range.end }, measure)

  require middle.start.precedes(middle.end),
    not middle.start.precedes(range.start),
    not range.end.precedes(middle.end)
  require @has_midpoint_in(middle, range, measure)

  claim @fuller_side(range, middle.start, measure) == whole - below
  claim @fuller_side(range, middle.end, measure) == whole - above
  claim every cut: Edge<K> {
    if not middle.start.precedes(cut) { @fuller_side(range, cut, measure) >= whole - below }
  } by {
    @part_has_less(
      KeyRange { start: middle.start, end: range.end },
      KeyRange { start: cut, end: range.end },
      measure,
    )
  }

  claim every cut: Edge<K> {
    if not cut.precedes(middle.end) { @fuller_side(range, cut, measure) >= whole - above }
  } by {
    @part_has_less(
      KeyRange { start: range.start, end: middle.end },
      KeyRange { start: range.start, end: cut },
      measure,
    )
  }

  @cut_shares_out(range, middle.start, measure)
  @cut_shares_out(range, middle.end, measure)
}

// Each part of the load on any range fits in an Int.
pub proof fn Contents.load_fits(self, range: KeyRange<K>) {
  claim @weight_in(range) <= Int.max_value()
  claim @traffic_in(range) <= Int.max_value()
  claim @last_traffic_in(range) <= Int.max_value()
}

pub fn Contents.new() -> Contents<K, V> {
  claim result.has_load(KeyRange.all(), Load {})

  Contents {
    stored: SortedMap.new(),
    weight: 0,
    traffic: SortedMap.new(),
    last_traffic: SortedMap.new(),
    request_count: 0,
  }
}

pub data TooHeavy {}

pub TooHeavy is Shown {
  fn text(self) -> Text { "the map's total weight wouldn't fit in an Int" }
}

// Returns what the key held before.
pub fn Contents.put(edit self, key: K, take value: V, weight: Amount) -> Stored<V>? fails TooHeavy {
  claim if succeeds {
    every range: KeyRange<K> {
      @weight_in(range)
        == (old self).weight_in(range)
          + (if range.has(key) { weight - weight_of(result) } else { 0 })
    }
  }

  room = Int.max_value() - @weight
  if weight > room and weight - weight_of(@stored.get(key)) > room { fail TooHeavy {} }

  replaced = @stored.put(key, Stored { value, weight })
  @weight = @weight - weight_of(replaced) + weight
  replaced
}

pub fn Contents.remove(edit self, key: K) -> Stored<V>? {
  claim every range: KeyRange<K> {
    @weight_in(range)
      == (old self).weight_in(range) - (if range.has(key) { weight_of(result) } else { 0 })
  }

  removed = @stored.remove(key)
  @weight -= weight_of(removed)
  removed
}

pub fn weight_of<V: Copy + Owned>(stored: Stored<V>?) -> Amount { stored?.weight else 0 }

pub fn Contents.count_request(edit self, key: K) {
  claim every range: KeyRange<K> {
    @traffic_in(range) == (old self).traffic_in(range) + (if range.has(key) { 1 } else { 0 })
  }

  @request_count += 1
  if edit @traffic.get(key) is some(count) { count += 1 } else { _ = @traffic.put(key, 1) }
}

pub fn Contents.end_period(edit self) {
  @last_traffic = replace(edit @traffic, SortedMap.new())
  @request_count = 0
}

pub fn Contents.stored_in(self, range: KeyRange<K>) -> Iter<K, Stored<V>> {
  claim result.is_valid() and not result.is_reversed()
  claim is_ascending(result.entries())
  claim every entry in result.entries() {
    range.has(entry.key)
      and identical(@at(entry.key), some((entry.value.value, entry.value.weight)))
  }

  claim every key: K {
    if range.has(key) and @at(key) is not none {
      any entry in result.entries() { entry.key == key }
    }
  }

  found = inside(@stored, range)
  proof found.is_ascending_when_valid()
  found
}

// Returns how much of a range's load is below a cut. It reads only as many keys as the shorter side
// has, so taking a little off a large shard is cheap.
internal fn Contents.amount_below(
  self,
  cut: Edge<K>,
  range: KeyRange<K>,
  load: Load,
  measure: Measure,
) -> Amount {
  proved require @has_load(range, load)
  proved require not cut.precedes(range.start) and not range.end.precedes(cut)
  claim result == @amount_in(KeyRange { start: range.start, end: cut }, measure)
  claim load.amount(measure) - result
    == @amount_in(KeyRange { start: cut, end: range.end }, measure)

  match measure {
    :weight => total_below(cut, @stored, range, load.weight, stored => stored.weight)
    :traffic => total_below(cut, @traffic, range, load.traffic, count => count)
  }
}

// Returns the loads below and above a cut.
internal fn Contents.loads_beside(
  self,
  cut: Edge<K>,
  range: KeyRange<K>,
  load: Load,
) -> (Load, Load) {
  proved require @has_load(range, load) and range.is_cut_by(cut)
  claim @has_load(KeyRange { start: range.start, end: cut }, result.0)
  claim @has_load(KeyRange { start: cut, end: range.end }, result.1)

  below = Load {
    weight: @amount_below(cut, range, load, :weight),
    traffic: @amount_below(cut, range, load, :traffic),
    last_traffic: total_below(cut, @last_traffic, range, load.last_traffic, count => count),
  }

  (below, load.minus(below))
}

// Returns the key at which the range's running total passes the mark.
internal fn Contents.key_past(self, mark: Amount, range: KeyRange<K>, measure: Measure) -> K {
  proved require mark < @amount_in(range, measure)
  claim range.has(result) and @keys().has(result)
  claim @amount_in(KeyRange { start: range.start, end: :before(result) }, measure) <= mark
  claim @amount_in(KeyRange { start: range.start, end: :after(result) }, measure) > mark

  match measure {
    :weight => key_past(mark, @stored, range, stored => stored.weight)
    :traffic => key_past(mark, @traffic, range, count => count)
  }
}

fn total_below<K: Key + Ordered + Copy + Owned, T>(
  cut: Edge<K>,
  map: SortedMap<K, T>,
  range: KeyRange<K>,
  whole: Amount,
  amount_of: fn(T) -> Amount,
) -> Amount {
  proved require map.is_valid() and whole == sum_in(map.entries(), range, amount_of)
  proved require not cut.precedes(range.start) and not range.end.precedes(cut)
  claim result <= whole
  claim result == sum_in(map.entries(), KeyRange { start: range.start, end: cut }, amount_of)
  claim whole - result == sum_in(map.entries(), KeyRange { start: cut, end: range.end }, amount_of)

  below = inside(map, KeyRange { start: range.start, end: cut })
  above = inside(map, KeyRange { start: cut, end: range.end })
  if is_no_longer(below, above) { total(below, amount_of) } else { whole - total(above, amount_of) }
}

// This stops at the end of the shorter one, which counting them wouldn't.
fn is_no_longer<K: Key + Ordered, T>(one: Iter<K, T>, other: Iter<K, T>) -> Bool {
  var rest = copy other
  for _ in copy one {
    if rest.next() is none { return false }
  }

  true
}

fn total<K: Key + Ordered, T>(items: Iter<K, T>, amount_of: fn(T) -> Amount) -> Amount {
  proved require items.is_valid() and not items.is_reversed()
  proved require items.entries().sum(item => amount_of(item.value)) <= Int.max_value()
  claim result == items.entries().sum(item => amount_of(item.value))

  var sum = 0
  for item in copy items { sum += amount_of(item.value) }
  sum
}

spec fn sum_in<K: Key + Ordered + Copy + Owned, T>(
  all: [Entry<K, T>],
  range: KeyRange<K>,
  amount_of: fn(T) -> Amount,
) -> Int {
  all.sum(item => if range.has(item.key) { amount_of(item.value) } else { 0 })
}

// Returns the key at which the range's running total passes the mark.
fn key_past<K: Key + Ordered + Copy + Owned, T>(
  mark: Amount,
  map: SortedMap<K, T>,
  range: KeyRange<K>,
  amount_of: fn(T) -> Amount,
) -> K {
  proved require map.is_valid() and mark < sum_in(map.entries(), range, amount_of)
  claim range.has(result) and any item in map.entries() { item.key == result }
  claim sum_in(map.entries(), KeyRange { start: range.start, end: :before(result) }, amount_of)
    <= mark
  claim sum_in(map.entries(), KeyRange { start: range.start, end: :after(result) }, amount_of)
    > mark

  items = inside(map, range)
  spec all = items.entries()
  proof items.is_ascending_when_valid()
  var left = mark
  for at, item in copy items {
    invariant _rest.is_valid() and not _rest.is_reversed()
    invariant 0 <= at <= all.size and identical(_rest.entries(), all[at..])
    invariant 0 <= left and left == mark - all[..at].sum(passed => amount_of(passed.value))

    prove at < all.size and identical(item, all[at])
    left -= amount_of(item.value)
    if left < 0 {
      proof sum_up_to(all, at, amount_of)
      proof sum_of_first_part(map.entries(), range, item.key, amount_of)
      return item.key
    }
  }

  never
}

// In key order, the entries with smaller keys than one are those that come before it.
proof fn sum_up_to<K: Key + Ordered, T>(all: [Entry<K, T>], at: Int, amount_of: fn(T) -> Amount) {
  require is_ascending(all), 0 <= at < all.size

  spec key = all[at].key
  spec before = all[..at].sum(item => amount_of(item.value))
  claim all.sum(item => if item.key < key { amount_of(item.value) } else { 0 }) == before
  claim all.sum(item => if item.key <= key { amount_of(item.value) } else { 0 })
    == before + amount_of(all[at].value)

  prove every i, item in all {
    (item.key < key) == (i < at) and (item.key <= key) == (i <= at)
  }
}

// A range's load up to one of its keys can be added up from the range's own entries.
proof fn sum_of_first_part<K: Key + Ordered + Copy + Owned, T>(
  all: [Entry<K, T>],
  range: KeyRange<K>,
  key: K,
  amount_of: fn(T) -> Amount,
) {
  require range.has(key)

  spec own = all.filter(item => range.has(item.key))
  claim sum_in(all, KeyRange { start: range.start, end: :before(key) }, amount_of)
    == own.sum(item => if item.key < key { amount_of(item.value) } else { 0 })
  claim sum_in(all, KeyRange { start: range.start, end: :after(key) }, amount_of)
    == own.sum(item => if item.key <= key { amount_of(item.value) } else { 0 })
}

fn inside<K: Key + Ordered + Copy + Owned, T>(
  map: SortedMap<K, T>,
  range: KeyRange<K>,
) -> Iter<K, T> {
  proved require map.is_valid()
  claim result.is_valid() and not result.is_reversed()
  claim every entry in result.entries() { has_entry(map.entries(), entry) and range.has(entry.key) }
  claim identical(result.entries(), map.entries().filter(entry => range.has(entry.key)))

  from_start = match range.start {
    :bottom => map.iter()
    :before(key) => map.iter().at_least(key)
    :after(key) => map.iter().greater_than(key)
    :top => nothing_of(map)
  }

  found = match range.end {
    :bottom => nothing_of(map)
    :before(key) => from_start.less_than(key)
    :after(key) => from_start.at_most(key)
    :top => from_start
  }

  spec wanted = map.entries().filter(entry => range.has(entry.key))
  proof map.is_ascending_when_valid()
  proof found.is_ascending_when_valid()
  prove every entry in wanted { has_entry(found.entries(), entry) }
  prove every entry in found.entries() { has_entry(map.entries(), entry) and range.has(entry.key) }
  prove every entry in found.entries() { has_entry(wanted, entry) }
  proof same_members_sorted(found.entries(), wanted, (a, b) => a.key < b.key)
  found
}

fn nothing_of<K: Key + Ordered, T>(map: SortedMap<K, T>) -> Iter<K, T> {
  proved require map.is_valid()
  claim result.is_valid() and not result.is_reversed() and result.entries().size == 0

  if map.first() is some(first) { map.iter().less_than(first.key) } else { map.iter() }
}
