// Subtotals of a sorted map's weights, so that weighing a range needn't read all of its entries.

import sorted { SortedMap }
import ./entries {
  Stored, inside, key_at, key_past, overlaps_add_up, passes_at, size_in, total, totals_add_up,
  weight_in,
}
import ./keyspace { Edge, KeyRange }
import ./limits { Amount }

// A node of a B-tree that's kept beside the map. One of height 0 has no parts, and stands for a few
// of the map's entries. Any other is divided into parts that are one level lower.
pub type Section<K: Key + Ordered + Copy + Owned> {
  pub readonly range: KeyRange<K>,
  pub readonly weight: Amount = 0,
  size: Amount = 0,  // The number of entries.
  height: Size = 0,
  parts: List<Section<K>> = [],
}

const max_entries = 256
const max_parts = 32

// How much the entries' weight and number have grown, at one key.
pub data Growth { weight: Int, size: Int }

fn Growth.is_zero(self) -> Bool { @weight == 0 and @size == 0 }

pub spec fn Growth.leads_to<K: Key + Ordered + Copy + Owned, V: Copy + Owned>(
  self,
  key: K,
  map: SortedMap<K, Stored<V>>,
  earlier: SortedMap<K, Stored<V>>,
) -> Bool {
  every range: KeyRange<K> {
    weight_in(map.entries(), range)
        == weight_in(earlier.entries(), range) + (if range.has(key) { @weight } else { 0 })
      and size_in(map.entries(), range)
        == size_in(earlier.entries(), range) + (if range.has(key) { @size } else { 0 })
  }
}

// Whether this section and all those below it have the map's true totals.
pub spec fn Section.sums_up<K: Key + Ordered + Copy + Owned, V: Copy + Owned>(
  self,
  map: SortedMap<K, Stored<V>>,
) -> Bool {
  @weight == weight_in(map.entries(), @range)
    and @size == size_in(map.entries(), @range)
    and not @range.end.precedes(@range.start)
    and (if @height == 0 { @parts.size == 0 } else { divide(@parts, @range) })
    and every part in @parts { part.height == @height - 1 and part.sums_up(map) }
}

// Whether the parts are in key order, and cover just the range.
spec fn divide<K: Key + Ordered + Copy + Owned>(parts: [Section<K>], range: KeyRange<K>) -> Bool {
  parts.size > 0
    and parts[0].range.start == range.start
    and parts[parts.size - 1].range.end == range.end
    and (every part in parts { not part.range.end.precedes(part.range.start) })
    and every at in 1..parts.size { parts[at - 1].range.end == parts[at].range.start }
}

proof fn are_in_order<K: Key + Ordered + Copy + Owned>(parts: [Section<K>], range: KeyRange<K>) {
  require divide(parts, range)
  claim every j in 0..parts.size {
    every i in 0..j { not parts[j].range.start.precedes(parts[i].range.end) }
  }

  claim every part in parts { range.covers(part.range) }

  last = parts.size - 1
  if last > 0 {
    are_in_order(parts[..last], KeyRange { start: range.start, end: parts[last].range.start })
  }
}

// A change at one key leaves the sections of other keys right.
proof fn Section.is_untouched<K: Key + Ordered + Copy + Owned, V: Copy + Owned>(
  self,
  key: K,
  growth: Growth,
  map: SortedMap<K, Stored<V>>,
  earlier: SortedMap<K, Stored<V>>,
) {
  require @sums_up(earlier),
    growth.leads_to(key, map, earlier),
    growth.is_zero() or not @range.has(key)
  claim @sums_up(map)

  if @height > 0 {
    are_in_order(@parts, @range)
    prove every part in @parts { part.sums_up(map) } by {
      part.is_untouched(key, growth, map, earlier)
    }
  }
}

pub fn Section.new() -> Section<K> { Section { range: KeyRange.all() } }

// Brings the whole tree up to date with a map that has changed at this key.
internal fn Section.update<K: Key + Ordered + Copy + Owned, V: Copy + Owned>(
  edit self,
  key: K,
  growth: Growth,
  map: SortedMap<K, Stored<V>>,
  earlier: ProofOnly<SortedMap<K, Stored<V>>>,
) {
  proved require @range.has(key) and @sums_up(earlier) and growth.leads_to(key, map, earlier)
  proved require map.is_valid() and weight_in(map.entries(), KeyRange.all()) <= Int.max_value()
  claim @sums_up(map) and @range == old @range

  if growth.is_zero() {
    proof @is_untouched(key, growth, map, earlier)
    return
  }

  @grow(key, growth, map, earlier)
  if @is_too_wide() {
    var lower =
      replace(edit self, Section { range: @range, weight: @weight, size: @size, height: @height })
    upper = lower.split_off(map)
    @height += 1
    @parts = [lower, upper]
  } else if @parts.size == 1 {
    self = @parts.remove(0)
  }
}

fn Section.width(self) -> Amount {
  if @height == 0 { @size } else { @parts.size }
}

fn Section.max_width(self) -> Amount {
  if @height == 0 { max_entries } else { max_parts }
}

fn Section.is_too_wide(self) -> Bool { @width() > @max_width() }

// Adds to the totals on the way down to the key, and splits or joins the parts on the way back.
fn Section.grow<K: Key + Ordered + Copy + Owned, V: Copy + Owned>(
  edit self,
  key: K,
  growth: Growth,
  map: SortedMap<K, Stored<V>>,
  earlier: ProofOnly<SortedMap<K, Stored<V>>>,
) {
  proved require @range.has(key) and @sums_up(earlier) and growth.leads_to(key, map, earlier)
  proved require map.is_valid() and weight_in(map.entries(), KeyRange.all()) <= Int.max_value()
  claim @sums_up(map) and @range == old @range and @height == old @height
  decreases @height

  prove weight_in(map.entries(), @range) <= weight_in(map.entries(), KeyRange.all())
  @weight += growth.weight
  @size += growth.size
  if @height == 0 { return }

  proof are_in_order(@parts, @range)
  at = @parts[1..].partition_point(part => part.range.start.is_below(key))
  prove every i, part in @parts { part.range.has(key) == (i == at) }
  prove every i, part in @parts {
    if i != at { part.sums_up(map) }
  } by {
    part.is_untouched(key, growth, map, earlier)
  }

  @parts[at].grow(key, growth, map, earlier)
  if @parts[at].is_too_wide() {
    @split_part(at, map)
  } else if growth.size < 0 {
    @join_if_narrow(at + 1, map)
    @join_if_narrow(at, map)
  }
}

fn Section.split_part<K: Key + Ordered + Copy + Owned, V: Copy + Owned>(
  edit self,
  at: Size,
  map: SortedMap<K, Stored<V>>,
) {
  proved require map.is_valid() and @sums_up(map) and at < @parts.size and @parts[at].is_too_wide()
  claim @sums_up(map) and @range == old @range and @height == old @height

  upper = @parts[at].split_off(map)
  @parts.insert(at + 1, upper)
}

// Keeps the lower half of the entries or parts, and returns the upper.
fn Section.split_off<K: Key + Ordered + Copy + Owned, V: Copy + Owned>(
  edit self,
  map: SortedMap<K, Stored<V>>,
) -> Section<K> {
  proved require map.is_valid() and @sums_up(map) and @is_too_wide()
  claim @sums_up(map) and result.sums_up(map) and @height == result.height == old @height
  claim @range.start == old @range.start
    and @range.end == result.range.start
    and result.range.end == old @range.end

  range = KeyRange { start: @middle(map), end: @range.end }
  proof totals_add_up(map.entries(), @range.start, range.start, @range.end)
  upper = Section {
    weight: @weigh(range, map),
    size: inside(map, range).count(),
    height: @height,
    parts: @parts.split_off(@parts.size / 2),
    range,
  }

  @range.end = upper.range.start
  @weight -= upper.weight
  @size -= upper.size
  prove @height == 0 or (divide(@parts, @range) and divide(upper.parts, upper.range))
  upper
}

// Returns where the upper half of the entries or parts begins.
fn Section.middle<K: Key + Ordered + Copy + Owned, V: Copy + Owned>(
  self,
  map: SortedMap<K, Stored<V>>,
) -> Edge<K> {
  proved require map.is_valid() and @sums_up(map) and @is_too_wide()
  claim not result.precedes(@range.start) and not @range.end.precedes(result)
  claim @height == 0 or result == @parts[@parts.size / 2].range.start

  if @height == 0 { return :before(key_at(@size / 2, map, @range)) }

  proof are_in_order(@parts, @range)
  @parts[@parts.size / 2].range.start
}

// Joins the part at this position to the one before it, if there are two and they'd be no more than
// half full.
fn Section.join_if_narrow<K: Key + Ordered + Copy + Owned, V: Copy + Owned>(
  edit self,
  at: Size,
  map: SortedMap<K, Stored<V>>,
) {
  proved require map.is_valid() and @sums_up(map)
  claim @sums_up(map) and @range == old @range and @height == old @height

  if not (0 < at < @parts.size) { return }
  if @parts[at - 1].width() > @parts[at].max_width() / 2 - @parts[at].width() { return }

  proof are_in_order(@parts, @range)
  upper = @parts.remove(at)
  prove weight_in(map.entries(), KeyRange {
    start: @parts[at - 1].range.start,
    end: upper.range.end,
  }) <= @weight

  @parts[at - 1].append(upper, map)
  prove divide(@parts, @range)
}

fn Section.append<K: Key + Ordered + Copy + Owned, V: Copy + Owned>(
  edit self,
  take upper: Section<K>,
  map: SortedMap<K, Stored<V>>,
) {
  proved require @sums_up(map)
    and upper.sums_up(map)
    and @height == upper.height
    and @range.end == upper.range.start
  proved require weight_in(map.entries(), KeyRange { start: @range.start, end: upper.range.end })
    <= Int.max_value()
  proved require map.is_valid()
  claim @sums_up(map) and @height == old @height
  claim @range == KeyRange { start: old @range.start, end: (old upper).range.end }

  proof totals_add_up(map.entries(), @range.start, @range.end, upper.range.end)
  @range.end = upper.range.end
  @weight += upper.weight
  @size += upper.size
  @parts.append(upper.parts)
}

// Returns the weight of this section's entries that are in the range.
internal fn Section.weigh<K: Key + Ordered + Copy + Owned, V: Copy + Owned>(
  self,
  range: KeyRange<K>,
  map: SortedMap<K, Stored<V>>,
) -> Amount {
  proved require map.is_valid() and @sums_up(map)
  claim result == weight_in(map.entries(), @range.overlap(range))
  decreases @height

  prove 0 <= weight_in(map.entries(), @range.overlap(range)) <= @weight
  if @weight == 0 or range.covers(@range) { return @weight }
  if @height == 0 { return total(map, @range.overlap(range)) }

  proof are_in_order(@parts, @range)
  spec var passed = KeyRange { start: @range.start, end: @range.start }
  var sum = 0
  for at, part in @parts {
    invariant passed.start == @range.start
      and passed.end == if at == 0 { @range.start } else { @parts[at - 1].range.end }
    invariant sum == weight_in(map.entries(), passed.overlap(range))

    proof overlaps_add_up(map.entries(), passed, part.range, @range, range)
    spec passed = KeyRange { start: @range.start, end: part.range.end }
    if part.range.meets(range) { sum += part.weigh(range, map) }
  }

  sum
}

// Returns the key at which this section's running total passes the mark.
internal fn Section.key_past<K: Key + Ordered + Copy + Owned, V: Copy + Owned>(
  self,
  mark: Amount,
  map: SortedMap<K, Stored<V>>,
) -> K {
  proved require map.is_valid() and @sums_up(map) and mark < @weight
  claim passes_at(result, mark, map.entries(), @range)
  decreases @height

  if @height == 0 { return key_past(mark, map, @range) }

  proof are_in_order(@parts, @range)
  var left = mark
  for at, part in @parts {
    spec reached = if at == 0 { @range.start } else { @parts[at - 1].range.end }

    invariant 0 <= left
      and mark - left == weight_in(map.entries(), KeyRange { start: @range.start, end: reached })

    proof totals_add_up(map.entries(), @range.start, part.range.start, part.range.end)
    if left < part.weight {
      key = part.key_past(left, map)
      proof totals_add_up(map.entries(), @range.start, part.range.start, :before(key))
      proof totals_add_up(map.entries(), @range.start, part.range.start, :after(key))
      return key
    }

    left -= part.weight
  }

  never
}
