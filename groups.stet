// Groups of keys that must stay in one shard.
//
// A shard is contiguous, so a group is every key from its first to its last. Groups that share a
// key can't be parted from each other either, and together they form a block.

import sorted { SortedMap, has_entry, is_ascending }
import ./keyspace { Edge, KeyRange }

pub type Groups<K: Key + Ordered + Copy + Owned> {
  declared: SortedMap<(K, K), ()>,  // Each group's first and last key.
  cover: Cover<K>,
}
  claim @declared.is_valid()
  claim every group in @declared.entries() { group.key.0 <= group.key.1 }

  // The cover is made of declared groups, and holds them all.
  claim every span in @cover.outer.entries() { @declared.has((span.key, span.value)) }
  claim every group in @declared.entries() { @cover.holds(group.key.0, group.key.1) }

  // The blocks forbid just the cuts that the groups do.
  claim every edge: Edge<K> { cuts_one_of(@cover.blocks, edge) == @are_separated_by(edge) }

// The groups that aren't inside any other, and the blocks that they form. Each is kept as its last
// key, by its first. Outer groups end in the order that they start, so when one goes, its two
// neighbors show how much of its block still holds.
type Cover<K: Key + Ordered + Copy + Owned> { outer: SortedMap<K, K>, blocks: SortedMap<K, K> }
  claim are_unnested(@outer) and are_apart(@blocks)
  claim every edge: Edge<K> { cuts_one_of(@blocks, edge) == cuts_one_of(@outer, edge) }

// Whether a single group has all the keys from first to last.
spec fn Cover.holds(self, first: K, last: K) -> Bool {
  any span in @outer.entries() { span.key <= first and last <= span.value }
}

pub spec fn Groups.has(self, group: (K, K)) -> Bool { @declared.has(group) }

// Whether a boundary at this edge would part two keys of some group.
pub spec fn Groups.are_separated_by(self, edge: Edge<K>) -> Bool {
  any group in @declared.entries() { edge.is_between(group.key.0, group.key.1) }
}

pub spec fn Groups.forbid_cutting(self, range: KeyRange<K>) -> Bool {
  every edge: Edge<K> {
    if range.is_cut_by(edge) { @are_separated_by(edge) }
  }
}

spec fn cuts_one_of<K: Key + Ordered + Copy + Owned>(
  spans: SortedMap<K, K>,
  edge: Edge<K>,
) -> Bool {
  any span in spans.entries() { edge.is_between(span.key, span.value) }
}

spec fn are_unnested<K: Key + Ordered + Copy + Owned>(spans: SortedMap<K, K>) -> Bool {
  spans.is_valid() and every span in spans.entries() {
    every later in spans.entries() {
      if span.key < later.key { span.value < later.value }
    }
  }
}

spec fn are_apart<K: Key + Ordered + Copy + Owned>(blocks: SortedMap<K, K>) -> Bool {
  blocks.is_valid() and every block in blocks.entries() {
    block.key < block.value and every later in blocks.entries() {
      if block.key < later.key { block.value < later.key }
    }
  }
}

pub data SeparatesGroup {}

pub SeparatesGroup is Shown {
  fn text(self) -> Text {
    "a boundary there would separate keys that are declared inseparable"
  }
}

pub fn Groups.new() -> Groups<K> {
  Groups {
    declared: SortedMap.new(),
    cover: Cover { outer: SortedMap.new(), blocks: SortedMap.new() },
  }
}

internal fn Groups.add(edit self, first: K, last: K) {
  proved require first <= last
  claim every group: (K, K) {
    @has(group) == ((old self).has(group) or group == (first, last))
  }

  claim every edge: Edge<K> {
    @are_separated_by(edge) == ((old self).are_separated_by(edge) or edge.is_between(first, last))
  }

  _ = @declared.put((first, last), ())
  @cover.add(first, last)
}

// Returns false if no such group was declared.
pub fn Groups.remove(edit self, first: K, last: K) -> Bool {
  claim result == (old self).has((first, last))
  claim every edge: Edge<K> {
    if @are_separated_by(edge) { (old self).are_separated_by(edge) }
  }

  if @declared.remove((first, last)) is none { return false }
  if @cover.outer.get(first) != last { return true }

  @cover.remove(first, last)
  @cover.add_those_inside(first, last, @declared)
  true
}

pub fn Groups.ranges(self) -> List<KeyRange<K>> {
  @declared.iter().map((group, _) => KeyRange.inclusive(group.0, group.1))
}

// Returns the smallest range that has the key and could be a shard: its block, or the key alone.
pub fn Groups.unit_around(self, key: K) -> KeyRange<K> {
  claim never panics
  claim terminates
  claim result.has(key) and result.start is :before(_)
  claim not @are_separated_by(result.start) and not @are_separated_by(result.end)
  claim every edge: Edge<K> {
    if result.is_cut_by(edge) { @are_separated_by(edge) }
  }

  (first, last) = span_around(@cover.blocks, key)
  KeyRange.inclusive(first, last)
}

pub spec fn Groups.is_beside(self, edge: Edge<K>, key: K) -> Bool {
  edge == @unit_around(key).start or edge == @unit_around(key).end
}

// Whether the range is just one key or one block, so that there's nowhere to cut it.
pub fn Groups.is_unit(self, range: KeyRange<K>) -> Bool {
  claim if result { @forbid_cutting(range) }
  claim every key: K {
    if @unit_around(key) == range { result }
  }

  range.start is :before(key) and @unit_around(key) == range
}

// Returns the furthest that a group reaches if it starts at or below this key.
fn Cover.reach_from(self, key: K) -> K? {
  claim every last: K {
    @holds(key, last) == (result is some(reach) and last <= reach)
  }

  @outer.iter().at_most(key).descending().next()?.value
}

fn Cover.add(edit self, first: K, last: K) {
  claim every span in @outer.entries() {
    has_entry((old self).outer.entries(), span) or (span.key == first and span.value == last)
  }

  claim @holds(first, last)
  claim every span in (old self).outer.entries() { @holds(span.key, span.value) }

  if @reach_from(first) is some(reach) and last <= reach { return }

  while @outer.iter().at_least(first).next() is some(inner) and inner.value <= last {
    invariant @outer.is_valid()
    invariant every span in @outer.entries() { has_entry((old self).outer.entries(), span) }
    invariant every span in (old self).outer.entries() {
      has_entry(@outer.entries(), span) or (first <= span.key and span.value <= last)
    }

    decreases @outer.size

    _ = @outer.remove(copy inner.key)
  }

  prove every span in @outer.entries() {
    if span.key < first { span.value < last } else { first < span.key and last < span.value }
  }

  _ = @outer.put(first, last)
  if first < last { add_block(edit @blocks, first, last) }
}

// Removes an outer group, and opens its block wherever neither neighbor reaches.
fn Cover.remove(edit self, first: K, last: K) {
  proved require @outer.get(first) == last
  claim every span in @outer.entries() {
    has_entry((old self).outer.entries(), span) and span.key != first
  }

  claim every span in (old self).outer.entries() {
    has_entry(@outer.entries(), span) or (span.key == first and span.value == last)
  }

  _ = @outer.remove(first)
  low = max(first, @outer.iter().less_than(first).descending().next()?.value else first)
  high = min(last, @outer.iter().greater_than(first).next()?.key else last)
  prove every edge: Edge<K> {
    cuts_one_of(@outer, edge)
      == (cuts_one_of((old self).outer, edge) and not edge.is_between(low, high))
  }

  if low < high { open_block(edit @blocks, low, high) }
}

// Adds the groups that one from first to last was hiding. Of those that start at the same key, only
// the longest matters, and it stops once the rest are inside another.
fn Cover.add_those_inside(edit self, first: K, last: K, declared: SortedMap<(K, K), ()>) {
  proved require declared.is_valid()
  proved require every span in @outer.entries() { declared.has((span.key, span.value)) }
  proved require every group in declared.entries() {
    @holds(group.key.0, group.key.1) or first <= group.key.0 <= group.key.1 <= last
  }

  claim every span in @outer.entries() { declared.has((span.key, span.value)) }
  claim every group in declared.entries() { @holds(group.key.0, group.key.1) }

  var rest = declared.iter().at_least((copy first, copy first)).at_most((copy last, copy last))
  proof rest.is_ascending_when_valid()
  while rest.next() is some(next) {
    invariant rest.is_valid() and not rest.is_reversed() and is_ascending(rest.entries())
    invariant every group in rest.entries() { has_entry(declared.entries(), group) }
    invariant every span in @outer.entries() { declared.has((span.key, span.value)) }
    invariant every group in declared.entries() {
      @holds(group.key.0, group.key.1) or (has_entry(rest.entries(), group) and group.key.1 <= last)
    }

    decreases rest.entries().size

    start = next.key.0
    prove every group in rest.entries() { next.key < group.key }
    if @reach_from(start) is some(reach) and last <= reach { return }

    longest = rest.at_most((copy start, copy last)).descending().next() else next
    @add(longest.key.0, longest.key.1)
    spec unread = rest.entries()
    rest = rest.greater_than(longest.key)
    prove rest.entries().size <= unread.size
  }
}

// Returns the first and last keys of the block that has this key, or the key twice if none has.
fn span_around<K: Key + Ordered + Copy + Owned>(blocks: SortedMap<K, K>, key: K) -> (K, K) {
  proved require are_apart(blocks)
  claim result.0 <= key <= result.1
  claim result.0 == result.1
    or any block in blocks.entries() { block.key == result.0 and block.value == result.1 }
  claim every block in blocks.entries() {
    (block.key == result.0 and block.value == result.1)
      or block.value < result.0
      or result.1 < block.key
  }

  if blocks.iter().at_most(key).descending().next() is some(block) and key <= block.value {
    return (block.key, block.value)
  }

  (key, key)
}

// Adds a block for the keys from first to last, which absorbs the blocks that it shares a key with.
fn add_block<K: Key + Ordered + Copy + Owned>(edit blocks: SortedMap<K, K>, first: K, last: K) {
  proved require are_apart(blocks) and first < last
  claim are_apart(blocks)
  claim every edge: Edge<K> {
    cuts_one_of(blocks, edge) == (cuts_one_of(old blocks, edge) or edge.is_between(first, last))
  }

  low = span_around(blocks, first).0
  high = span_around(blocks, last).1
  spanned = blocks.iter().at_least(low).at_most(high)
  absorbed = spanned.map((start, _) => start)
  prove every at, block in spanned.entries() { at < absorbed.size and absorbed[at] == block.key }
  prove every start in absorbed { low <= start <= high }

  for done, start in absorbed {
    invariant blocks.is_valid()
    invariant every block in blocks.entries() { has_entry((old blocks).entries(), block) }
    invariant every block in (old blocks).entries() {
      low <= block.key <= high or has_entry(blocks.entries(), block)
    }

    invariant every block in blocks.entries() {
      every at in 0..done { absorbed[at] != block.key }
    }

    _ = blocks.remove(start)
  }

  prove every block in blocks.entries() { block.value < low or high < block.key }

  prove every edge: Edge<K> {
    if edge.is_between(low, high) {
      cuts_one_of(old blocks, edge) or edge.is_between(first, last)
    }
  }

  _ = blocks.put(low, high)
}

// Allows every cut between two keys of one block.
fn open_block<K: Key + Ordered + Copy + Owned>(edit blocks: SortedMap<K, K>, low: K, high: K) {
  proved require are_apart(blocks) and low < high
  proved require every edge: Edge<K> {
    if edge.is_between(low, high) { cuts_one_of(blocks, edge) }
  }

  claim are_apart(blocks)
  claim every edge: Edge<K> {
    cuts_one_of(blocks, edge) == (cuts_one_of(old blocks, edge) and not edge.is_between(low, high))
  }

  (first, last) = span_around(blocks, low)
  prove not cuts_one_of(blocks, :after(last))
  prove high <= last
  _ = blocks.remove(first)
  prove every edge: Edge<K> {
    cuts_one_of(blocks, edge)
      == (cuts_one_of(old blocks, edge) and not edge.is_between(first, last))
  }

  if first < low { add_block(edit blocks, first, low) }
  if high < last { add_block(edit blocks, high, last) }
}
