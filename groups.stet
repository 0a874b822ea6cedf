// Groups of keys that must stay in one shard.
//
// A shard is contiguous, so a group is every key from its first to its last. Groups that share a
// key can't be parted from each other either, and together they form a block.

import sorted { SortedMap, has_entry, is_ascending }
import ./keyspace { Edge, KeyRange }
import ./spans { Span, Spans }

pub type Groups<K: Key + Ordered + Copy + Owned> {
  declared: Spans<K>,
  blocks: SortedMap<K, K>,  // Each block's last key, by its first.
}
  claim @declared.is_valid() and are_apart(@blocks)
  claim every group in @declared.all() { group.0 <= group.1 }

  // The blocks forbid just the cuts that the groups do.
  claim every edge: Edge<K> { cuts_one_of(@blocks, edge) == @are_separated_by(edge) }

pub spec fn Groups.has(self, group: (K, K)) -> Bool { @declared.all().has(group) }

// Whether a boundary at this edge would part two keys of some group.
pub spec fn Groups.are_separated_by(self, edge: Edge<K>) -> Bool { separates(@declared, edge) }

spec fn separates<K: Key + Ordered + Copy + Owned>(groups: Spans<K>, edge: Edge<K>) -> Bool {
  any group in groups.all() { edge.is_between(group.0, group.1) }
}

pub spec fn Groups.forbid_cutting(self, range: KeyRange<K>) -> Bool {
  every edge: Edge<K> {
    if range.is_cut_by(edge) { @are_separated_by(edge) }
  }
}

spec fn cuts_one_of<K: Key + Ordered + Copy + Owned>(
  spans: SortedMap<K, K>,
  edge: Edge<K>,
) -> Bool {
  any span in spans.entries() { edge.is_between(span.key, span.value) }
}

spec fn are_apart<K: Key + Ordered + Copy + Owned>(blocks: SortedMap<K, K>) -> Bool {
  blocks.is_valid() and every block in blocks.entries() {
    block.key < block.value and every later in blocks.entries() {
      if block.key < later.key { block.value < later.key }
    }
  }
}

pub data SeparatesGroup {}

pub SeparatesGroup is Shown {
  fn text(self) -> Text {
    "a boundary there would separate keys that are declared inseparable"
  }
}

pub fn Groups.new() -> Groups<K> { Groups { declared: :empty, blocks: SortedMap.new() } }

internal fn Groups.add(edit self, first: K, last: K) {
  proved require first <= last
  claim every group: (K, K) {
    @has(group) == ((old self).has(group) or group == (first, last))
  }

  claim every edge: Edge<K> {
    @are_separated_by(edge) == ((old self).are_separated_by(edge) or edge.is_between(first, last))
  }

  @declared.add((copy first, copy last))
  if span_around(@blocks, first).1 < last { add_block(edit @blocks, first, last) }
}

// Returns false if no such group was declared.
pub fn Groups.remove(edit self, first: K, last: K) -> Bool {
  claim result == (old self).has((first, last))
  claim every edge: Edge<K> {
    if @are_separated_by(edge) { (old self).are_separated_by(edge) }
  }

  claim every edge: Edge<K> {
    if (old self).are_separated_by(edge) {
      @are_separated_by(edge) or (result and edge.is_between(first, last))
    }
  }

  claim every group: (K, K) {
    @has(group) == ((old self).has(group) and group != (first, last))
  }

  if not @declared.remove((copy first, copy last)) { return false }

  open_gaps(edit @blocks, first, last, @declared)
  true
}

// Allows each cut between two keys of one block, unless a group forbids it. Each step goes as far
// as any group reaches, so it passes over those that are inside another.
fn open_gaps<K: Key + Ordered + Copy + Owned>(
  edit blocks: SortedMap<K, K>,
  first: K,
  last: K,
  groups: Spans<K>,
) {
  proved require are_apart(blocks) and groups.is_valid()
  proved require every edge: Edge<K> {
    cuts_one_of(blocks, edge) == (separates(groups, edge) or edge.is_between(first, last))
  }

  claim are_apart(blocks)
  claim every edge: Edge<K> { cuts_one_of(blocks, edge) == separates(groups, edge) }

  var reached = copy first
  while reached < last {
    invariant every edge: Edge<K> {
      cuts_one_of(blocks, edge) == (separates(groups, edge) or edge.is_between(reached, last))
    }

    decreases stops_above(reached, last, groups)

    var next = groups.reach_from(reached)
    if next == reached {
      next = groups.next_start(reached, last)

      // No group reaches past here, and none starts before the next key.
      prove every edge: Edge<K> {
        if edge.is_between(reached, next) { not separates(groups, edge) }
      }

      open_block(edit blocks, reached, next)
    }

    proof stop_is_passed(reached, next, last, groups)
    reached = next
  }
}

// Counts the places above this key where a step of `open_gaps` could still end.
spec fn stops_above<K: Key + Ordered + Copy + Owned>(key: K, last: K, groups: Spans<K>) -> Int {
  groups.all().count(group => key < group.0)
    + groups.all().count(group => key < group.1)
    + (if key < last { 1 } else { 0 })
}

proof fn stop_is_passed<K: Key + Ordered + Copy + Owned>(
  key: K,
  next: K,
  last: K,
  groups: Spans<K>,
) {
  require key < next
  require next == last
    or (any group in groups.all() { group.0 == next })
    or any group in groups.all() { group.1 == next }
  claim stops_above(next, last, groups) < stops_above(key, last, groups)
}

pub fn Groups.ranges(self) -> List<KeyRange<K>> {
  var groups = List<Span<K>>()
  @declared.list_in(edit groups)
  groups.map(group => KeyRange.inclusive(group.0, group.1))
}

// Returns the smallest range that has the key and could be a shard: its block, or the key alone.
pub fn Groups.unit_around(self, key: K) -> KeyRange<K> {
  claim never panics
  claim terminates
  claim result.has(key) and result.start is :before(_)
  claim not @are_separated_by(result.start) and not @are_separated_by(result.end)
  claim every edge: Edge<K> {
    if result.is_cut_by(edge) { @are_separated_by(edge) }
  }

  (first, last) = span_around(@blocks, key)
  KeyRange.inclusive(first, last)
}

pub spec fn Groups.is_beside(self, edge: Edge<K>, key: K) -> Bool {
  edge == @unit_around(key).start or edge == @unit_around(key).end
}

// Whether the range is just one key or one block, so that there's nowhere to cut it.
pub fn Groups.is_unit(self, range: KeyRange<K>) -> Bool {
  claim if result { @forbid_cutting(range) }
  claim every key: K {
    if @unit_around(key) == range { result }
  }

  range.start is :before(key) and @unit_around(key) == range
}

// Returns the first and last keys of the block that has this key, or the key twice if none has.
fn span_around<K: Key + Ordered + Copy + Owned>(blocks: SortedMap<K, K>, key: K) -> (K, K) {
  proved require are_apart(blocks)
  claim result.0 <= key <= result.1
  claim result.0 == result.1
    or any block in blocks.entries() { block.key == result.0 and block.value == result.1 }
  claim every block in blocks.entries() {
    (block.key == result.0 and block.value == result.1)
      or block.value < result.0
      or result.1 < block.key
  }

  if blocks.iter().at_most(key).descending().next() is some(block) and key <= block.value {
    return (block.key, block.value)
  }

  (key, key)
}

// Adds a block for the keys from first to last, which absorbs the blocks that it shares a key with.
fn add_block<K: Key + Ordered + Copy + Owned>(edit blocks: SortedMap<K, K>, first: K, last: K) {
  proved require are_apart(blocks) and first < last
  claim are_apart(blocks)
  claim every edge: Edge<K> {
    cuts_one_of(blocks, edge) == (cuts_one_of(old blocks, edge) or edge.is_between(first, last))
  }

  low = span_around(blocks, first).0
  high = span_around(blocks, last).1
  spanned = blocks.iter().at_least(low).at_most(high)
  absorbed = spanned.map((start, _) => start)
  prove every at, block in spanned.entries() { at < absorbed.size and absorbed[at] == block.key }

  for done, start in absorbed {
    invariant blocks.is_valid()
    invariant every block in blocks.entries() { has_entry((old blocks).entries(), block) }
    invariant every block in (old blocks).entries() {
      low <= block.key <= high or has_entry(blocks.entries(), block)
    }

    invariant every block in blocks.entries() {
      every at in 0..done { absorbed[at] != block.key }
    }

    _ = blocks.remove(start)
  }

  prove every block in blocks.entries() { block.value < low or high < block.key }

  prove every edge: Edge<K> {
    if edge.is_between(low, high) {
      cuts_one_of(old blocks, edge) or edge.is_between(first, last)
    }
  }

  _ = blocks.put(low, high)
}

// Allows every cut between two keys of one block.
fn open_block<K: Key + Ordered + Copy + Owned>(edit blocks: SortedMap<K, K>, low: K, high: K) {
  proved require are_apart(blocks) and low < high
  proved require every edge: Edge<K> {
    if edge.is_between(low, high) { cuts_one_of(blocks, edge) }
  }

  claim are_apart(blocks)
  claim every edge: Edge<K> {
    cuts_one_of(blocks, edge) == (cuts_one_of(old blocks, edge) and not edge.is_between(low, high))
  }

  (first, last) = span_around(blocks, low)
  prove not cuts_one_of(blocks, :after(last))
  prove high <= last
  _ = blocks.remove(first)
  prove every edge: Edge<K> {
    cuts_one_of(blocks, edge)
      == (cuts_one_of(old blocks, edge) and not edge.is_between(first, last))
  }

  if first < low { add_block(edit blocks, first, low) }
  if high < last { add_block(edit blocks, high, last) }
}
