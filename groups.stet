// Groups of keys that must stay in one shard.
//
// A shard is contiguous, so a group is every key from its first to its last. Groups that share a
// key can't be parted from each other either, and together they form a block.

import sorted { SortedMap, has_entry }
import ./keyspace { Edge, KeyRange }

pub type Groups<K: Key + Ordered + Copy + Owned> {
  declared: SortedMap<(K, K), ()>,  // Each group's first and last key.
  blocks: SortedMap<K, K>,          // Each block's last key, by its first.
}
  claim @declared.is_valid() and are_apart(@blocks)
  claim every group in @declared.entries() { group.key.0 <= group.key.1 }

  // The blocks forbid just the cuts that the groups do.
  claim every edge: Edge<K> { cuts_a_block(@blocks, edge) == @are_separated_by(edge) }

pub spec fn Groups.has(self, group: (K, K)) -> Bool { @declared.has(group) }

// Whether a boundary at this edge would part two keys of some group.
pub spec fn Groups.are_separated_by(self, edge: Edge<K>) -> Bool {
  any group in @declared.entries() { edge.is_between(group.key.0, group.key.1) }
}

pub spec fn Groups.forbid_cutting(self, range: KeyRange<K>) -> Bool {
  every edge: Edge<K> {
    if range.is_cut_by(edge) { @are_separated_by(edge) }
  }
}

spec fn cuts_a_block<K: Key + Ordered + Copy + Owned>(
  blocks: SortedMap<K, K>,
  edge: Edge<K>,
) -> Bool {
  any block in blocks.entries() { edge.is_between(block.key, block.value) }
}

spec fn are_apart<K: Key + Ordered + Copy + Owned>(blocks: SortedMap<K, K>) -> Bool {
  blocks.is_valid() and every block in blocks.entries() {
    block.key <= block.value and every later in blocks.entries() {
      if block.key < later.key { block.value < later.key }
    }
  }
}

pub fn Groups.new() -> Groups<K> {
  Groups { declared: SortedMap.new(), blocks: SortedMap.new() }
}

internal fn Groups.add(edit self, first: K, last: K) {
  proved require first <= last
  claim every group: (K, K) {
    @has(group) == ((old self).has(group) or group == (first, last))
  }

  claim every edge: Edge<K> {
    @are_separated_by(edge) == ((old self).are_separated_by(edge) or edge.is_between(first, last))
  }

  _ = @declared.put((first, last), ())
  add_block(edit @blocks, first, last)
}

// Returns false if no such group was declared.
pub fn Groups.remove(edit self, first: K, last: K) -> Bool {
  claim result == (old self).has((first, last))
  claim every edge: Edge<K> {
    if @are_separated_by(edge) { (old self).are_separated_by(edge) }
  }

  if @declared.remove((first, last)) is none { return false }

  // The group may have been all that held its block together, so the block is built again.
  (block_first, block_last) = span_around(@blocks, first)
  _ = @blocks.remove(block_first)
  inside = @declared.iter()
    .at_least((copy block_first, copy block_first))
    .at_most((copy block_last, copy block_last))
  spec members = inside.entries()
  spec others = @blocks
  prove not (old self).are_separated_by(:before(block_first))
    and not (old self).are_separated_by(:after(block_last))
  prove every group in @declared.entries() {
    has_entry(members, group) or group.key.1 < block_first or block_last < group.key.0
  }

  prove every edge: Edge<K> {
    cuts_a_block(others, edge)
      == (cuts_a_block(old @blocks, edge) and not edge.is_between(block_first, block_last))
  }

  prove every group in members { has_entry(@declared.entries(), group) }

  for at, group in inside {
    invariant _rest.is_valid() and not _rest.is_reversed()
    invariant 0 <= at <= members.size and identical(_rest.entries(), members[at..])
    invariant every edge: Edge<K> {
      if cuts_a_block(@blocks, edge) { @are_separated_by(edge) }
    }

    invariant every edge: Edge<K> {
      if cuts_a_block(others, edge) { cuts_a_block(@blocks, edge) }
    }

    invariant every edge: Edge<K> {
      every i, member in members {
        if i < at and edge.is_between(member.key.0, member.key.1) { cuts_a_block(@blocks, edge) }
      }
    }

    prove at < members.size and identical(group, members[at])
    add_block(edit @blocks, group.key.0, group.key.1)
  }

  true
}

pub fn Groups.ranges(self) -> List<KeyRange<K>> {
  @declared.iter().map((group, _) => KeyRange.inclusive(group.0, group.1))
}

// Returns the smallest range that has the key and could be a shard: its block, or the key alone.
pub fn Groups.unit_around(self, key: K) -> KeyRange<K> {
  claim never panics
  claim terminates
  claim result.has(key) and result.start is :before(_)
  claim not @are_separated_by(result.start) and not @are_separated_by(result.end)
  claim every edge: Edge<K> {
    if result.is_cut_by(edge) { @are_separated_by(edge) }
  }

  (first, last) = span_around(@blocks, key)
  KeyRange.inclusive(first, last)
}

pub spec fn Groups.is_beside(self, edge: Edge<K>, key: K) -> Bool {
  edge == @unit_around(key).start or edge == @unit_around(key).end
}

// Whether the range is just one key or one block, so that there's nowhere to cut it.
pub fn Groups.is_unit(self, range: KeyRange<K>) -> Bool {
  claim if result { @forbid_cutting(range) }
  claim every key: K {
    if @unit_around(key) == range { result }
  }

  range.start is :before(key) and @unit_around(key) == range
}

// Returns the first and last keys of the block that has this key, or the key twice if none has.
fn span_around<K: Key + Ordered + Copy + Owned>(blocks: SortedMap<K, K>, key: K) -> (K, K) {
  proved require are_apart(blocks)
  claim result.0 <= key <= result.1
  claim result.0 == result.1
    or any block in blocks.entries() { block.key == result.0 and block.value == result.1 }
  claim every block in blocks.entries() {
    (block.key == result.0 and block.value == result.1)
      or block.value < result.0
      or result.1 < block.key
  }

  if blocks.iter().at_most(key).descending().next() is some(block) and key <= block.value {
    return (block.key, block.value)
  }

  (key, key)
}

// Adds a block for the keys from first to last, which absorbs the blocks that it shares a key with.
fn add_block<K: Key + Ordered + Copy + Owned>(edit blocks: SortedMap<K, K>, first: K, last: K) {
  proved require are_apart(blocks) and first <= last
  claim are_apart(blocks)
  claim every edge: Edge<K> {
    cuts_a_block(blocks, edge) == (cuts_a_block(old blocks, edge) or edge.is_between(first, last))
  }

  low = span_around(blocks, first).0
  high = span_around(blocks, last).1
  spanned = blocks.iter().at_least(low).at_most(high)
  absorbed = spanned.map((start, _) => start)
  prove every at, block in spanned.entries() { at < absorbed.size and absorbed[at] == block.key }
  prove every start in absorbed { low <= start <= high }
  prove every block in blocks.entries() {
    if low <= block.key <= high { absorbed.has(block.key) }
  }

  for done, start in absorbed {
    invariant blocks.is_valid()
    invariant every block in blocks.entries() { has_entry((old blocks).entries(), block) }
    invariant every block in (old blocks).entries() {
      low <= block.key <= high or has_entry(blocks.entries(), block)
    }

    invariant every block in blocks.entries() {
      every at in 0..done { absorbed[at] != block.key }
    }

    _ = blocks.remove(start)
  }

  prove every block in blocks.entries() { block.value < low or high < block.key }

  prove every edge: Edge<K> {
    if edge.is_between(low, high) {
      cuts_a_block(old blocks, edge) or edge.is_between(first, last)
    }
  }

  _ = blocks.put(low, high)
}
