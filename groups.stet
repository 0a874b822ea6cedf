// Groups of keys that must stay in one shard.
//
// A shard is contiguous, so a group is every key from its first to its last. Groups that share a
// key can't be parted from each other either, and together they form a block.

import sorted { SortedMap }
import ./keyspace { KeyRange }

pub type Groups<K: Key + Ordered + Copy + Owned> {
  declared: SortedMap<(K, K), ()>,  // Each group's first and last key.
  blocks: SortedMap<K, K>,          // Each block's last key, by its first.
}

pub fn Groups.new() -> Groups<K> {
  Groups { declared: SortedMap.new(), blocks: SortedMap.new() }
}

pub fn Groups.add(edit self, first: K, last: K) {
  proved require first <= last

  _ = @declared.put((first, last), ())
  add_block(edit @blocks, first, last)
}

// Returns false if no such group was declared.
pub fn Groups.remove(edit self, first: K, last: K) -> Bool {
  if @declared.remove((first, last)) is none { return false }

  // The group may have been all that held its block together, so the block is built again.
  (block_first, block_last) = span_around(@blocks, first)
  _ = @blocks.remove(block_first)
  inside = @declared.iter().at_least((block_first, block_first)).at_most((block_last, block_last))
  for group in inside { add_block(edit @blocks, group.key.0, group.key.1) }

  true
}

pub fn Groups.ranges(self) -> List<KeyRange<K>> {
  @declared.iter().map((group, _) => KeyRange.inclusive(group.0, group.1))
}

// Returns the smallest range that has the key and could be a shard: its block, or the key alone.
pub fn Groups.unit_around(self, key: K) -> KeyRange<K> {
  (first, last) = span_around(@blocks, key)
  KeyRange.inclusive(first, last)
}

// Whether the range is just one key or one block, so that there's nowhere to cut it.
pub fn Groups.is_unit(self, range: KeyRange<K>) -> Bool {
  range.start is :before(key) and @unit_around(key) == range
}

// Returns the first and last keys of the block that has this key, or the key twice if none has.
fn span_around<K: Key + Ordered + Copy + Owned>(blocks: SortedMap<K, K>, key: K) -> (K, K) {
  if blocks.iter().at_most(key).descending().next() is some(block) and key <= block.value {
    return (block.key, block.value)
  }

  (key, key)
}

// Adds a block for the keys from first to last, which absorbs the blocks that it shares a key with.
fn add_block<K: Key + Ordered + Copy + Owned>(edit blocks: SortedMap<K, K>, first: K, last: K) {
  low = span_around(blocks, first).0
  high = span_around(blocks, last).1
  absorbed = blocks.iter().greater_than(low).at_most(high).map((key, _) => key)
  for key in absorbed { _ = blocks.remove(key) }
  _ = blocks.put(low, high)
}
