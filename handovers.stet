// The ranges of keys that have changed worker since the owner last asked.

import ./directory { Version, Worker }
import ./keyspace { KeyRange }
import ./layout { Layout, Shard }

pub data Handover<K: Key + Ordered + Copy + Owned> { range: KeyRange<K>, from: Worker?, to: Worker }

// The shards as they were at the last collection. Moves aren't logged, but found by comparing with
// this. So they cost a request nothing, and don't pile up.
pub type Snapshot<K: Key + Ordered + Copy + Owned> { version: Version, shards: List<Shard<K>> }

pub fn Snapshot.of(layout: Layout<K>) -> Snapshot<K> {
  Snapshot { version: layout.version, shards: layout.shards }
}

// Catches up with the layout, and returns the handovers that lead to it.
internal fn Snapshot.advance(edit self, layout: Layout<K>) -> List<Handover<K>> {
  if @version == layout.version { return [] }

  handovers = between(@shards, layout.shards)
  self = Snapshot.of(layout)
  handovers
}

// Walks up both lists at once, and compares the workers of each two shards that overlap.
fn between<K: Key + Ordered + Copy + Owned>(
  earlier: [Shard<K>],
  later: [Shard<K>],
) -> List<Handover<K>> {
  var handovers = List<Handover<K>>(), i = 0, j = 0
  while i < earlier.size and j < later.size {
    range = earlier[i].range.overlap(later[j].range)
    if later[j].worker is some(to) and earlier[i].worker != to {
      add_joining(edit handovers, Handover { range, from: earlier[i].worker, to })
    }

    if earlier[i].range.end == range.end { i += 1 }
    if later[j].range.end == range.end { j += 1 }
  }

  handovers
}

// Adds a handover above the others, as part of the last one if it carries that on.
fn add_joining<K: Key + Ordered + Copy + Owned>(
  edit handovers: List<Handover<K>>,
  take next: Handover<K>,
) {
  last = handovers.size - 1
  if last >= 0
      and handovers[last].range.end == next.range.start
      and handovers[last].from == next.from
      and handovers[last].to == next.to {
    handovers[last].range.end = next.range.end
  } else {
    handovers.push(next)
  }
}
