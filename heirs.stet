// Which worker gets a shard that a split or a merge has made.

import ./contents { Contents }
import ./directory { Worker }
import ./keyspace { KeyRange }
import ./layout { Shard }
import ./limits { Amount }

// Gives a worker to each shard that has none yet. The earlier shards are those that covered the
// same keys before the call, with the loads that they'd have now.
internal fn inherit<K: Key + Ordered + Copy + Owned, V: Copy + Owned>(
  edit shards: List<Shard<K>>,
  earlier: [Shard<K>],
  contents: Contents<K, V>,
) {
  if earlier[0].worker is none { return }  // The map has no workers.

  for edit shard in shards {
    if shard.worker is none { shard.worker = heir(shard.range, earlier, contents) }
  }
}

// Of the workers that held part of the range, returns the one whose parts weigh the most. A tie
// goes to the lower number.
fn heir<K: Key + Ordered + Copy + Owned, V: Copy + Owned>(
  range: KeyRange<K>,
  earlier: [Shard<K>],
  contents: Contents<K, V>,
) -> Worker? {
  holders = overlapping(range, earlier)
  if holders.all(holder => holder.worker == holders[0].worker) { return holders[0].worker }

  var shares = Map<Worker, Int>()
  for holder in holders {
    shares.get_or_insert(try holder.worker, 0) += weight_inside(range, holder, contents)
  }

  shares.entry_list().min_by(share => (-share.value, share.key))?.key
}

// Returns the shards that have some part of the range.
fn overlapping<K: Key + Ordered + Copy + Owned>(
  range: KeyRange<K>,
  shards: [Shard<K>],
) -> [Shard<K>] {
  from = shards.partition_point(shard => not range.start.precedes(shard.range.end))
  to = shards.partition_point(shard => shard.range.start.precedes(range.end))
  shards[from..to]
}

// Returns how much of a shard's weight is in a range that overlaps it.
fn weight_inside<K: Key + Ordered + Copy + Owned, V: Copy + Owned>(
  range: KeyRange<K>,
  shard: Shard<K>,
  contents: Contents<K, V>,
) -> Amount {
  part = shard.range.overlap(range)
  contents.amount_below(part.end, shard.range, shard.load, :weight)
    - contents.amount_below(part.start, shard.range, shard.load, :weight)
}
