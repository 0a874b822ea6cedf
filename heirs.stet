// Which worker gets a shard that a split or a merge has made.

import ./contents { Contents }
import ./directory { Worker }
import ./keyspace { KeyRange }
import ./layout {
  Shard, are_in_order, are_linked, have_only_moved, have_true_loads, reach_over, true_loads_fit,
}

// Gives a worker to each shard that has none yet. The earlier shards are those that covered the
// same keys before the call, with the loads that they'd have now.
internal fn inherit<K: Key + Ordered + Copy + Owned, V: Copy + Owned>(
  edit shards: List<Shard<K>>,
  earlier: [Shard<K>],
  contents: Contents<K, V>,
) {
  proved require earlier.size > 0 and are_linked(earlier) and have_true_loads(earlier, contents)
  proved require every shard in shards {
    shard.range.start.precedes(shard.range.end) and reach_over(earlier, shard.range)
  }

  claim have_only_moved(shards, old shards)
  claim every at, draft in old shards {
    if draft.worker is none and earlier[0].worker is not none {
      shards[at].id == draft.id and any holder in earlier { holder.worker == shards[at].worker }
    } else {
      shards[at] == draft
    }
  }

  if earlier[0].worker is none { return }  // The map has no workers.

  for edit shard in shards {
    if shard.worker is none { shard.worker = heir(shard.range, earlier, contents) }
  }
}

// Of the workers that held part of the range, returns the one whose parts weigh the most. A tie
// goes to the lower number.
fn heir<K: Key + Ordered + Copy + Owned, V: Copy + Owned>(
  range: KeyRange<K>,
  earlier: [Shard<K>],
  contents: Contents<K, V>,
) -> Worker? {
  proved require are_linked(earlier) and have_true_loads(earlier, contents)
  proved require range.start.precedes(range.end) and reach_over(earlier, range)
  claim any holder in earlier { holder.range.meets(range) and holder.worker == result }

  holders = overlapping(range, earlier)
  if holders.all(holder => holder.worker == holders[0].worker) { return holders[0].worker }

  var shares = Map<Worker, Int>()
  proof true_loads_fit(holders, contents)
  for at, holder in holders {
    invariant shares.is_empty() == (at == 0)
    invariant every worker, share in shares {
      0 <= share <= holders[..at].sum(shard => shard.load.weight)
        and any shard in holders { shard.worker == worker }
    }

    part = holder.range.overlap(range)
    proof contents.part_has_less(part, holder.range, :weight)
    shares.get_or_insert(try holder.worker, 0) += contents.amount_of(part, :weight)
  }

  shares.entry_list().min_by(share => (-share.value, share.key))?.key
}

// Returns the shards that have some part of the range.
fn overlapping<K: Key + Ordered + Copy + Owned>(
  range: KeyRange<K>,
  shards: [Shard<K>],
) -> [Shard<K>] {
  proved require are_linked(shards)
    and range.start.precedes(range.end)
    and reach_over(shards, range)
  claim result.size > 0 and are_linked(result)
  claim every shard in result { shards.has(shard) and shard.range.meets(range) }

  proof are_in_order(shards)
  from = shards[1..].partition_point(shard => not range.start.precedes(shard.range.start))
  to = shards.partition_point(shard => shard.range.start.precedes(range.end))
  prove range.start.precedes(shards[from].range.end)
  prove every at, shard in shards { shard.range.start.precedes(range.end) == (at < to) }
  shards[from..to]
}
