// Which shards move, and where to. These only make plans, which the layout then carries out.

import ./directory { Worker }
import ./layout { Shard }
import ./workers { WorkerLoad }

// The shard at this position goes to this worker.
pub data Move { at: Size, to: Worker }

// Deals out a worker's shards to the others, heaviest first.
internal fn deal_out<K: Key + Ordered + Copy + Owned>(
  leaver: Worker,
  shards: [Shard<K>],
  take others: List<WorkerLoad>,
) -> List<Move> {
  var leaving = List<Size>()
  for at, shard in shards {
    if shard.worker == leaver { leaving.push(at) }
  }

  leaving.sort_by(at => -shards[at].load.weight)  // Those that tie stay in key order.
  var moves = List<Move>()
  for at in leaving {
    edit receiver = others[least_loaded(others)]
    receiver.gain(shards[at].load)
    moves.push(Move { at, to: receiver.worker })
  }

  moves
}

// Returns the position of the worker that receives the next shard.
fn least_loaded(totals: [WorkerLoad]) -> Size {
  totals.find_min_by(total => (total.load.weight, total.shard_count, total.worker)) else never
}
