// Which shards move, and where to. These only make plans, which the layout then carries out.

import sorted { SortedMap }
import ./directory { Worker }
import ./layout { Shard }
import ./limits { Amount, Measure }
import ./workers { WorkerLoad }

// The shard at this position goes to this worker.
pub data Move { at: Size, to: Worker }

// What a worker has, by one measure, after the moves so far.
type Tally { worker: Worker, shard_count: Int, load: u64 }

fn tallies_of(workers: [WorkerLoad], measure: Measure) -> List<Tally> {
  workers.map(it => Tally {
    worker: it.worker,
    shard_count: it.shard_count,
    load: it.load.to_balance(measure),
  })
}

// Returns the position of the worker that receives the next shard.
fn least_loaded(tallies: [Tally]) -> Size? {
  try tallies.find_min_by(tally => (tally.load, tally.shard_count, tally.worker))
}

// Deals out a worker's shards to the others, heaviest first.
internal fn deal_out<K: Key + Ordered + Copy + Owned>(
  leaver: Worker,
  shards: [Shard<K>],
  others: [WorkerLoad],
) -> List<Move> {
  var leaving = List<(Amount, Size)>()
  for at, shard in shards {
    if shard.worker == leaver { leaving.push((shard.load.weight, at)) }
  }

  leaving.sort_by(((weight, _)) => -weight)  // Those that tie stay in key order.
  var tallies = tallies_of(others, :weight), moves = List<Move>()
  for (weight, at) in leaving {
    edit receiver = tallies[least_loaded(tallies) else never]
    receiver.load += u64(weight)
    receiver.shard_count += 1
    moves.push(Move { at, to: receiver.worker })
  }

  moves
}

// The worker, load and position of each shard whose load is above 0. Keeping them in this order
// saves each move from reading all of the giver's shards.
type Holdings = SortedMap<(Worker, u64, Size), ()>

// Moves shards to the least loaded worker, until none may move or the moves are used up.
internal fn even_out<K: Key + Ordered + Copy + Owned>(
  shards: [Shard<K>],
  workers: [WorkerLoad],
  max_moves: Amount,
  measure: Measure,
) -> List<Move> {
  var holdings = Holdings.new()
  for at, shard in shards {
    load = shard.load.to_balance(measure)
    if load > 0 and shard.worker is some(worker) { _ = holdings.put((worker, load, at), ()) }
  }

  var tallies = tallies_of(workers, measure), moves = List<Move>()
  while moves.size < max_moves and least_loaded(tallies) is some(receiver) {
    (giver, (load, at)) = best_offer(tallies, holdings, tallies[receiver].load) else break

    _ = holdings.remove((tallies[giver].worker, load, at))
    tallies[giver].load -= load
    tallies[giver].shard_count -= 1

    _ = holdings.put((tallies[receiver].worker, load, at), ())
    tallies[receiver].load += load
    tallies[receiver].shard_count += 1
    moves.push(Move { at, to: tallies[receiver].worker })
  }

  moves
}

// A shard's load and position.
type Offer = (u64, Size)

// Finds the most loaded worker that has a shard for a receiver with the least load. Returns its
// position, and that shard. The tallies are in number order, so a tie goes to the lower number.
fn best_offer(tallies: [Tally], holdings: Holdings, least: u64) -> (Size, Offer)? {
  var best: (Size, Offer)? = none, most = least
  for giver, tally in tallies {
    if tally.load > most and offer_of(tally.worker, holdings, tally.load - least) is some(offer) {
      best = (giver, offer)
      most = tally.load
    }
  }

  best
}

// Of a worker's shards that are lighter than the gap, returns the one that's nearest to half of it.
// A tie goes to the lower keys.
fn offer_of(worker: Worker, holdings: Holdings, gap: u64) -> Offer? {
  movable = holdings.iter().at_least((worker, 0, 0)).less_than((worker, gap, 0))
  var nearest = List<Offer>()
  if movable.at_least((worker, gap / 2 + 1, 0)).next() is some(above) {
    nearest.push((above.key.1, above.key.2))
  }

  if movable.less_than((worker, gap / 2 + 1, 0)).descending().next() is some(below) {
    first = movable.at_least((worker, below.key.1, 0)).next() else below
    nearest.push((first.key.1, first.key.2))
  }

  nearest.min_by(((load, at)) => (max(load, gap - load), at))
}
