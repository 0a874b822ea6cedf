// Which shards move, and where to. These only make plans, which the layout then carries out.

import sorted { SortedMap }
import ./directory { Worker }
import ./layout { Shard, loads_fit }
import ./limits { Amount, Measure }
import ./workers { WorkerLoad }

// The shard at this position goes to this worker.
pub data Move { at: Size, to: Worker }

pub spec fn Move.is_within(self, shard_count: Int, workers: [WorkerLoad]) -> Bool {
  @at < shard_count and any it in workers { it.worker == @to }
}

// What a worker has, by one measure, after the moves so far.
type Tally { worker: Worker, shard_count: Int, load: u64 }

spec fn are_for(tallies: [Tally], workers: [WorkerLoad]) -> Bool {
  tallies.size == workers.size and every at, tally in tallies { tally.worker == workers[at].worker }
}

fn tallies_of(workers: [WorkerLoad], measure: Measure) -> List<Tally> {
  workers.map(it => Tally {
    worker: it.worker,
    shard_count: it.shard_count,
    load: it.load.to_balance(measure),
  })
}

// Returns the position of the worker that receives the next shard.
fn least_loaded(tallies: [Tally]) -> Size? {
  try tallies.find_min_by(tally => (tally.load, tally.shard_count, tally.worker))
}

// Deals out a worker's shards to the others, heaviest first.
internal fn deal_out<K: Key + Ordered + Copy + Owned>(
  leaver: Worker,
  shards: [Shard<K>],
  others: [WorkerLoad],
) -> List<Move> {
  proved require others.size > 0 and loads_fit(shards)
  claim every move in result {
    move.is_within(shards.size, others) and shards[move.at].worker == leaver
  }

  claim every at, shard in shards {
    if shard.worker == leaver {
      any move in result { move.at == at }
    }
  }

  var leaving = List<(Amount, Size)>()
  for at, shard in shards {
    invariant leaving.sum(it => it.0) <= shards[..at].sum(it => it.load.weight)
    invariant every it in leaving { it.1 < at and shards[it.1].worker == leaver }
    invariant every i in 0..at {
      if shards[i].worker == leaver {
        any it in leaving { it.1 == i }
      }
    }

    if shard.worker == leaver { leaving.push((shard.load.weight, at)) }
  }

  leaving.sort_by(((weight, _)) => -weight)  // Those that tie stay in key order.
  var tallies = tallies_of(others, :weight), moves = List<Move>()
  for done, (weight, at) in leaving {
    invariant are_for(tallies, others) and moves.size == done
    invariant every tally in tallies {
      tally.load <= Int.max_value() + leaving[..done].sum(it => it.0)
    }

    invariant every i, move in moves {
      move.at == leaving[i].1 and move.is_within(shards.size, others)
    }

    edit receiver = tallies[least_loaded(tallies) else never]
    receiver.load += u64(weight)
    receiver.shard_count += 1
    moves.push(Move { at, to: receiver.worker })
  }

  moves
}

// The worker, load and position of each shard whose load is above 0. Keeping them in this order
// saves each move from reading all of the giver's shards.
type Holdings = SortedMap<(Worker, u64, Size), ()>

// Moves shards to the least loaded worker, until none may move or the moves are used up.
internal fn even_out<K: Key + Ordered + Copy + Owned>(
  shards: [Shard<K>],
  workers: [WorkerLoad],
  max_moves: Amount,
  measure: Measure,
) -> List<Move> {
  claim result.size <= max_moves and every move in result { move.is_within(shards.size, workers) }

  var holdings = Holdings.new()
  for at, shard in shards {
    invariant holdings.is_valid() and every held in holdings.entries() { held.key.2 < shards.size }

    load = shard.load.to_balance(measure)
    if load > 0 and shard.worker is some(worker) { _ = holdings.put((worker, load, at), ()) }
  }

  var tallies = tallies_of(workers, measure), moves = List<Move>()
  while moves.size < max_moves and least_loaded(tallies) is some(receiver) {
    invariant holdings.is_valid() and every held in holdings.entries() { held.key.2 < shards.size }
    invariant are_for(tallies, workers)
    invariant every tally in tallies { tally.shard_count >= -moves.size }
    invariant moves.size <= max_moves
      and every move in moves { move.is_within(shards.size, workers) }
    decreases max_moves - moves.size

    (giver, (load, at)) = best_offer(tallies, holdings, tallies[receiver].load) else break

    _ = holdings.remove((tallies[giver].worker, load, at))
    tallies[giver].load -= load
    tallies[giver].shard_count -= 1

    _ = holdings.put((tallies[receiver].worker, load, at), ())
    tallies[receiver].load += load
    tallies[receiver].shard_count += 1
    moves.push(Move { at, to: tallies[receiver].worker })
  }

  moves
}

// A shard's load and position.
type Offer = (u64, Size)

// Whether the worker has the shard, and would still have more than the receiver had without it.
spec fn Tally.can_spare(self, offer: Offer, holdings: Holdings, least: u64) -> Bool {
  holdings.has((@worker, offer.0, offer.1)) and least + offer.0 < @load
}

// Finds the most loaded worker that has a shard for a receiver with the least load. Returns its
// position, and that shard. The tallies are in number order, so a tie goes to the lower number.
fn best_offer(tallies: [Tally], holdings: Holdings, least: u64) -> (Size, Offer)? {
  proved require holdings.is_valid()
  claim if result is some((at, offer)) {
    at < tallies.size and tallies[at].can_spare(offer, holdings, least)
  }

  var best: (Size, Offer)? = none, most = least
  for giver, tally in tallies {
    if tally.load > most and offer_of(tally.worker, holdings, tally.load - least) is some(offer) {
      best = (giver, offer)
      most = tally.load
    }
  }

  best
}

// Of a worker's shards that are lighter than the gap, returns the one that's nearest to half of it.
// A tie goes to the lower keys.
fn offer_of(worker: Worker, holdings: Holdings, gap: u64) -> Offer? {
  proved require holdings.is_valid()
  claim if result is some((load, at)) { holdings.has((worker, load, at)) and load < gap }

  movable = holdings.iter().at_least((worker, 0, 0)).less_than((worker, gap, 0))
  var nearest = List<Offer>()
  if movable.at_least((worker, gap / 2 + 1, 0)).next() is some(above) {
    nearest.push((above.key.1, above.key.2))
  }

  if movable.less_than((worker, gap / 2 + 1, 0)).descending().next() is some(below) {
    first = movable.at_least((worker, below.key.1, 0)).next() else below
    nearest.push((first.key.1, first.key.2))
  }

  nearest.min_by(((load, at)) => (max(load, gap - load), at))
}
