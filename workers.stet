// The workers that hold the shards.

import ./directory { Worker }
import ./layout { Shard, loads_fit }
import ./limits { Amount, Load }

// Why a call about a worker failed. It has then changed nothing.
pub type WorkerError = already_added(Worker) | unknown(Worker) | last(Worker)

pub WorkerError is Shown {
  fn text(self) -> Text {
    match self {
      :already_added(worker) => "the map already has worker {worker}"
      :unknown(worker) => "the map has no worker {worker}"
      :last(worker) => "worker {worker} is the last one, so its shards have nowhere to go"
    }
  }
}

// How many shards a worker has, and their total load.
pub data WorkerLoad { worker: Worker, shard_count: Amount = 0, load: Load = Load {} }

// Whether this is the count and the load of just those shards that are on the worker.
pub spec fn WorkerLoad.sums_up<K: Key + Ordered + Copy + Owned>(self, shards: [Shard<K>]) -> Bool {
  @shard_count == shards.count(it => it.worker == @worker)
    and @load.weight == shards.sum(it => if it.worker == @worker { it.load.weight } else { 0 })
    and @load.traffic == shards.sum(it => if it.worker == @worker { it.load.traffic } else { 0 })
    and @load.last_traffic
      == shards.sum(it => if it.worker == @worker { it.load.last_traffic } else { 0 })
}

// Whether the list has just these workers, in number order.
pub spec fn are_listed_in(workers: Set<Worker>, totals: [WorkerLoad]) -> Bool {
  (every worker in workers {
    any total in totals { total.worker == worker }
  })
    and every at, total in totals {
      workers.has(total.worker) and every i in 0..at { totals[i].worker < total.worker }
    }
}

// Adds up each worker's shards, and returns the workers in number order.
internal fn loads_of<K: Key + Ordered + Copy + Owned>(
  workers: Set<Worker>,
  shards: [Shard<K>],
) -> List<WorkerLoad> {
  proved require loads_fit(shards)
  proved require every shard in shards {
    if shard.worker is some(worker) { workers.has(worker) }
  }

  claim are_listed_in(workers, result) and every total in result { total.sums_up(shards) }

  var totals = workers.keys().sorted().map(worker => WorkerLoad { worker })
  for done, shard in shards {
    invariant are_listed_in(workers, totals)
    invariant every total in totals { total.sums_up(shards[..done]) }

    worker = shard.worker else continue
    edit total = totals[totals.partition_point(other => other.worker < worker)]
    prove loads_fit(shards[..done + 1])
    prove total.sums_up(shards[..done])
    prove total.load.weight <= shards[..done].sum(it => it.load.weight)
    prove total.load.traffic <= shards[..done].sum(it => it.load.traffic)
    prove total.load.last_traffic <= shards[..done].sum(it => it.load.last_traffic)
    prove total.load.can_take(shard.load)
    total.shard_count += 1
    total.load = total.load.plus(shard.load)
  }

  totals
}
