// The workers that hold the shards.

import ./directory { Worker }
import ./layout { Shard }
import ./limits { Amount, Load }

// Why a call about a worker failed. It has then changed nothing.
pub type WorkerError = already_added(Worker) | unknown(Worker) | last(Worker)

pub WorkerError is Shown {
  fn text(self) -> Text {
    match self {
      :already_added(worker) => "the map already has worker {worker}"
      :unknown(worker) => "the map has no worker {worker}"
      :last(worker) => "worker {worker} is the last one, so its shards have nowhere to go"
    }
  }
}

// How many shards a worker has, and their total load.
pub data WorkerLoad { worker: Worker, shard_count: Amount = 0, load: Load = Load {} }

fn WorkerLoad.gain(edit self, shard_load: Load) {
  @shard_count += 1
  @load = @load.plus(shard_load)
}

// Adds up each worker's shards, and returns the workers in number order.
internal fn loads_of<K: Key + Ordered + Copy + Owned>(
  workers: Set<Worker>,
  shards: [Shard<K>],
) -> List<WorkerLoad> {
  var totals = workers.keys().sorted().map(worker => WorkerLoad { worker })
  for shard in shards {
    worker = shard.worker else continue
    at = totals.partition_point(total => total.worker < worker)
    totals[at].gain(shard.load)
  }

  totals
}
