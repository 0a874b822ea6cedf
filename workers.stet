// The workers that hold the shards.

import ./directory { Worker }

// Why a call about a worker failed. It has then changed nothing.
pub type WorkerError = already_added(Worker) | unknown(Worker)

pub WorkerError is Shown {
  fn text(self) -> Text {
    match self {
      :already_added(worker) => "the map already has worker {worker}"
      :unknown(worker) => "the map has no worker {worker}"
    }
  }
}
