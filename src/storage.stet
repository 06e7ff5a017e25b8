// Keeps the holds in a file, so that a restart doesn't hand out a tie that a salvo still has.
import io
import json
import logging
import semaphore { Semaphore }
import ./ledger { Holdings, Ties }

// Saves take turns, or an older one could finish last and replace a newer one.
pub shared port Turns = Semaphore

pub data Written { latest: Holdings? = none }

pub shared port OnDisk = Written { has, set }

fn Written.has(self, holdings: Holdings) -> Bool { @latest == holdings }

fn Written.set(edit self, take holdings: Holdings?) { @latest = holdings }

pub data Storage { folder: Path }

fn Storage.file(self) -> Path { "{@folder}/holds.json" }

// Creates the folder, and keeps other workers out of it for as long as the result lives.
pub fn Storage.lock(self) -> io.Lock {
  io.make_folders(@folder)
  io.lock("{@folder}/lock", 0s)
}

pub fn Storage.load(self) -> Holdings {
  contents = io.read(@file()) catch io.Error { reason: :missing, .. } { return Holdings {} }
  json.decode_saved<Holdings>(contents)
}

// Returns once every change so far is on the disk. Callers that queue up share one write.
pub fn Storage.save(self) {
  semaphore.with_permit(Turns, () => {
    holdings = Ties.holdings()
    if OnDisk.has(holdings) { return }
    OnDisk.set(none)  // A save that fails may leave either version.
    io.save(@file(), json.encode(holdings))
    OnDisk.set(holdings)
  })
}

// Like `save`, but logs a failure and returns false.
pub fn Storage.try_save(self) -> Bool {
  claim if result { Storage.save returned _ }

  @save() catch e {
    logging.error("the holds weren't saved", [("reason", "{e}")])
    return false
  }

  true
}
