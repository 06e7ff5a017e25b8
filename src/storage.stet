// Keeps the holds in a file, so that a restart doesn't hand out a tie that a salvo still has.
import io
import json
import logging
import semaphore { Semaphore }
import tasks
import ./ledger { Holdings, Ties }

// Saves take turns, or an older one could finish last and replace a newer one.
pub shared port Turns = Semaphore

pub data Written { latest: Holdings? = none }

pub shared port OnDisk = Written { has, set }

fn Written.has(self, holdings: Holdings) -> Bool {
  claim result == (@latest is some(latest) and latest == holdings)

  @latest == holdings
}

fn Written.set(edit self, take holdings: Holdings?) {
  claim identical(@latest, old holdings)

  @latest = holdings
}

pub data Storage { folder: Path }

fn Storage.file(self) -> Path { "{@folder}/holds.json" }

// Creates the folder, and keeps other workers out of it for as long as the result lives.
pub fn Storage.lock(self) -> io.Lock {
  claim never uses files except [io.make_folders, io.lock]

  io.make_folders(@folder)
  io.lock("{@folder}/lock", 0s)
}

pub fn Storage.load(self) -> Holdings {
  // It starts afresh only if the file is missing, and otherwise returns what was written there.
  claim every io.read(_, _) failed problem { problem.reason is :missing or fails }
  claim if succeeds { io.read(@file()) called }
  claim if succeeds { io.read failed _ or json.decode_saved<Holdings> returned _ }
  claim every io.read(_, _) returned contents {
    every saved: Holdings {
      if json.spells(contents, saved) { succeeds and result == saved }
    }
  }

  // A fresh start is never silent.
  claim if succeeds { (logging.warn called) == (io.read failed _) }

  contents = io.read(@file()) catch io.Error { reason: :missing, .. } {
    logging.warn("starting with no saved holds")
    return Holdings.fresh()
  }

  json.decode_saved<Holdings>(contents)
}

// Whether the latest write put `holdings` in the state file, and synced it.
spec fn was_written(storage: Storage, holdings: Holdings) -> Bool {
  last io.save(path, contents, durable) returned _
    and path == storage.file()
    and json.spells(contents, holdings)
    and durable
}

fn Storage.write(self, holdings: Holdings) {
  // So `OnDisk` never names a version that the file may not have.
  claim before io.save(_, _, _) { last OnDisk.set(known) returned _ and known is none }
  claim before OnDisk.set(known) {
    if known is some(written) { was_written(self, written) }
  }

  OnDisk.set(none)  // A write that fails may leave either version.
  io.save(@file(), json.encode(holdings))
  OnDisk.set(holdings)
}

// Returns the ledger's holdings, once they're on the disk. Callers that queue up share one write.
pub fn Storage.save(self) -> Holdings {
  claim if succeeds {
    last Ties.holdings returned taken and identical(taken, result)
  }

  claim if succeeds {
    was_written(self, result) or last OnDisk.has(known) returned true and identical(known, result)
  }

  semaphore.with_permit(Turns, () => {
    holdings = Ties.holdings()
    if not OnDisk.has(holdings) { @write(holdings) }
    holdings
  })
}

// Leaves exactly the ledger's holdings in the state file, whatever has become of that file since
// the last save.
pub fn Storage.save_at_stop(self) {
  claim if succeeds { last Ties.holdings returned held and was_written(self, held) }

  semaphore.with_permit(Turns, () => @write(Ties.holdings()))
}

// Like `save`, but returns none for a failure. It logs that, unless a stop cut the save short,
// since the worker saves again as it stops, and reports it if that fails.
pub fn Storage.try_save(self) -> Holdings? {
  claim if result is some(holdings) {
    last Storage.save returned saved and identical(saved, holdings)
  } else {
    Storage.save failed _
  }

  @save() catch e {
    if not tasks.is_canceled() {
      logging.error("the holds weren't saved", [("reason", "{e}")])
    }

    return none
  }
}
