// Keeps the holds in a file, so that a restart doesn't hand out a tie that a salvo still has.
import io
import json
import logging
import semaphore { Semaphore }
import tasks
import ./holdings { Holdings }
import ./ledger { Ties }

// Saves take turns, or an older one could finish last and replace a newer one.
pub shared port Turns = Semaphore

// The ledger's holdings, as they were at some time after `Written.tick` returned `tick`.
pub data Reading { tick: Int, holdings: Frozen<Holdings> }

pub data Written { latest: Reading? = none, ticks: Int = 0 }

pub shared port OnDisk = Written { tick, has, read_after, set }

// Returns a higher number each time, to show whether a reading was made after a save was asked for.
fn Written.tick(edit self) -> Int {
  claim result == @ticks == old @ticks + 1 and identical(@latest, old @latest)

  @ticks += 1
  @ticks
}

fn Written.has(self, holdings: Frozen<Holdings>) -> Bool {
  claim result == (@latest is some(latest) and latest.holdings == holdings)

  @latest?.holdings == holdings
}

// Returns the holdings that are on the disk, if they were read from the ledger after `tick`.
fn Written.read_after(self, tick: Int) -> Frozen<Holdings>? {
  claim if result is some(holdings) {
    @latest is some(latest) and latest.tick > tick and identical(latest.holdings, holdings)
  }

  latest = try @latest
  if latest.tick > tick { latest.holdings } else { none }
}

fn Written.set(edit self, take reading: Reading?) {
  claim identical(@latest, old reading) and @ticks == old @ticks

  @latest = reading
}

fn read_ledger() -> Reading {
  claim before Ties.holdings() { OnDisk.tick called }
  claim OnDisk.tick.calls.size == 1 and OnDisk.tick returned result.tick

  Reading { tick: OnDisk.tick(), holdings: Frozen.of(Ties.holdings()) }
}

pub data Storage { folder: Path }

fn Storage.file(self) -> Path { "{@folder}/holds.json" }

// Creates the folder, and keeps other workers out of it for as long as the result lives.
pub fn Storage.lock(self) -> io.Lock {
  claim never uses files except [io.make_folders, io.lock]

  io.make_folders(@folder)
  io.lock("{@folder}/lock", 0s)
}

pub fn Storage.load(self) -> Holdings {
  // It starts afresh only if the file is missing, and otherwise returns what was written there.
  claim every io.read(_, _) failed problem { problem.reason is :missing or fails }
  claim if succeeds { io.read(@file()) called }
  claim if succeeds { io.read failed _ or json.decode_saved<Holdings> returned _ }
  claim every io.read(_, _) returned contents {
    every saved: Holdings {
      if json.spells(contents, saved) { succeeds and result == saved }
    }
  }

  // A fresh start is never silent.
  claim if succeeds { (logging.warn called) == (io.read failed _) }

  contents = io.read(@file()) catch io.Error { reason: :missing, .. } {
    logging.warn("starting with no saved holds")
    return Holdings.fresh()
  }

  json.decode_saved<Holdings>(contents)
}

// Whether the latest write put `holdings` in the state file, and synced it.
spec fn was_written(storage: Storage, holdings: Holdings) -> Bool {
  last io.save(path, contents, durable) returned _
    and path == storage.file()
    and json.spells(contents, holdings)
    and durable
}

fn Storage.write(self, reading: Reading) {
  // So `OnDisk` never names a version that the file may not have.
  claim before io.save(_, _, _) { last OnDisk.set(known) returned _ and known is none }
  claim before OnDisk.set(known) {
    if known is some(written) {
      identical(written, reading) and was_written(self, written.holdings.value)
    }
  }

  OnDisk.set(none)  // A write that fails may leave either version.
  io.save(@file(), json.encode(reading.holdings.value))
  OnDisk.set(reading)
}

// Whether another caller has read `holdings` from the ledger, and written them, since this call
// began.
spec fn was_shared(holdings: Frozen<Holdings>) -> Bool {
  any OnDisk.tick() returned asked_at {
    last OnDisk.read_after(asked_at) returned some(shared) and identical(shared, holdings)
  }
}

// Returns the ledger's holdings, as they were at some time during this call, once they're on the
// disk. Callers that queue up share one reading and one write, since each takes long on a large
// plant.
pub fn Storage.save(self) -> Frozen<Holdings> {
  claim if succeeds {
    was_shared(result) or last Ties.holdings returned taken and identical(taken, result.value)
  }

  claim if succeeds {
    was_shared(result)
      or was_written(self, result.value)
      or last OnDisk.has(known) returned true and identical(known, result)
  }

  claim before Storage.write(_, reading) {
    last read_ledger returned read and identical(read, reading)
  }

  asked_at = OnDisk.tick()
  semaphore.with_permit(Turns, () => {
    if OnDisk.read_after(asked_at) is some(shared) { return shared }
    reading = read_ledger()
    if not OnDisk.has(reading.holdings) { @write(reading) }
    reading.holdings
  })
}

// Leaves exactly the ledger's holdings in the state file, whatever has become of that file since
// the last save.
pub fn Storage.save_at_stop(self) {
  claim if succeeds { last Ties.holdings returned held and was_written(self, held) }

  semaphore.with_permit(Turns, () => @write(read_ledger()))
}

// Like `save`, but returns none for a failure. It logs that, unless a stop cut the save short,
// since the worker saves again as it stops, and reports it if that fails.
pub fn Storage.try_save(self) -> Frozen<Holdings>? {
  claim if result is some(holdings) {
    last Storage.save returned saved and identical(saved, holdings)
  } else {
    Storage.save failed _
  }

  @save() catch e {
    if not tasks.is_canceled() {
      logging.error("the holds weren't saved", [("reason", "{e}")])
    }

    return none
  }
}
