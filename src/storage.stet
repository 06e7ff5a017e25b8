// Keeps the holds in a file, so that a restart doesn't hand out a tie that a salvo still has.
import io
import json
import logging
import semaphore { Semaphore }
import tasks
import ./holdings { Holdings }
import ./ledger { Ties }

// What the saves of one run share. `with Saves = SaveQueue.new()` provides the three ports below,
// which only work together.
pub port Saves {}
pub type SaveQueue { turns: Semaphore }

pub fn SaveQueue.new() -> SaveQueue { SaveQueue { turns: Semaphore.new(1) } }

pub SaveQueue is Saves {
  with Turns = copy @turns
  with Readings = ReadingCount {}
  with LastWrite = Written {}
}

// Saves take turns, or an older one could finish last and replace a newer one.
pub shared port Turns = Semaphore

// The ledger's holdings at one moment. Readings are numbered from 1 as they begin, so a save can
// tell whether one began after it joined the queue.
pub data Reading { number: Int, holdings: Frozen<Holdings> }

pub data ReadingCount { count: Int = 0 }

pub shared port Readings = ReadingCount { so_far, begin }

fn ReadingCount.so_far(self) -> Int {
  claim result == @count

  @count
}

// Returns the new reading's number.
fn ReadingCount.begin(edit self) -> Int {
  claim result == @count == old @count + 1

  @count += 1
  @count
}

fn read_ledger() -> Reading {
  claim before Ties.holdings() { Readings.begin called }
  claim Readings.begin.calls.size == 1 and Readings.begin returned result.number

  Reading { number: Readings.begin(), holdings: Frozen.of(Ties.holdings()) }
}

// The reading that the worker last put in the state file, or none if it can't be sure. It doesn't
// show that the file was since deleted or replaced.
pub data Written { reading: Reading? = none }

pub shared port LastWrite = Written { made_while_queued, is_up_to_date, set }

// Returns the holdings that were written, if they were read after a save joined the queue, and so
// have that save's change. `readings_before` is the count of readings as it joined.
fn Written.made_while_queued(self, readings_before: Int) -> Frozen<Holdings>? {
  claim if result is some(holdings) {
    @reading is some(last) and last.number > readings_before and identical(last.holdings, holdings)
  }

  last = try @reading
  if last.number > readings_before { last.holdings } else { none }
}

// Whether writing `holdings` would only repeat the last write.
fn Written.is_up_to_date(self, holdings: Frozen<Holdings>) -> Bool {
  claim result == (@reading is some(last) and last.holdings == holdings)

  @reading?.holdings == holdings
}

fn Written.set(edit self, take reading: Reading?) {
  claim identical(@reading, old reading)

  @reading = reading
}

pub data Storage { folder: Path }

fn Storage.file(self) -> Path { "{@folder}/holds.json" }

// Creates the folder, and keeps other workers out of it for as long as the result lives.
pub fn Storage.lock(self) -> io.Lock {
  claim never uses files except [io.make_folders, io.lock]

  io.make_folders(@folder)
  io.lock("{@folder}/lock", 0s)
}

pub fn Storage.load(self) -> Holdings {
  // It starts afresh only if the file is missing, and otherwise returns what was written there.
  claim every io.read(_, _) failed problem { problem.reason is :missing or fails }
  claim if succeeds { io.read(@file()) called }
  claim if succeeds { io.read failed _ or json.decode_saved<Holdings> returned _ }
  claim every io.read(_, _) returned contents {
    every saved: Holdings {
      if json.spells(contents, saved) { succeeds and result == saved }
    }
  }

  // A fresh start is never silent.
  claim if succeeds { (logging.warn called) == (io.read failed _) }

  contents = io.read(@file()) catch io.Error { reason: :missing, .. } {
    logging.warn("starting with no saved holds")
    return Holdings.fresh()
  }

  json.decode_saved<Holdings>(contents)
}

// Whether the latest write put `holdings` in the state file, and synced it.
spec fn was_written(storage: Storage, holdings: Holdings) -> Bool {
  last io.save(path, contents, durable) returned _
    and path == storage.file()
    and json.spells(contents, holdings)
    and durable
}

fn Storage.write(self, reading: Reading) {
  // So `LastWrite` never names a version that the file may not have.
  claim before io.save(_, _, _) { last LastWrite.set(known) returned _ and known is none }

  claim before LastWrite.set(known) {
    if known is some(written) {
      identical(written, reading) and was_written(self, written.holdings.value)
    }
  }

  LastWrite.set(none)  // A write that fails may leave either version.
  io.save(@file(), json.encode(reading.holdings.value))
  LastWrite.set(reading)
}

// Whether another caller has read `holdings` from the ledger, and written them, since this call
// began.
spec fn was_shared(holdings: Frozen<Holdings>) -> Bool {
  any Readings.so_far() returned readings_before {
    last LastWrite.made_while_queued(readings_before) returned some(shared)
      and identical(shared, holdings)
  }
}

// Returns the ledger's holdings, as they were at some time during this call, once they're on the
// disk.
pub fn Storage.save(self) -> Frozen<Holdings> {
  claim if succeeds {
    was_shared(result) or last Ties.holdings returned taken and identical(taken, result.value)
  }

  claim if succeeds {
    was_shared(result)
      or was_written(self, result.value)
      or last LastWrite.is_up_to_date(known) returned true and identical(known, result)
  }

  claim before Storage.write(_, reading) {
    last read_ledger returned read and identical(read, reading)
  }

  readings_before = Readings.so_far()
  semaphore.with_permit(Turns, () => {
    // Saves that queue up share one reading and one write, since each takes long on a large plant.
    if LastWrite.made_while_queued(readings_before) is some(shared) { return shared }

    // Every poll is followed by a save, and most polls change no hold.
    reading = read_ledger()
    if not LastWrite.is_up_to_date(reading.holdings) { @write(reading) }
    reading.holdings
  })
}

// Leaves exactly the ledger's holdings in the state file, whatever has become of that file since
// the last save.
pub fn Storage.save_at_stop(self) {
  claim if succeeds { last Ties.holdings returned held and was_written(self, held) }

  semaphore.with_permit(Turns, () => @write(read_ledger()))
}

// Like `save`, but returns none for a failure. It logs that, unless a stop cut the save short,
// since the worker saves again as it stops, and reports it if that fails.
pub fn Storage.try_save(self) -> Frozen<Holdings>? {
  claim if result is some(holdings) {
    last Storage.save returned saved and identical(saved, holdings)
  } else {
    Storage.save failed _
  }

  @save() catch e {
    if not tasks.is_canceled() {
      logging.error("the holds weren't saved", [("reason", "{e}")])
    }

    return none
  }
}
