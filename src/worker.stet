// The worker, which serves the panels while it polls the frames.
import cli
import error
import io
import logging
import net
import semaphore { Semaphore }
import tasks
import server/listener
import ./desk { ListTurns }
import ./holdings { Hold, is_in_place }
import ./ledger { Ledger, PollCount, Ties, default_stranded_after, is_restored }
import ./link { ControlLink, TcpLinks }
import ./plant { Plant, are_named_apart }
import ./reconciler { Reconciler }
import ./storage { SaveQueue, Saves, Storage }
import ./sweeper
import ./wire

pub type Period = Duration where it > 0s, "must be more than zero"

pub data Options {
  listen: net.Address,    // where the panels connect
  state: cli.File,        // the folder that keeps the holds
  pause: Period = 5s,     // the time between the end of one poll and the start of the next
  timeout: Period = 2s,   // how long a frame has to answer
  dry_run: Bool,          // report what would be reclaimed or swept, and don't do it
  drop_hold: List<Text>,  // give up this tie's hold, if the plant file has displaced it
  sweep: Bool,            // clear the output of each tie that's stranded at its source

  // how many polls in a row must find a crosspoint at just one end for a tie to be stranded
  stranded_after: PollCount = default_stranded_after,
}

pub Options is cli.Cli {
  state as "--state FOLDER", drop_hold as "--drop-hold TIE", stranded_after as "--stranded-after N"
}

// The saved holds whose ties have been renamed, removed or rewired, by the names that they had.
pub data Displaced { holds: Map<Text, Hold> }

// How a run ends. A stop may come before the worker has listened.
pub type Outcome = stopped | could_not_listen

// Runs until it's told to stop. Fails with Displaced, or if it can't use its folder.
pub fn run(wiring: Plant, options: Options) -> Outcome {
  proved require are_named_apart(wiring.ties)
  proved require not options.dry_run or options.drop_hold.is_empty()

  claim if options.dry_run { Ties.reclaim never called }
  claim if options.dry_run or not options.sweep { sweeper.sweep never called }
  claim never uses wire.dial except [link.fetch_report, link.send_clear]

  // So a start that's refused leaves the state file as it was.
  claim before Storage.write(_, _) { restore returned _ }
  claim before restore(given, _, may_drop, stranded_after) {
    given.ties == wiring.ties
      and may_drop == options.drop_hold
      and stranded_after == options.stranded_after
  }

  // It never ends well without writing the holds that it ended with.
  claim if succeeds { serve returned result }
  claim after serve(_, _, served) returned _ {
    fails or any Storage.save_at_stop(saved) returned _ { identical(saved, served) }
  }

  store = Storage { folder: options.state.path() }
  _lock = store.lock() catch io.Error { reason: :busy, .. } {
    fail error.other("another worker is using it")
  }

  with Ties = restore(wiring, store, options.drop_hold, options.stranded_after),
      ControlLink = TcpLinks { frames: wiring.frames },
      ListTurns = Semaphore.new(1),
      Saves = SaveQueue.new() {
    _ = store.save()  // So that a folder that can't be written is noticed now.
    outcome = serve(wiring, options, store)
    store.save_at_stop()
    outcome
  }
}

// `may_drop` names the ties whose holds are to be given up if they're displaced.
fn restore(wiring: Plant, store: Storage, may_drop: [Text], stranded_after: PollCount) -> Ledger {
  proved require are_named_apart(wiring.ties)

  claim if succeeds { result.stranded_after == stranded_after }

  // It refuses the plant just if a displaced hold wasn't named.
  claim every Storage.load(_) returned saved {
    succeeds == every name, hold in saved.holds {
      is_in_place(name, hold, wiring.ties) or may_drop.has(name)
    }
  }

  // The ledger has the plant's ties, each with the hold that was saved for it, unless that's
  // displaced.
  claim if succeeds { result.records.map(record => record.tie) == wiring.ties }
  claim if succeeds {
    any Storage.load(_) returned saved {
      result.next_ticket == saved.next_ticket and every record in result.records {
        if saved.holds.get(record.tie.name) is some(hold)
            and not is_in_place(record.tie.name, hold, wiring.ties) {
          record.hold is none
        } else {
          is_restored(record, saved)
        }
      }
    }
  }

  // No saved hold ends, or moves to another cable, unless it was named.
  claim if succeeds {
    every Storage.load(_) returned saved {
      every name, hold in saved.holds {
        may_drop.has(name) or any record in result.records {
          record.tie.name == name
            and record.hold?.ticket == hold.ticket
            and (hold.cable is none or hold.cable == record.tie.cable())
        }
      }
    }
  }

  var saved = store.load()
  displaced = saved.displaced(wiring.ties)
  named = Set.of(may_drop)
  if displaced.any((name, _) => not named.has(name)) { fail Displaced { holds: displaced } }

  for name, hold in displaced {
    logging.warn("dropped a displaced hold", [("tie", "{name}"), ("owner", "{hold.owner}")])
  }

  saved.holds.retain((name, _) => not displaced.has(name))
  Ledger.new(wiring.ties, saved, stranded_after)
}

fn serve(wiring: Plant, options: Options, store: Storage) -> Outcome {
  claim if options.dry_run { Ties.reclaim never called }
  claim if options.dry_run or not options.sweep { sweeper.sweep never called }

  var poller = Reconciler {
    frames: wiring.frames.map(frame => frame.name),
    timeout: options.timeout,
    storage: store,
    is_dry_run: options.dry_run,
    should_sweep: options.sweep,
  }

  // No tie is on offer until a poll has seen it. The listener isn't there yet to catch a stop.
  (_, signal) = tasks.race(() => poller.run_pass(), () => Signal.wait_for_term())
  if signal is :stop { return :stopped }

  // A task can't edit what it captures, so the later polls run on a copy of `poller`. It's made
  // after the first poll, so a frame that was silent then isn't logged as silent again.
  has_listened = listener.serve(
    options.listen.host,
    options.listen.port,
    desk.options,
    port => Console.line("listening on {options.listen.line_with_port(port)}"),
    connection => desk.handle_connection(edit connection, wiring.ties, store),
    desk.send_goodbye,
    background: () => (copy poller).keep_running(options.pause),
  )

  if has_listened { :stopped } else { :could_not_listen }
}
