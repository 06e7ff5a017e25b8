// tielines PLANT COMMAND
//
// Hands out a broadcast plant's tie lines, and reclaims the ones that no route uses any more.
import cli
import io
import semaphore
import settings
import system
import ./desk
import ./ledger { Ledger }
import ./link { ControlLink }
import ./plant { Plant }
import ./reconciler { Reconciler }
import ./simulator/frames
import ./simulator/panels
import ./storage { Storage, Written }
import ./sweeper
import ./worker

// The claims on these functions cover the whole program, since there's no way around them.
claim never uses Ledger.hand_out except [desk.hand_out]
claim never uses desk.hand_out except [desk.answer_take]
claim never uses desk.announce except [desk.answer_take]
claim never uses desk.warn_of_spare except [desk.hand_out]
claim never uses files except [files.read, Storage.lock, Storage.write]
claim never uses Storage.write except [Storage.save, Storage.save_at_stop]
claim never uses ControlLink except [reconciler.ask, sweeper.clear]
claim never uses ControlLink.poll except [reconciler.ask]
claim never uses ControlLink.clear except [sweeper.clear]
claim never uses link.send_clear except [sweeper.clear]
claim never uses sweeper.clear except [sweeper.sweep]
claim never uses Written.set except [Storage.write]

// A hold ends only by a reclaim, a sweep, a panel's release, or a TAKE that's refused.
claim never uses Ledger.reclaim except [reconciler.settle]
claim never uses Ledger.sweep except [sweeper.sweep]
claim never uses Ledger.release except [desk.answer]
claim never uses Ledger.withdraw except [desk.hand_out]

// All that the ledger knows comes from the state file, the panels and the frames' reports.
claim never uses Ledger.new except [worker.restore]
claim never uses Ledger.begin_poll except [Reconciler.run_pass]
claim never uses Ledger.heed except [reconciler.ask]
claim never uses Ledger.observe except [reconciler.settle]

// A save reads the ledger during its turn, so it can't replace a newer one.
claim before io.save(_, _, _) inside semaphore.with_permit { Ledger.holdings called }

// Hands out tie lines, and reclaims the ones that no route uses.
data Options {
  plant: cli.File,  // the JSON file that lists the frames and the ties
  command: Command,
}

type Command =
  | run(worker.Options)        // serve the panels, and reclaim orphaned ties
  | check                      // check the plant file
  | frames(names: List<Text>)  // simulate the named frames, or all of them
  | panels(panels.Options)     // simulate panels that fire salvos

Options is cli.Cli { plant as "PLANT", command as "COMMAND" }

fn load_plant() -> Plant {
  loaded = settings.load(() => settings.read_json<Plant>(cli.given<Options>().plant.path()))
  loaded.check()
  loaded
}

fn summarize(wiring: Plant) -> Text {
  sizes = "{wiring.frames.size.with_noun("frame")}, {wiring.ties.size.with_noun("tie")}"
  spares = wiring.ties.count(tie => tie.spare)
  if spares == 0 { sizes } else { "{sizes}, {spares.with_noun("spare")}" }
}

fn report(exit_code: u8, message: Str) -> u8 {
  io.report(exit_code, "tielines: {system.unquoted_line(message)}")
}

// This doesn't go by the log, which could lose some of a long list.
fn report_displaced(displaced: worker.Displaced) -> u8 {
  var text =
    "tielines: these ties are held, but the plant file has renamed, removed or rewired them:\n"
  for name, hold in displaced.holds {
    text.add("  {name}, held by {hold.owner}")
    if hold.cable is some(cable) {
      text.add(
        ", ran from output {cable.output} of {cable.from} to input {cable.input} of {cable.to}"
      )
    }

    text.add("\n")
  }

  text.add("To go on, put them back as they were, or give up each hold with --drop-hold TIE.")
  io.print_error(text)
  2
}

fn simulate_frames(wiring: Plant, names: [Text]) -> u8 {
  for name in names {
    if not wiring.frames.any(frame => frame.name == name) {
      return report(2, "no frame is named {name}")
    }
  }

  chosen = wiring.frames.filter(frame => names.is_empty() or names.has(frame.name))
  if frames.serve(chosen) { 0 } else { 1 }
}

fn main() -> u8 {
  options = cli.read<Options>("tielines") catch e { return cli.report(e) }
  wiring = load_plant() catch e { return report(2, "{e}") }

  match options.command {
    :run(chosen) if chosen.dry_run and not chosen.drop_hold.is_empty() =>
      cli.report(cli.invalid("tielines", "--drop-hold can't be used with --dry-run"))
    :run(chosen) => {
      outcome = worker.run(wiring, chosen) catch e {
        if e is worker.Displaced(displaced) { return report_displaced(displaced) }
        return report(1, "can't use the state in {chosen.state}: {e}")
      }

      match outcome {
        :stopped => 0
        :could_not_listen => 1
      }
    }
    :check => {
      Console.print(summarize(wiring))
      0
    }
    :frames(names) => simulate_frames(wiring, names)
    :panels(chosen) => {
      went_to_plan = panels.run(wiring, chosen) catch e { return report(2, "{e}") }
      if went_to_plan { 0 } else { 1 }
    }
  }
}
