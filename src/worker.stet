// The worker, which serves the panels while it polls the frames.
import cli
import net
import server/listener
import ./desk
import ./ledger { Ledger, Ties }
import ./link { ControlLink, TcpLinks }
import ./plant { Plant }
import ./reconciler { Reconciler }

pub type Period = Duration where it > 0s, "must be more than zero"

pub data Options {
  listen: net.Address,   // where the panels connect
  pause: Period = 5s,    // the time between the end of one poll and the start of the next
  timeout: Period = 2s,  // how long a frame has to answer
  dry_run: Bool,         // report the orphans, and don't reclaim them
}

pub Options is cli.Cli

// Runs until SIGTERM. Returns false if it couldn't listen.
pub fn run(wiring: Plant, options: Options) -> Bool {
  var poller = Reconciler {
    frames: wiring.frames.map(frame => frame.name),
    timeout: options.timeout,
    is_dry_run: options.dry_run,
  }

  with Ties = Ledger.new(wiring.ties), ControlLink = TcpLinks { frames: wiring.frames } {
    poller.run_pass()  // No tie is on offer until a poll has seen it.
    listener.serve(
      options.listen.host,
      options.listen.port,
      desk.options,
      port => Console.line("listening on {options.listen.line_with_port(port)}"),
      connection => desk.handle_connection(edit connection, wiring.ties),
      desk.send_goodbye,
      background: () => (copy poller).keep_running(options.pause),
    )
  }
}
