// What the scenes in this folder share: starting and stopping the frames and the worker, and
// talking to them.
import net
import server/scenarios {
  HostProcess, becomes_true, close, connect_to, power_loss, set_disk_fault, start_command, wait,
  write_bytes,
}

// Sends a line on the named connection, and returns what comes back.
pub fn send(connection: Str, line: Str) -> Text {
  write_bytes(connection, "{line}\n", 1s).bytes().utf8_lossy()
}

// Starts the named frames, or all of them.
pub fn start_frames(names: Str = "") -> HostProcess {
  process = start_command("plant.json frames {names}".trim())
  expect becomes_true(1s, () => process.stdout().contains("listening"))
  connect_to_frames()
  process
}

// Each frame gets a connection of its own name. In a scene, stopping the worker hangs these up.
pub fn connect_to_frames() {
  ports: [(Str, net.Port)] = [("studio", 9401), ("core", 9402), ("playout", 9403)]
  for (name, port) in ports { connect_to(name, port) }
}

// Makes both crosspoints of a route over the tie at that output of studio.
pub fn build_route(output: Int) {
  expect send("studio", "CONNECT {output} 1") == "OK\n"
  expect send("core", "CONNECT {output} {output + 30}") == "OK\n"
}

pub fn clear_route(output: Int) {
  expect send("studio", "CLEAR {output}") == "OK\n" and send("core", "CLEAR {output}") == "OK\n"
}

pub fn is_sc1_fed() -> Bool { send("studio", "POLL").contains("XPT 31 ") }

pub const run_worker = "plant.json run --listen 127.0.0.1:9400 --state state"
pub const fresh_start = "warn: starting with no saved holds\n"

// Starts the worker, and connects a panel to it.
pub fn start_worker(flags: Str = "") -> HostProcess {
  process = start_command("{run_worker} {flags}".trim())
  expect becomes_true(5s, () => process.stdout() == "listening on 127.0.0.1:9400\n")
  connect_to("panel", 9400)
  process
}

// Sends a request on that panel's connection.
pub fn ask(line: Str) -> Text { send("panel", line).trim() }

// This assumes the default pause.
pub fn wait_for_polls(count: Int) { wait(5s * count) }

// Asks for a tie while the disk is slow, and calls `meanwhile` before the hold has been saved.
pub fn take_on_slow_disk(meanwhile: fn()) -> Text {
  set_disk_fault(:slow(2s))
  expect ask("TAKE news studio core") == ""
  meanwhile()
  write_bytes("panel", "", 1m).bytes().utf8_lossy().trim()
}

// Starts a worker that strands a tie after three polls. Between polls 1 and 2, news takes SC1,
// connects its source, and dies. Poll N is 5 * (N - 1) seconds after the start.
pub fn strand_sc1(flags: Str = "") -> HostProcess {
  process = start_worker("--stranded-after 3 {flags}")
  expect ask("TAKE news studio core") == "GRANT SC1 1 31 61"
  expect send("studio", "CONNECT 31 4") == "OK\n"
  wait(1s)
  process
}

pub type Stop = terminated | interrupted | terminated_while_frozen

// Tells the worker to stop, calls `meanwhile`, and returns the exit code if it ends in time.
pub fn stop(
  process: HostProcess,
  how: Stop = :terminated,
  patience: Duration = 5s,
  meanwhile: fn() = do_nothing,
) -> Int? {
  match how {
    :terminated => process.signal(:term)
    :interrupted => process.signal(:int)
    :terminated_while_frozen => {
      process.signal(:stop)
      process.signal(:term)
      wait(3s)  // So it wakes to find both the signal and the end of its pause.
      process.signal(:cont)
    }
  }

  meanwhile()
  process.wait_for_exit(patience)
}

pub fn do_nothing() {}

pub fn cut_power_and_restart() -> HostProcess {
  power_loss()
  close("panel")
  _ = start_frames()
  start_worker()
}
