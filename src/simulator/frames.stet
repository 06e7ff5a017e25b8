// Simulated router frames, each of which answers on its own control link.
import settings
import tasks
import server/listener
import ../plant { Connector, Frame, parse_connector }
import ../wire { max_line_bytes }

// The input that feeds each output.
type Matrix { sources: Map<Connector, Connector> = Map() }

shared port Crosspoints = Matrix { connect, clear, listing }

fn Matrix.connect(edit self, output: Connector, input: Connector) { @sources[output] = input }

fn Matrix.clear(edit self, output: Connector) { _ = @sources.swap_remove(output) }

fn Matrix.listing(self) -> Text {
  @sources.map((output, input) => "XPT {output} {input}\n").join("")
}

// Carries out a command and returns the reply, or none if the line isn't a command.
fn answer(name: Str, line: [u8]) -> Text? {
  match (try line.utf8()).words().list() {
    ["POLL"] => return "FRAME {name}\n{Crosspoints.listing()}END\n"
    ["CONNECT", output, input] => {
      Crosspoints.connect(try parse_connector(output), try parse_connector(input))
    }
    ["CLEAR", output] => Crosspoints.clear(try parse_connector(output))
    else => return none
  }

  "OK\n"
}

fn handle_connection(edit connection: listener.Connection, name: Str) {
  loop {
    connection.mark_idle()
    line = connection.read_line(max_line_bytes)
    reply = answer(name, line) else return connection.send("ERROR bad command\n")
    connection.send(reply)
  }
}

fn serve_one(frame: Frame) -> Bool {
  (host, port) = settings.parse_address(frame.address) else panic("the plant was checked")
  with Crosspoints = Matrix {} {
    listener.serve(
      host,
      port,
      listener.Options {},
      _ => Console.line("frame {frame.name} is listening on {frame.address}"),
      connection => handle_connection(edit connection, frame.name),
      (_, _) => {},
    )
  }
}

// Runs the frames until SIGTERM. If one can't listen, it stops the rest and returns false.
pub fn serve(frames: [Frame]) -> Bool {
  outcomes = tasks.map(frames, frame => {
    has_listened = serve_one(frame)
    if not has_listened { tasks.cancel_siblings() }
    has_listened
  })

  not outcomes.has(false)
}
