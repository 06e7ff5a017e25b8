// Asks a frame for its live crosspoints, or to clear one, over its control link.
import error
import tasks
import ./plant { Connector, Frame, parse_connector }
import ./wire

// The connectors that are part of some live crosspoint. Each input has the outputs that it feeds.
pub data Report { outputs: Set<Connector> = Set(), inputs: Map<Connector, List<Connector>> = Map() }

pub fn Report.add(edit self, output: Connector, input: Connector) {
  _ = @outputs.add(output)
  @inputs.get_or_insert(input, []).push(output)
}

pub port ControlLink {
  poll(frame: Str) within forever -> answered(Report) | failed(reason: Text)
  clear(frame: Str, output: Connector) within forever
    -> cleared | refused(reply: Text) | unanswered(reason: Text) | unsent(reason: Text)
}

pub data TcpLinks { frames: List<Frame> }

pub TcpLinks is ControlLink {
  fn poll(self, name: Str) -> ControlLink.poll {
    claim never uses send_clear

    :answered(fetch_report(@frame_named(name))) catch e { :failed("{e}") }
  }

  fn clear(self, name: Str, output: Connector) -> ControlLink.clear {
    claim before send_clear(frame, sent) { frame.name == name and sent == output }

    var link = send_clear(@frame_named(name), output) catch e { return :unsent("{e}") }
    reply = link.next_line() catch e { return :unanswered("{e}") }
    if reply == "OK" { :cleared } else { :refused(reply) }
  }
}

fn TcpLinks.frame_named(self, name: Str) -> Frame {
  claim result.name == name and @frames.has(result)

  @frames.first_where(each => each.name == name) else panic("the frame is the plant's")
}

// Returns the connection that the reply will come on. Each CLEAR has a new one, since a frame may
// hang up as it refuses one.
fn send_clear(frame: Frame, output: Connector) -> wire.Wire {
  claim before wire.Wire.send(_, request) { request == "CLEAR {output}" }

  link = wire.dial(frame.peer())
  link.send("CLEAR {output}")
  link
}

// Anything short of a whole report from the right frame is a failure, because a crosspoint that
// was left out would make a live tie look unused. Each poll has a new connection, so that a late
// answer can't be taken for the next poll's.
fn fetch_report(frame: Frame) -> Report {
  claim before wire.Wire.send(_, request) { request == "POLL" }

  var link = wire.dial(frame.peer()), report = Report {}
  if link.ask("POLL") != "FRAME {frame.name}" { fail error.other("it didn't give this name") }
  loop {
    line = link.next_line()
    if line == "END" { return report }
    (output, input) = parse_crosspoint(line) else fail error.other("its report has a bad line")
    report.add(output, input)
  }
}

fn parse_crosspoint(line: Str) -> (Connector, Connector)? {
  ["XPT", output, input] = line.words().list() else return none
  (try parse_connector(output), try parse_connector(input))
}
