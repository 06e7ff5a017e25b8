// The calling end of a connection that carries lines of text.
import error
import net
import settings
import streams

// No line that this program reads, from a frame or a panel or as one, comes near this.
pub const max_line_bytes = 512

pub type Wire { connection: net.Conn, lines: streams.LineReader }

pub fn dial(peer: settings.Peer) -> Wire {
  Wire {
    connection: net.connect(peer.host, peer.port),
    lines: streams.LineReader.new_fail_fast(max_line_bytes),
  }
}

pub fn Wire.send(self, request: Str) { @connection.add("{request}\n") }

// Sends a line, and returns the first line of the reply.
pub fn Wire.ask(edit self, request: Str) -> Text {
  @send(request)
  @next_line()
}

pub fn Wire.next_line(edit self) -> Text {
  if not @connection.next_line(edit @lines) { fail error.other("it closed the connection") }
  @lines.line().utf8_lossy()
}
