// Answers the salvo panels, which ask for ties and give them back. README.md has the protocol.
import net
import server/listener
import ./ledger { Grant, Line, Ties }
import ./plant { Name, Tie }
import ./storage { Storage }
import ./wire { max_line_bytes }

// A panel may stay connected and silent between one salvo and the next.
pub const options: listener.Options = listener.Options { idle_timeout: forever, read_timeout: 60s }

type Request =
  | hand_out(owner: Name, from: Text, to: Text)
  | renew(tie: Text, ticket: Int)
  | release(tie: Text, ticket: Int)
  | list

fn parse_request(line: [u8]) -> Request? {
  match (try line.utf8()).words().list() {
    ["TAKE", owner, from, to] => :hand_out(try Name.of(owner), from, to)
    ["RENEW", tie, ticket] => :renew(tie, try ticket.to_int())
    ["RELEASE", tie, ticket] => :release(tie, try ticket.to_int())
    ["LIST"] => :list
    else => none
  }
}

pub fn handle_connection(edit connection: listener.Connection, ties: [Tie], storage: Storage) {
  loop {
    connection.mark_idle()
    line = connection.read_line(max_line_bytes)

    // A bad line closes the connection, since the caller may be speaking some other protocol.
    request = parse_request(line) else return connection.send("ERROR bad request\n")
    connection.send("{answer(request, ties, storage)}\n")
    connection.flush()  // A grant that waited behind later requests could go stale.
  }
}

fn answer(request: Request, ties: [Tie], storage: Storage) -> Text {
  match request {
    :hand_out(owner, from, to) => {
      if not ties.any(tie => tie.from == from and tie.to == to) {
        return "ERROR no tie runs that way"
      }

      hand_out(owner, from, to, storage)
    }
    :renew(tie, ticket) => if Ties.renew(tie, ticket) { "OK" } else { "LOST" }
    :release(tie, ticket) => {
      if not Ties.release(tie, ticket) { return "LOST" }
      _ = storage.try_save()  // If this is lost, the tie comes back as an orphan and is reclaimed.
      "OK"
    }
    :list => listing()
  }
}

fn hand_out(owner: Name, from: Str, to: Str, storage: Storage) -> Text {
  claim before announce(_) {
    Storage.try_save returned true and last Ties.confirm returned :confirmed
  }

  claim Ties.release never called  // That would put the tie on offer, whatever the polls have seen.

  grant = Ties.hand_out(owner, from, to) else return "NONE"
  if not storage.try_save() {
    Ties.withdraw(grant.tie.name, grant.ticket)
    return "ERROR the hold wasn't saved"
  }

  // The salvo's time starts now, however long the save took.
  match Ties.confirm(grant.tie.name, grant.ticket) {
    :confirmed => announce(grant)
    :in_use => {
      Ties.withdraw(grant.tie.name, grant.ticket)
      "ERROR a route was seen on the tie while the hold was being saved"
    }
    :ended => "ERROR the hold ended while it was being saved"
  }
}

fn announce(grant: Grant) -> Text {
  "GRANT {grant.tie.name} {grant.ticket} {grant.tie.output} {grant.tie.input}"
}

fn listing() -> Text {
  now = Ties.snapshot()
  counts = now.counts()
  now.lines.map(describe).join("") + "END {counts.free} free {counts.taken} taken"
}

fn describe(line: Line) -> Text {
  if line.hold is some(hold) { return "TIE {line.tie.name} taken {hold.owner}\n" }
  "TIE {line.tie.name} {if line.is_clear { "free" } else { "free withheld" }}\n"
}

pub fn send_goodbye(socket: net.Conn, reason: listener.EndReason) {
  match reason {
    :full => _ = Net.write(socket, "ERROR too many connections\n")
    :too_long => _ = Net.write(socket, "ERROR bad request\n")
    :draining | :idle | :stopped(_) | :closed | :aborted => {}
  }
}
