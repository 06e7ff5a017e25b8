// Answers the salvo panels, which ask for ties and give them back. README.md has the protocol.
import logging
import net
import semaphore { Semaphore }
import tasks
import server/listener
import ./holdings { Hold }
import ./ledger { Grant, Stranded, TieRecord, Ties }
import ./plant { Name, Tie }
import ./polls { Streak }
import ./storage { ReadingCount, Storage }
import ./wire { max_line_bytes }

pub const options: listener.Options = listener.Options {
  idle_timeout: forever,  // A panel may stay connected and silent between one salvo and the next.
  read_timeout: 60s,
  queues_new_callers: false,  // A new caller may have a RENEW, which can't wait for a rush to end.
}

pub shared port ListTurns = Semaphore

type Request =
  | hand_out(owner: Name, from: Text, to: Text)
  | renew(tie: Text, ticket: Int)
  | release(tie: Text, ticket: Int)
  | list
  | stranded

fn parse_request(line: [u8]) -> Request? {
  match (try line.utf8()).words().list() {
    ["TAKE", owner, from, to] => :hand_out(try Name.of(owner), from, to)
    ["RENEW", tie, ticket] => :renew(tie, try ticket.to_int())
    ["RELEASE", tie, ticket] => :release(tie, try ticket.to_int())
    ["LIST"] => :list
    ["STRANDED"] => :stranded
    else => none
  }
}

pub fn handle_connection(edit connection: listener.Connection, ties: [Tie], storage: Storage) {
  loop {
    connection.mark_idle()
    line = connection.read_line(max_line_bytes)

    // A bad line closes the connection, since the caller may be speaking some other protocol.
    request = parse_request(line) else return connection.send("ERROR bad request\n")
    connection.send("{answer(request, ties, storage)}\n")
    connection.flush()  // A grant that waited behind later requests could go stale.
  }
}

fn answer(request: Request, ties: [Tie], storage: Storage) -> Text {
  // No request crashes the worker, whatever state it started from. The exceptions only count saves
  // and polls, which start from 0 in each run.
  claim never panics except [ReadingCount.begin, Streak.size]

  // A slow salvo goes on air on the strength of this OK.
  claim if request is :renew(tie, ticket) {
    Ties.renew(tie, ticket) called and (result == "OK") == (Ties.renew(tie, ticket) returned true)
  }

  // So a panel is never told NONE while any tie is on offer, even a spare.
  claim if request is :hand_out(owner, from, to) and result == "NONE" {
    Ties.hand_out(owner, from, to) returned none
  }

  // No other request releases a hold, and this one releases only the hold that it names.
  claim before Ties.release(tie, ticket) { request == :release(tie, ticket) }

  match request {
    :hand_out(owner, from, to) => {
      if not ties.any(tie => tie.from == from and tie.to == to) {
        return "ERROR no tie runs that way"
      }

      answer_take(owner, from, to, storage)
    }
    :renew(tie, ticket) => if Ties.renew(tie, ticket) { "OK" } else { "LOST" }
    :release(tie, ticket) => {
      if not Ties.release(tie, ticket) { return "LOST" }
      _ = storage.try_save()  // If this is lost, the tie comes back as an orphan and is reclaimed.
      "OK"
    }
    :list => in_turn(listing)
    :stranded => in_turn(stranded_listing)
  }
}

// A list takes long to make on a large plant. So they're made one at a time, and new callers are
// let in between them.
fn in_turn(make_list: fn() -> Text) -> Text {
  semaphore.with_permit(ListTurns, () => {
    list = make_list()
    _ = tasks.yield_now()
    list
  }) catch _ {
    "ERROR the worker is stopping"  // Only a stop cancels the wait.
  }
}

// Why a TAKE gets no tie, and what the panel is told.
table Refusal    | reply: Str {
  none_on_offer  | "NONE"
  out_of_tickets | "ERROR the tickets have run out"
  not_saved      | "ERROR the hold wasn't saved"
  hold_ended     | "ERROR the hold ended while it was being saved"
  route_seen     | "ERROR a route was seen on the tie while the hold was being saved"
}

// How one try at a TAKE ends. It's `outranked` if a better tie came on offer during the save.
type Attempt = granted(Grant) | refused(Refusal) | outranked

// Starts over until a try is granted or refused, and returns the reply.
fn answer_take(owner: Name, from: Str, to: Str, storage: Storage) -> Text {
  // A grant is announced just if a try for this request made it, and no other reply looks like one.
  claim before announce(grant) { last hand_out(owner, from, to, _) returned :granted(grant) }
  claim after hand_out(_, _, _, _) returned :granted(_) { announce returned result }
  claim announce called or not result.starts_with("GRANT")

  // The panel gets NONE just if the ledger had no tie, and hears just when the tickets have run
  // out.
  claim (result == "NONE") == (Ties.hand_out(owner, from, to) returned none)
  claim (result == "ERROR the tickets have run out") == (Ties.hand_out(owner, from, to) failed _)

  loop {
    match hand_out(owner, from, to, storage) {
      :granted(grant) => return announce(grant)
      :refused(refusal) => return refusal.reply
      :outranked => {}
    }
  }
}

// Takes the best tie on offer, saves the hold, and checks that it still stands.
fn hand_out(owner: Name, from: Str, to: Str, storage: Storage) -> Attempt {
  // What's granted is the ledger's grant for this request, and a save has that very hold in it.
  claim if result is :granted(granted) {
    Ties.hand_out(owner, from, to) returned some(granted)
      and any Storage.save(_) returned saved {
        saved.holds.get(granted.tie.name)
          == Hold { owner, ticket: granted.ticket, cable: granted.tie.cable() }
      }
  }

  // The take comes first, then the save, and then the check that the hold stands and the tie
  // isn't withheld.
  claim before Storage.save(_) { Ties.hand_out returned some(_) }
  claim before Ties.confirm(_, _) { Storage.save returned _ }
  claim if result is :granted(granted) {
    last Ties.confirm(granted.tie.name, granted.ticket) returned :confirmed
  }

  // A tie that passes that check is granted, and any other is given back without being put on
  // offer.
  claim (result is :granted(_)) == (Ties.confirm returned :confirmed)
  claim after Ties.hand_out(_, _, _) returned some(grant) {
    result is :granted(_) | :refused(:hold_ended)
      or Ties.withdraw(grant.tie.name, grant.ticket) called
  }

  claim Ties.release never called
  claim (result is :outranked) == (Ties.confirm returned :outranked)
  claim (result is :refused(:none_on_offer)) == (Ties.hand_out(owner, from, to) returned none)
  claim (result is :refused(:out_of_tickets)) == (Ties.hand_out(owner, from, to) failed _)

  // A spare that's granted gets one warning, with its name and its owner. Nothing else gets any.
  claim warn_of_spare.calls.size <= 1
  claim (warn_of_spare called) == (result is :granted(granted) and granted.tie.spare)
  claim before warn_of_spare(name, holder) {
    holder == owner and last Ties.hand_out returned some(granted) and name == granted.tie.name
  }

  offered = Ties.hand_out(owner, from, to) catch _ { return :refused(:out_of_tickets) }
  grant = offered else return :refused(:none_on_offer)
  (tie, ticket) = (grant.tie.name, grant.ticket)
  saved = storage.try_save() else {
    Ties.withdraw(tie, ticket)
    return :refused(:not_saved)
  }

  if saved.holds.get(tie) != grant.hold(owner) { return :refused(:hold_ended) }

  // The salvo's time starts now, however long the save took.
  match Ties.confirm(tie, ticket) {
    :confirmed => {
      if grant.tie.spare { warn_of_spare(tie, owner) }
      :granted(grant)
    }
    :in_use => {
      Ties.withdraw(tie, ticket)
      :refused(:route_seen)
    }
    :outranked => {
      Ties.withdraw(tie, ticket)
      :outranked
    }
    :ended => :refused(:hold_ended)
  }
}

fn announce(grant: Grant) -> Text {
  "GRANT {grant.tie.name} {grant.ticket} {grant.tie.output} {grant.tie.input}"
}

fn warn_of_spare(tie: Str, owner: Str) {
  claim logging.warn.calls.size == 1

  logging.warn("spare granted", [("tie", "{tie}"), ("owner", "{owner}")])
}

fn listing() -> Text {
  now = Ties.snapshot()
  counts = now.counts()
  now.records.map(describe).join("") + "END {counts.free} free {counts.taken} taken"
}

fn describe(record: TieRecord) -> Text {
  if record.hold is some(hold) { return "TIE {record.tie.name} taken {hold.owner}\n" }
  "TIE {record.tie.name} {if record.is_withheld { "free withheld" } else { "free" }}\n"
}

fn stranded_listing() -> Text {
  found = Ties.stranded()
  found.map(describe_stranded).join("") + "END {found.size} stranded"
}

fn describe_stranded(found: Stranded) -> Text {
  frame = match found.route.end {
    :source => found.tie.from
    :destination => found.tie.to
  }

  outputs = found.route.outputs.map(output => "{output}").join(",")
  state = if found.owner is some(owner) { "taken {owner}" } else { "free" }
  "TIE {found.tie.name} {found.route.end.name} {frame} {outputs} {state}\n"
}

pub fn send_goodbye(socket: net.Conn, reason: listener.EndReason) {
  match reason {
    :full => _ = Net.write(socket, "ERROR too many connections\n")
    :too_long => _ = Net.write(socket, "ERROR bad request\n")
    :draining | :idle | :stopped(_) | :closed | :aborted => {}
  }
}
