import fake_net
import net
import tasks

with fake_net

// Runs `call` against a frame that expects `request`, sends `reply`, and closes the connection
// after `linger`.
fn with_frame<T: Owned>(
  request: Str,
  reply: Str,
  linger: Duration,
  call: concurrent fn(TcpLinks) -> T,
) -> T {
  socket = net.listen("127.0.0.1", 9401)
  frames = [Frame { name: "a", address: "127.0.0.1:9401" }]
  tasks.cancel_when(
    () => tasks.limit_waits(2s, () => call(TcpLinks { frames })),
    () => {
      if socket.next_client() is :ok(client) {
        expect client.next() == copy request.bytes
        if not reply.is_empty() { client.add(reply) }
        _ = tasks.sleep(linger)
      }

      _ = tasks.sleep(forever)
    },
  )
}

fn poll_frame_that_sends(reply: Str, linger: Duration = 0s) -> ControlLink.poll {
  with_frame("POLL\n", reply, linger, links => with ControlLink = links { ControlLink.poll("a") })
}

fn clear_on_frame_that_sends(reply: Str, linger: Duration = 0s) -> ControlLink.clear {
  with_frame("CLEAR 31\n", reply, linger, links => with ControlLink = links {
    ControlLink.clear("a", 31)
  })
}

test "a whole report lists the connectors in use, and what each input feeds" {
  expect poll_frame_that_sends("FRAME a\r\nXPT 11 1\r\nXPT 12 1\r\nEND\r\n")
    == :answered(Report { outputs: Set.of([11, 12]), inputs: Map.of_pairs([(1, [11, 12])]) })
}

test "a report that's cut short, damaged or from another frame is no answer" {
  reply = each(
    "",
    "FRAME a\nXPT 11 1\n",
    "FRAME a\nXPT 11 1\nEN",
    "FRAME a\nXPT 11\nEND\n",
    "FRAME a\nXPT 11 70000\nEND\n",
    "FRAME b\nEND\n",
    "END\n",
  )

  expect poll_frame_that_sends(reply) is :failed(_)
}

test "a frame that hangs partway gives no answer" {
  expect poll_frame_that_sends("FRAME a\nXPT 11 1\n", linger: 1h) is :failed(_)
}

test "a CLEAR is refused by any line but OK" {
  reply = each("OKAY", "ERROR locked")
  expect clear_on_frame_that_sends("{reply}\n") == :refused(reply)
}

test "a CLEAR is unanswered if the frame hangs, or hangs up, before a whole line" {
  expect clear_on_frame_that_sends(each("", "OK"), linger: each(0s, 1h)) is :unanswered(_)
}

test "a CLEAR isn't sent to a frame that refuses the connection" {
  with ControlLink = TcpLinks { frames: [Frame { name: "a", address: "127.0.0.1:9401" }] } {
    expect ControlLink.clear("a", 31) is :unsent(_)
  }
}

test "a frame's OK to a CLEAR is the end of it" {
  expect clear_on_frame_that_sends("OK\r\n", linger: 1h) is :cleared
}
