// Time limits at one relay. `NextHop.send.calls` also lists the sends that Stet answers in the
// provider's place, so these tests go by what the provider itself was asked.
// They aren't in tests/, since a file there can't import proved.stet.
import net
import sim
import tasks
import ./forwarder { Endpoint, Header, HostId, NextHop, Outcome }
import ./proved { forward_with_limit }
import ./tests/lab { Send, endpoint_of, header_via, hex, standby_of, table_of, with_standby }

// A send that takes `forever` is stuck until it's interrupted.
data Reply { takes: Duration, answer: NextHop.send }

// Gives these replies in order, and takes any later message at once.
type SlowHops { replies: List<Reply>, asked: List<Send> = [] }

SlowHops is NextHop {
  fn send(edit self, host: Host, port: net.Port, message: [u8]) -> NextHop.send {
    reply = @replies.get(@asked.size) else Reply { takes: 0s, answer: :sent }
    @asked.push(Send { to: Endpoint { host, port }, message })
    if reply.takes > 0s { _ = tasks.sleep(reply.takes) }
    reply.answer
  }
}

fn stuck_then(answer: NextHop.send) -> Reply { Reply { takes: forever, answer } }

const one = endpoint_of(1)
const three = endpoint_of(3)
const three_b = standby_of(3)
const hosts = Map.of_pairs([(HostId(1), one), (HostId(3), with_standby(three, three_b))])

const arrived = hex("01 03 01 08 02 00000001 00 00000002 00 00000003 00 6869")
const leaving = hex("01 03 02 07 02 00000001 00 00000002 00 00000003 00 6869")
const notice = hex("01 02 01 01 04 00000002 00 00000001 00 03 00000003 6869")

fn message_to(to: Endpoint) -> Send { Send { to, message: leaving } }

test "a send that fails at its limit leads to the standby" {
  with NextHop = SlowHops { replies: [stuck_then(:failed)] } {
    expect forward_with_limit(2, hosts, arrived, 50ms) == :forwarded(3)
    expect NextHop.asked == [message_to(three), message_to(three_b)]
  }
}

test "if the standby fails at its limit too, the drop's notice is sent" {
  with NextHop = SlowHops { replies: [stuck_then(:failed), stuck_then(:failed)] } {
    expect forward_with_limit(2, hosts, arrived, 50ms) == :dropped(:send_failed(3), :sent)
    expect NextHop.asked
      == [message_to(three), message_to(three_b), Send { to: one, message: notice }]
  }
}

test "with no standby, a send that fails at its limit leads to the notice" {
  var no_standby = copy hosts
  no_standby[3] = three
  with NextHop = SlowHops { replies: [stuck_then(:failed)] } {
    expect forward_with_limit(2, no_standby, arrived, 50ms) == :dropped(:send_failed(3), :sent)
    expect NextHop.asked == [message_to(three), Send { to: one, message: notice }]
  }
}

test "a send that times out at its limit may have arrived, so nothing follows it" {
  with NextHop = SlowHops { replies: [stuck_then(:timed_out)] } {
    expect forward_with_limit(2, hosts, arrived, 50ms) == :unconfirmed(3)
    expect NextHop.asked == [message_to(three)]
  }
}

test "with a limit of zero the provider is never asked, but a delivery needs no send" {
  table = table_of([1, 2, 3, 4])
  with NextHop = SlowHops { replies: [] } {
    expect forward_with_limit(1, table, header_via([1, 2, 3]).encode("hi"), 0s) == :unconfirmed(2)
    expect forward_with_limit(1, table, header_via([1]).encode("hi"), 0s)
      == :delivered(header_via([1]), copy "hi".bytes)
    expect NextHop.asked == []
  }
}

test "a caller's deadline ends a stuck send, and the outcome is whatever the provider then says" {
  (answer, outcome) = each(
    (NextHop.send.timed_out, Outcome.unconfirmed(2)),
    (:canceled, :unconfirmed(2)),
    (:failed, :dropped(:send_failed(2), :not_owed)),
  )

  message = header_via([1, 2]).encode([])
  start = Clock.monotonic()
  with NextHop = SlowHops { replies: [stuck_then(answer)] } {
    expect tasks.limit_waits(1s, () => forwarder.forward(1, table_of([2]), message, NextHop.send))
      == outcome
  }

  expect Clock.monotonic() - start == 1s
}

test "the caller's own deadline ends the whole call, and the send that it cuts off is unconfirmed" {
  start = Clock.monotonic()
  with NextHop = SlowHops { replies: [stuck_then(:failed)] } {
    expect tasks.limit_waits(50ms, () => forwarder.forward(2, hosts, arrived, NextHop.send))
      == :unconfirmed(3)
    expect NextHop.asked == [message_to(three)]
  }

  expect Clock.monotonic() - start == 50ms
}

test "the caller's cancel or deadline cuts off the later sends, though each has its own limit" {
  // The caller gives up during the first endpoint's send or the standby's, which then fails.
  (patience, sends, outcome) = each(
    (20ms, 1, Outcome.unconfirmed(3)),
    (70ms, 2, Outcome.dropped(:send_failed(3), :unconfirmed)),
  )

  with NextHop = SlowHops { replies: [stuck_then(:failed), stuck_then(:failed)] } {
    expect outcome
      == if each(true, false) {
        tasks.limit_waits(patience, () => forward_with_limit(2, hosts, arrived, 50ms))
      } else {
        tasks.cancel_when(
          () => forward_with_limit(2, hosts, arrived, 50ms),
          () => { _ = tasks.sleep(patience) },
        )
      }

    expect NextHop.asked == [message_to(three), message_to(three_b)].first_items(sends)
  }
}

// Each send is quick, or takes most of the limit, or is stuck. Even a quick one has to wait, since
// a fake's instant :timed_out means "ask me again". A send only follows ones that failed, so
// `failures` and `last_answer` cover every run of answers.
test "a limit changes no send and no outcome, and each send waits for at most the limit" {
  sim.set_max_delay(0ms)
  failures = each(0..4)
  last_answer = each(NextHop.send.sent, :failed, :timed_out, :canceled, :malformed)
  answers = List.filled(failures, NextHop.send.failed) + [last_answer]
  waits = answers.map(_ => each(1ms, 40ms, forever))
  message = Header { ..Header.decode(arrived).0, budget: each(8, 0) }.encode("hi")
  var table = copy hosts
  table[1] = each(one, with_standby(one, standby_of(1)))
  table[3] = each(three, with_standby(three, three_b))

  var unhurried = SlowHops { replies: answers.map(answer => Reply { takes: 1ms, answer }) }
  outcome = with NextHop = edit unhurried { forwarder.forward(2, table, message, NextHop.send) }

  replies = List.filled_by(answers.size, i => Reply { takes: waits[i], answer: answers[i] })
  start = Clock.monotonic()
  with NextHop = SlowHops { replies } {
    expect forward_with_limit(2, table, message, 50ms) == outcome
    expect NextHop.asked == unhurried.asked
  }

  waited = waits.first_items(unhurried.asked.size).sum(wait => min(wait, 50ms).ms())
  expect Clock.monotonic() - start == Duration.from_ms(waited)
}
