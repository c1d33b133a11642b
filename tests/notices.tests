// Notices, first at one relay and then along whole routes.
import forwarder {
  Header, HostId, HostTable, Journey, NextHop, Notice, NoticeJourney, NoticeReason, NoticeStatus,
  Outcome,
}
import ./lab {
  Send, dialed, endpoint_of, header_via, hex, journey_of, learns, sends, start_lab, table_of,
  take_down,
}

with forwarder

fn outcome_at(id: HostId, message: [u8]) -> Outcome {
  forwarder.forward(id, start_lab(), message, NextHop.send)
}

fn to_unknown_host(flags: Str) -> List<u8> {
  hex("01 04 02 06 {flags} 00000001 00 00000002 01 00000003 00 00000009 00 6869")
}

test "a drop for an unknown host sends a notice back, with no mark and no rules" {
  expect outcome_at(3, to_unknown_host("03")) == :dropped(:unknown_host(9), :sent)

  notice = hex("01 03 01 02 04 00000003 00 00000002 00 00000001 00 02 00000009 6869")
  expect sends() == [Send { to: endpoint_of(2), message: notice }]
}

test "the mark and the strip of a send that fails leave no trace in its notice" {
  hosts = start_lab()
  take_down([endpoint_of(3)])
  arrived = hex("01 04 01 07 02 00000001 00 00000002 03 00000003 00 00000004 00 6869")
  expect forwarder.forward(2, hosts, arrived, NextHop.send) == :dropped(:send_failed(3), :sent)

  leaving = hex("01 03 02 06 03 00000001 00 00000002 03 00000003 00 6869")
  notice = hex("01 02 01 01 04 00000002 00 00000001 00 03 00000003 6869")
  expect sends()
    == [Send { to: endpoint_of(3), message: leaving }, Send { to: endpoint_of(1), message: notice }]
}

test "a notice for the relay itself goes through the table like any other" {
  arrived = hex("01 03 01 07 02 00000002 00 00000002 00 00000009 00 6869")
  expect forwarder.forward(2, table_of([1, 3, 4]), arrived, NextHop.send)
    == :dropped(:unknown_host(9), :not_sent)
  expect NextHop.send never called

  expect outcome_at(2, arrived) == :dropped(:unknown_host(9), :sent)
  notice = hex("01 02 01 01 04 00000002 00 00000002 00 02 00000009 6869")
  expect sends() == [Send { to: endpoint_of(2), message: notice }]
}

test "no notice is owed for a message that doesn't ask, for a notice, or for one that says both" {
  for flags in ["00", "01", "04", "05"] {
    expect outcome_at(3, to_unknown_host(flags)) == :dropped(:unknown_host(9), :not_owed)
  }

  expect outcome_at(3, to_unknown_host("06")) == :dropped(:malformed(:unknown_flags(6)), :not_owed)
  expect NextHop.send never called
}

test "no notice is owed for the wrong host, a pointer past the end or a header that's cut short" {
  header = header_via([1, 2, 3], pointer: 1, kind: :asks_for_notice)
  past = Header { ..header, pointer: 3 }
  expect outcome_at(3, header.encode("hi")) == :dropped(:wrong_host(2), :not_owed)
  expect outcome_at(3, past.encode("hi")) == :dropped(:pointer_past_end, :not_owed)
  expect outcome_at(2, header.encode([])[..19]) == :dropped(:malformed(:truncated), :not_owed)
  expect NextHop.send never called
  expect past.way_back() is none
}

test "a sender owes itself no notice" {
  spent = header_via([1, 2], budget: 0, kind: :asks_for_notice)
  expect outcome_at(1, spent.encode("hi")) == :dropped(:budget_spent, :not_owed)
  expect outcome_at(1, header_via([1, 9], kind: :asks_for_notice).encode("hi"))
    == :dropped(:unknown_host(9), :not_owed)
  expect NextHop.send never called

  NextHop.send.answer_next(:failed)
  expect outcome_at(1, header_via([1, 2], kind: :asks_for_notice).encode("hi"))
    == :dropped(:send_failed(2), :not_owed)
  expect NextHop.send.calls.size == 1
}

fn at_third_of_four() -> List<u8> {
  header_via([1, 2, 3, 4], pointer: 2, kind: :asks_for_notice).encode("hi")
}

test "an unconfirmed send owes no notice" {
  NextHop.send.answer_next(each(:timed_out, :canceled, :malformed))
  expect outcome_at(3, at_third_of_four()) == :unconfirmed(4)
  expect NextHop.send.calls.size == 1
}

test "a drop keeps its own reason whatever becomes of the notice, which isn't tried again" {
  (answer, status) = each(
    (NextHop.send.sent, NoticeStatus.sent),
    (NextHop.send.failed, NoticeStatus.not_sent),
    (NextHop.send.timed_out, NoticeStatus.unconfirmed),
    (NextHop.send.canceled, NoticeStatus.unconfirmed),
    (NextHop.send.malformed, NoticeStatus.unconfirmed),
  )

  NextHop.send.answer_next(:failed)
  NextHop.send.answer_next(answer)
  expect outcome_at(3, at_third_of_four()) == :dropped(:send_failed(4), status)
  expect dialed() == [endpoint_of(4), endpoint_of(2)]
  expect sends()[1].message
    == hex("01 03 01 02 04 00000003 00 00000002 00 00000001 00 03 00000004 6869")
}

test "a notice isn't sent if its next host isn't in the table" {
  expect forwarder.forward(3, HostTable(), at_third_of_four(), NextHop.send)
    == :dropped(:unknown_host(4), :not_sent)
  expect NextHop.send never called
}

test "a notice has at most 16 bytes of the payload, so it's at most 5 longer than the message" {
  payload = List.filled_by(each(0, 1, 15, 16, 17, 1000), i => u8(i % 251))
  message = header_via([1, 2], budget: 0, pointer: 1, kind: :asks_for_notice).encode(payload)
  expect outcome_at(2, message) == :dropped(:budget_spent, :sent)

  notice = hex("01 02 01 01 04 00000002 00 00000001 00 01 00000002") + payload.first_items(16)
  expect sends() == [Send { to: endpoint_of(1), message: notice }]
  expect notice.size <= message.size + 5
}

test "at its destination a notice is read, and isn't delivered" {
  (code, reason) = each(
    ("01", NoticeReason.budget_spent),
    ("02", NoticeReason.unknown_host),
    ("03", NoticeReason.send_failed),
  )

  expect outcome_at(1, hex("01 02 01 01 04 00000002 00 00000001 00 {code} 00000004"))
    == :notice(Notice { dropped_by: 2, reason, host_id: 4, excerpt: [] })
  expect NextHop.send never called
}

test "a notice is read as it stands, with marks and with more bytes than a relay would send" {
  excerpt = List.filled_by(17, i => u8(i))
  header = hex("01 03 02 01 {each("04", "05")} fffffffe 00 00000002 00 00000001 03")
  expect outcome_at(1, header + hex("01 0a0b0c0d") + excerpt) == :notice(Notice {
    dropped_by: 0xffff_fffe,
    reason: :budget_spent,
    host_id: 0x0a0b0c0d,
    excerpt,
  })
}

test "a notice that's too short or has an unknown reason is dropped, but only where it ends" {
  route = "00000002 00 00000001 00"
  payload = each("", "03 000000", "04 00000004", "00 00000004")
  expect outcome_at(1, hex("01 02 01 01 04 {route} {payload}"))
    == :dropped(:unreadable_notice, :not_owed)
  expect outcome_at(1, hex("01 02 01 00 04 {route} {payload}"))
    == :dropped(:budget_spent, :not_owed)
  expect NextHop.send never called

  expect outcome_at(2, hex("01 02 00 02 04 {route} {payload}")) == :forwarded(1)
  expect NextHop.deliveries.map(delivery => (delivery.to, delivery.message))
    == [(endpoint_of(1), hex("01 02 01 01 04 {route} {payload}"))]
}

// Journeys of messages that ask for a notice, and of the notices that come back.

fn were_sends_to(ids: [HostId]) -> Bool { dialed() == ids.map(id => endpoint_of(id)) }

fn journey_with_budget(budget: u8) -> Journey {
  journey_of(start_lab(), header_via([1, 2, 3, 4], budget, kind: :asks_for_notice))
}

test "the sender learns where the budget ran out" {
  budget = each(u8(1), 2, 3)
  relay = HostId(budget) + 1
  journey = journey_with_budget(budget)
  expect journey.reached.last() == relay and journey.ending == :dropped(:budget_spent, :sent)

  way_back: List<HostId> = [3, 2, 1]
  expect journey.notice == NoticeJourney {
    reached: way_back.last_items(budget),
    ending: learns(relay, :budget_spent, relay, "hi"),
  }
}

test "a message that's delivered has no notice" {
  journey = journey_with_budget(4)
  expect journey.ending is :delivered(_, _) and journey.notice is none
  expect were_sends_to([2, 3, 4])
}

test "nor has one that never leaves its sender" {
  journey = journey_with_budget(0)
  expect journey.ending == :dropped(:budget_spent, :not_owed) and journey.notice is none
  expect NextHop.send never called
}

test "the sender learns which host is down, and which message was dropped" {
  hosts = start_lab()
  take_down([endpoint_of(4)])
  header = header_via([1, 2, 3, 4], kind: :asks_for_notice)
  expect journey_of(hosts, header, "abcdefghijklmnopqrst") == Journey {
    reached: [2, 3],
    message: Header { ..header, pointer: 2, budget: 6 }.encode("abcdefghijklmnopqrst"),
    ending: :dropped(:send_failed(4), :sent),
    notice: NoticeJourney {
      reached: [2, 1],
      ending: learns(3, :send_failed, 4, "abcdefghijklmnop"),
    },
  }

  expect were_sends_to([2, 3, 4, 2, 1])
}

test "a notice goes all the way back, even past where the journey began" {
  journey = journey_of(start_lab(), header_via([1, 2, 3, 9], pointer: 1, kind: :asks_for_notice))
  expect journey.reached == [3] and journey.ending == :dropped(:unknown_host(9), :sent)
  expect journey.notice
    == NoticeJourney { reached: [2, 1], ending: learns(3, :unknown_host, 9, "hi") }
}

test "a journey may start with a notice, whose rules apply as any message's do" {
  notice = hex("01 03 00 03 04 00000003 03 00000002 00 00000001 00 03 00000004 6869")
  expect forwarder.follow(start_lab(), notice, NextHop.send) == Journey {
    reached: [2],
    message: hex("01 02 01 02 05 00000003 03 00000002 00 03 00000004 6869"),
    ending: learns(3, :send_failed, 4, "hi"),
    notice: none,
  }
}

test "a notice is dropped where the way back is broken, and causes no other" {
  own_tables = Map.of_pairs([(HostId(2), table_of([3]))])
  message = header_via([1, 2, 3, 9], kind: :asks_for_notice).encode("hi")
  journey = forwarder.follow(start_lab(), message, NextHop.send, own_tables)
  expect journey.reached == [2, 3] and journey.ending == :dropped(:unknown_host(9), :sent)
  expect journey.notice
    == NoticeJourney { reached: [2], ending: :dropped(:unknown_host(1), :not_owed) }
  expect were_sends_to([2, 3, 2])
}

test "a notice goes on as the relay that listens where the dropping relay's table sends it" {
  var astray = table_of([2])
  astray[2] = endpoint_of(4)
  own_tables = Map.of_pairs([(HostId(3), astray)])
  message = header_via([1, 2, 3, 9], kind: :asks_for_notice).encode("hi")
  expect forwarder.follow(start_lab(), message, NextHop.send, own_tables).notice
    == NoticeJourney { reached: [2], ending: :dropped(:wrong_host(2), :not_owed) }
  expect were_sends_to([2, 3, 4])
}

test "a notice that's unconfirmed or not sent isn't followed" {
  (answer, ending) = each(
    (NextHop.send.failed, Outcome.dropped(:unknown_host(9), :not_sent)),
    (NextHop.send.timed_out, Outcome.dropped(:unknown_host(9), :unconfirmed)),
  )

  NextHop.send.answer_next(:sent)
  NextHop.send.answer_next(answer)
  journey = journey_of(start_lab(), header_via([1, 2, 9], kind: :asks_for_notice))
  expect journey.ending == ending and journey.notice is none
  expect were_sends_to([2, 1])
}

test "a notice that's confirmed where nobody listens isn't read" {
  hosts = start_lab()
  take_down([endpoint_of(1)])
  for _ in 0..2 { NextHop.send.answer_next(:sent) }
  expect journey_of(hosts, header_via([1, 2, 9], kind: :asks_for_notice)).notice
    == NoticeJourney { reached: [], ending: :forwarded(1) }
}

test "a notice has the budget to come back along the longest route" {
  ids = List.filled_by(255, i => HostId(1 + i % 4))
  message = header_via(ids, budget: 254, kind: :asks_for_notice).encode("hi")
  expect forwarder.follow(start_lab(), message, NextHop.send).notice
    == NoticeJourney { reached: ids[..254].reversed(), ending: learns(3, :budget_spent, 3, "hi") }
}
