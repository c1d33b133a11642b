// Notices at one relay, worked by hand.
import forwarder { Header, HostId, HostTable, NextHop, Notice, NoticeReason, NoticeStatus, Outcome }
import ./lab { Send, dialed, endpoint_of, header_via, hex, sends, start_lab }

with forwarder

fn outcome_at(id: HostId, message: [u8]) -> Outcome {
  forwarder.forward(id, start_lab(), message, NextHop.send)
}

fn to_unknown_host(flags: Str) -> List<u8> {
  hex("01 04 02 06 {flags} 00000001 00 00000002 01 00000003 00 00000009 00 6869")
}

test "a drop for an unknown host sends a notice back, with no mark and no rules" {
  expect outcome_at(3, to_unknown_host("03")) == :dropped(:unknown_host(9), :sent)

  notice = hex("01 03 01 02 04 00000003 00 00000002 00 00000001 00 02 00000009 6869")
  expect sends() == [Send { to: endpoint_of(2), message: notice }]
}

test "no notice is owed for a message that doesn't ask, for a notice, or for one that says both" {
  for flags in ["00", "01", "04", "05"] {
    expect outcome_at(3, to_unknown_host(flags)) == :dropped(:unknown_host(9), :not_owed)
  }

  expect outcome_at(3, to_unknown_host("06")) == :dropped(:malformed(:unknown_flags(6)), :not_owed)
  expect NextHop.send never called
}

test "no notice is owed for the wrong host, a pointer past the end or a header that's cut short" {
  header = header_via([1, 2, 3], pointer: 1, kind: :asks_for_notice)
  past = Header { ..header, pointer: 3 }
  expect outcome_at(3, header.encode("hi")) == :dropped(:wrong_host(2), :not_owed)
  expect outcome_at(3, past.encode("hi")) == :dropped(:pointer_past_end, :not_owed)
  expect outcome_at(2, header.encode([])[..19]) == :dropped(:malformed(:truncated), :not_owed)
  expect NextHop.send never called
  expect past.way_back() is none
}

test "a sender owes itself no notice" {
  spent = header_via([1, 2], budget: 0, kind: :asks_for_notice)
  expect outcome_at(1, spent.encode("hi")) == :dropped(:budget_spent, :not_owed)
  expect outcome_at(1, header_via([1, 9], kind: :asks_for_notice).encode("hi"))
    == :dropped(:unknown_host(9), :not_owed)
  expect NextHop.send never called

  NextHop.send.answer_next(:failed)
  expect outcome_at(1, header_via([1, 2], kind: :asks_for_notice).encode("hi"))
    == :dropped(:send_failed(2), :not_owed)
  expect NextHop.send.calls.size == 1
}

fn at_third_of_four() -> List<u8> {
  header_via([1, 2, 3, 4], pointer: 2, kind: :asks_for_notice).encode("hi")
}

test "an unconfirmed send owes no notice" {
  NextHop.send.answer_next(each(:timed_out, :canceled, :malformed))
  expect outcome_at(3, at_third_of_four()) == :unconfirmed(4)
  expect NextHop.send.calls.size == 1
}

test "a drop keeps its own reason whatever becomes of the notice, which isn't tried again" {
  (answer, status) = each(
    (NextHop.send.sent, NoticeStatus.sent),
    (NextHop.send.failed, NoticeStatus.not_sent),
    (NextHop.send.timed_out, NoticeStatus.unconfirmed),
    (NextHop.send.canceled, NoticeStatus.unconfirmed),
    (NextHop.send.malformed, NoticeStatus.unconfirmed),
  )

  NextHop.send.answer_next(:failed)
  NextHop.send.answer_next(answer)
  expect outcome_at(3, at_third_of_four()) == :dropped(:send_failed(4), status)
  expect dialed() == [endpoint_of(4), endpoint_of(2)]
  expect sends()[1].message
    == hex("01 03 01 02 04 00000003 00 00000002 00 00000001 00 03 00000004 6869")
}

test "a notice isn't sent if its next host isn't in the table" {
  expect forwarder.forward(3, HostTable(), at_third_of_four(), NextHop.send)
    == :dropped(:unknown_host(4), :not_sent)
  expect NextHop.send never called
}

test "a notice has at most 16 bytes of the payload, so it's at most 5 longer than the message" {
  payload = List.filled_by(each(0, 1, 15, 16, 17, 1000), i => u8(i % 251))
  message = header_via([1, 2], budget: 0, pointer: 1, kind: :asks_for_notice).encode(payload)
  expect outcome_at(2, message) == :dropped(:budget_spent, :sent)

  notice = hex("01 02 01 01 04 00000002 00 00000001 00 01 00000002") + payload.first_items(16)
  expect sends() == [Send { to: endpoint_of(1), message: notice }]
  expect notice.size <= message.size + 5
}

test "at its destination a notice is read, and isn't delivered" {
  (code, reason) = each(
    ("01", NoticeReason.budget_spent),
    ("02", NoticeReason.unknown_host),
    ("03", NoticeReason.send_failed),
  )

  expect outcome_at(1, hex("01 02 01 01 04 00000002 00 00000001 00 {code} 00000004"))
    == :notice(Notice { dropped_by: 2, reason, host_id: 4, excerpt: [] })
  expect NextHop.send never called
}

test "a notice is read as it stands, with marks and with more bytes than a relay would send" {
  excerpt = List.filled_by(17, i => u8(i))
  header = hex("01 03 02 01 {each("04", "05")} fffffffe 00 00000002 00 00000001 03")
  expect outcome_at(1, header + hex("01 0a0b0c0d") + excerpt) == :notice(Notice {
    dropped_by: 0xffff_fffe,
    reason: :budget_spent,
    host_id: 0x0a0b0c0d,
    excerpt,
  })
}

test "a notice that's too short or has an unknown reason is dropped, but only where it ends" {
  route = "00000002 00 00000001 00"
  payload = each("", "03 000000", "04 00000004", "00 00000004")
  expect outcome_at(1, hex("01 02 01 01 04 {route} {payload}"))
    == :dropped(:unreadable_notice, :not_owed)
  expect outcome_at(1, hex("01 02 01 00 04 {route} {payload}"))
    == :dropped(:budget_spent, :not_owed)
  expect NextHop.send never called

  expect outcome_at(2, hex("01 02 00 02 04 {route} {payload}")) == :forwarded(1)
  expect NextHop.deliveries.map(delivery => (delivery.to, delivery.message))
    == [(endpoint_of(1), hex("01 02 01 01 04 {route} {payload}"))]
}
