// Notices at one relay, worked by hand.
import forwarder { Header, HostId, NextHop, Notice, NoticeReason, Outcome, Segment }
import ./lab { asking_via, endpoint_of, hex, start_lab }

with forwarder

fn outcome_at(id: HostId, message: [u8]) -> Outcome {
  forwarder.forward(id, start_lab(), message, NextHop.send)
}

test "at its destination a notice is read, and isn't delivered" {
  (code, reason) = each(
    ("01", NoticeReason.budget_spent),
    ("02", NoticeReason.unknown_host),
    ("03", NoticeReason.send_failed),
  )

  expect outcome_at(1, hex("01 02 01 01 04 00000002 00 00000001 00 {code} 00000004"))
    == :notice(Notice { dropped_by: 2, reason, host_id: 4, excerpt: [] })
  expect NextHop.send never called
}

test "a notice is read as it stands, with marks and with more bytes than a relay would send" {
  excerpt = List.filled_by(17, i => u8(i))
  header = hex("01 03 02 01 {each("04", "05")} fffffffe 00 00000002 00 00000001 03")
  expect outcome_at(1, header + hex("01 0a0b0c0d") + excerpt) == :notice(Notice {
    dropped_by: 0xffff_fffe,
    reason: :budget_spent,
    host_id: 0x0a0b0c0d,
    excerpt,
  })
}

test "a notice that's too short or has an unknown reason is dropped, but only where it ends" {
  route = "00000002 00 00000001 00"
  payload = each("", "03 000000", "04 00000004", "00 00000004")
  expect outcome_at(1, hex("01 02 01 01 04 {route} {payload}")) == :dropped(:unreadable_notice)
  expect outcome_at(1, hex("01 02 01 00 04 {route} {payload}")) == :dropped(:budget_spent)
  expect NextHop.send never called

  expect outcome_at(2, hex("01 02 00 02 04 {route} {payload}")) == :forwarded(1)
  expect NextHop.deliveries.map(delivery => (delivery.to, delivery.message))
    == [(endpoint_of(1), hex("01 02 01 01 04 {route} {payload}"))]
}
