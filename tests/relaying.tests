// Forwarding, delivering and dropping at one relay. There's no provider here, so a send that a test
// hasn't answered fails that test.
import forwarder { DropReason, Header, HostTable, NextHop, Segment }
import ./lab { Send, dialed, endpoint_of, header_via, sends, table_of }

const two_hosts = table_of([1, 2])

test "the rewritten message is sent to the host that the next segment names" {
  NextHop.send.answer_next(:sent)
  arrived = header_via([1, 2, 1])
  expect forwarder.forward(1, two_hosts, arrived.encode("hello"), NextHop.send) == :forwarded(2)

  leaving = Header { ..arrived, pointer: 1, budget: 7 }.encode("hello")
  expect sends() == [Send { to: endpoint_of(2), message: leaving }]
}

test "only the next host has to be in the table" {
  NextHop.send.answer_next(:sent)
  expect forwarder.forward(8, two_hosts, header_via([8, 1, 9]).encode([]), NextHop.send)
    == :forwarded(1)
}

test "a message that's dropped isn't sent, and its reason is put in words" {
  good = header_via([1, 2])
  (message, words) = each(
    (List<u8>(), "the header is cut short"),
    (concat([[9]]), "the header has the unknown version 9"),
    (concat([[255]]), "the header has the unknown version 255"),
    (concat([[1, 0, 0, 0, 6]]), "the header has the unknown flags 6"),
    (concat([[1, 0, 0, 0, 255]]), "the header has the unknown flags 255"),
    (concat([[1, 1, 0, 0, 0, 0, 0, 0, 1, 4]]), "segment 0 has unknown rule bits"),
    (
      Header { ..good, pointer: 2 }.encode([]),
      "the pointer is at or past the end of the segment list",
    ),
    (Header { ..good, budget: 0 }.encode([]), "the hop budget is zero"),
    (Header { ..good, pointer: 1 }.encode([]), "the current segment names host 2, not this relay"),
    (header_via([1, 3]).encode([]), "host 3 isn't in the table"),
    (header_via([1, 0xffff_ffff]).encode([]), "host 4294967295 isn't in the table"),
  )

  expect forwarder.forward(1, two_hosts, message, NextHop.send) is :dropped(reason, :not_owed)
    and "{reason}" == words
  expect NextHop.send never called
}

test "a message with no budget is dropped at its destination too" {
  message: List<u8> = [1, 2, 1, 0, 0, 0, 0, 0, 1, 0, 0, 0, 0, 2, 0, 'h', 'i']
  expect forwarder.forward(2, two_hosts, message, NextHop.send)
    == :dropped(:budget_spent, :not_owed)
  expect NextHop.send never called
}

test "with any budget left, the destination is handed the message, and sends nothing" {
  message: List<u8> = [1, 2, 1, 1, 0, 0, 0, 0, 1, 0, 0, 0, 0, 2, 0, 'h', 'i']
  expect forwarder.forward(2, two_hosts, message, NextHop.send)
    == :delivered(header_via([1, 2], budget: 1, pointer: 1), copy "hi".bytes)
  expect NextHop.send never called
}

test "a delivery needs no table, and the last segment's rule only marks it" {
  arrived = Header {
    segments: [Segment { host_id: 1 }, Segment { host_id: 2, marks: true, strips: true }],
    pointer: 1,
    budget: 5,
  }

  expect forwarder.forward(2, HostTable(), arrived.encode("hi"), NextHop.send)
    == :delivered(Header { ..arrived, is_marked: true }, copy "hi".bytes)
  expect NextHop.send never called
}

test "only the relay that the current segment names sends a message on" {
  three_hosts = table_of([1, 2, 3])
  arrived = header_via([1, 2, 3], budget: 5, pointer: 1)
  for (header, reason) in [
    (arrived, DropReason.wrong_host(2)),
    (Header { ..arrived, budget: 0 }, DropReason.wrong_host(2)),
    (Header { ..arrived, pointer: 3 }, DropReason.pointer_past_end),
  ] {
    expect forwarder.forward(3, three_hosts, header.encode("hi"), NextHop.send)
      == :dropped(reason, :not_owed)
  }

  expect NextHop.send never called

  NextHop.send.answer_next(:sent)
  expect forwarder.forward(2, three_hosts, arrived.encode("hi"), NextHop.send) == :forwarded(3)
  leaving = Header { ..arrived, pointer: 2, budget: 4 }.encode("hi")
  expect sends() == [Send { to: endpoint_of(3), message: leaving }]
}

test "a message at its last segment isn't read by another host" {
  arrived = header_via([1, 2], budget: 5, pointer: 1)
  expect forwarder.forward(3, two_hosts, arrived.encode("hi"), NextHop.send)
    == :dropped(:wrong_host(2), :not_owed)
  expect NextHop.send never called
}

test "a hop to the relay itself goes through the table like any other" {
  message = header_via([1, 1]).encode([])
  expect forwarder.forward(1, HostTable(), message, NextHop.send)
    == :dropped(:unknown_host(1), :not_owed)

  NextHop.send.answer_next(:sent)
  expect forwarder.forward(1, two_hosts, message, NextHop.send) == :forwarded(1)
  expect dialed() == [endpoint_of(1)]
}

test "a failed send is a drop, and isn't tried again" {
  NextHop.send.answer_next(:failed)
  outcome = forwarder.forward(1, two_hosts, header_via([1, 2]).encode([]), NextHop.send)
  expect outcome == :dropped(:send_failed(2), :not_owed) and NextHop.send.calls.size == 1
  expect outcome is :dropped(reason, :not_owed)
    and "{reason}" == "the message couldn't be sent to host 2"
}

test "a send with no clear answer isn't called a drop, and isn't tried again" {
  NextHop.send.answer_next(each(:timed_out, :canceled, :malformed))
  outcome = forwarder.forward(1, two_hosts, header_via([1, 2]).encode([]), NextHop.send)
  expect outcome == :unconfirmed(2) and NextHop.send.calls.size == 1
}
