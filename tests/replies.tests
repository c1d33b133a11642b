// Replies, which a destination sends along the way back from a delivered header.
import forwarder { Header, NextHop }
import ./lab { header_via, hex, journey_of, start_lab }

with forwarder

test "a reply goes back to the sender, without the rules or the segments that were stripped" {
  hosts = start_lab()
  var header = header_via([1, 2, 3, 4, 5], kind: :asks_for_notice)
  header.segments[2].marks = true
  header.segments[2].strips = true
  out = journey_of(hosts, header)
  :delivered(arrived, _) = out.ending else panic("it wasn't delivered")
  expect out.reached == [2, 3, 4] and arrived.is_marked and arrived.kind == :asks_for_notice

  way_back = arrived.way_back() else panic("there's no way back")
  reply = way_back.encode("ok")
  expect reply == hex("01 04 00 04 00 00000004 00 00000003 00 00000002 00 00000001 00 6f6b")

  back = forwarder.follow(hosts, reply, NextHop.send)
  expect back.reached == [3, 2, 1]
  expect back.ending
    == :delivered(Header { ..way_back, pointer: 3, budget: 1, is_marked: false }, copy "ok".bytes)
}
