// What becomes of a message along a whole route, when the table is right.
import forwarder { Header, HostId, NextHop, Outcome }
import ./lab { dialed, endpoint_of, header_via, journey_of, start_lab }

with forwarder

fn delivery_with(header: Header) -> Outcome { :delivered(header, copy "hi".bytes) }

test "a message visits each host of its route, and stops at the last" {
  hosts = start_lab()
  journey = journey_of(hosts, header_via([1, 3, 2, 1]), "hello")
  expect journey.reached == [3, 2, 1]
  expect journey.ending is :delivered(_, payload) and payload == "hello".bytes
  expect Header.decode(journey.message).1 == "hello".bytes
  expect NextHop.deliveries.map(delivery => delivery.to) == [hosts[3], hosts[2], hosts[1]]
}

test "a budget of three takes a message through three hosts" {
  header = header_via([1, 2, 3], budget: 3)
  expect journey_of(start_lab(), header).ending
    == delivery_with(Header { ..header, pointer: 2, budget: 1 })
  expect dialed() == [endpoint_of(2), endpoint_of(3)]
}

test "a budget of two gets it to the third host, which drops it" {
  expect journey_of(start_lab(), header_via([1, 2, 3], budget: 2)).ending
    == :dropped(:budget_spent, :not_owed)
  expect dialed() == [endpoint_of(2), endpoint_of(3)]
}

test "a route of n segments needs a budget of n" {
  hosts = start_lab()
  size = each(u8(1), 2, 3, 255)
  header = header_via(List.filled(size, HostId(1)), budget: size)
  expect journey_of(hosts, header, []).ending is :delivered(_, _)

  short = journey_of(hosts, Header { ..header, budget: size - 1 }, [])
  expect short.reached.size == size - 1 and short.ending == :dropped(:budget_spent, :not_owed)
}

test "a strip makes the next host the destination, whose own mark then applies" {
  var header = header_via([1, 2, 3], budget: 2)
  header.segments[0].strips = true
  header.segments[1].marks = true
  delivered = Header { segments: header.segments[..2], pointer: 1, budget: 1, is_marked: true }
  expect journey_of(start_lab(), header).ending == delivery_with(delivered)
  expect dialed() == [endpoint_of(2)]
}

test "a message that passes through its destination is delivered only at the last segment" {
  header = header_via([1, 1, 2, 1], budget: 4)
  expect journey_of(start_lab(), header).ending
    == delivery_with(Header { ..header, pointer: 3, budget: 1 })
  expect dialed() == [endpoint_of(1), endpoint_of(2), endpoint_of(1)]
}

test "a route of one segment is delivered with no send" {
  header = header_via([1], budget: 1)
  expect journey_of(start_lab(), header).ending == delivery_with(header)
  expect dialed().is_empty()
}

test "the longest route ends, even though it goes round in circles" {
  ids = List.filled_by(255, i => HostId(1 + i % 3))
  payload = List.filled_by(65_536, i => u8(i % 251))
  journey = journey_of(start_lab(), header_via(ids, budget: 255), payload)
  expect journey.reached == ids[1..]

  (header, delivered) = Header.decode(journey.message)
  expect journey.ending == :delivered(header, payload)
  expect header.pointer == 254 and header.budget == 1 and delivered == payload
  expect NextHop.deliveries[253].message == journey.message
}
