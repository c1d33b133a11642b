// Journeys worked by hand.
import forwarder { Header, Outcome }
import ./lab { dialed, endpoint_of, header_via, journey_of, start_lab }

with forwarder

fn delivery_with(header: Header) -> Outcome { :delivered(header, copy "hi".bytes) }

test "a budget of three takes a message through three hosts" {
  header = header_via([1, 2, 3], budget: 3)
  expect journey_of(start_lab(), header).ending
    == delivery_with(Header { ..header, pointer: 2, budget: 1 })
  expect dialed() == [endpoint_of(2), endpoint_of(3)]
}

test "a budget of two gets it to the third host, which drops it" {
  expect journey_of(start_lab(), header_via([1, 2, 3], budget: 2)).ending
    == :dropped(:budget_spent, :not_owed)
  expect dialed() == [endpoint_of(2), endpoint_of(3)]
}

test "a table with two entries swapped ends in a drop for the wrong host" {
  var hosts = start_lab()
  hosts[2] = endpoint_of(3)
  hosts[3] = endpoint_of(2)
  expect journey_of(hosts, header_via([1, 2, 3])).ending == :dropped(:wrong_host(2), :not_owed)
  expect dialed() == [endpoint_of(3)]
}

test "a strip makes the next host the destination, whose own mark then applies" {
  var header = header_via([1, 2, 3], budget: 2)
  header.segments[0].strips = true
  header.segments[1].marks = true
  delivered = Header { segments: header.segments[..2], pointer: 1, budget: 1, is_marked: true }
  expect journey_of(start_lab(), header).ending == delivery_with(delivered)
  expect dialed() == [endpoint_of(2)]
}

test "a message that passes through its destination is delivered only at the last segment" {
  header = header_via([1, 1, 2, 1], budget: 4)
  expect journey_of(start_lab(), header).ending
    == delivery_with(Header { ..header, pointer: 3, budget: 1 })
  expect dialed() == [endpoint_of(1), endpoint_of(2), endpoint_of(1)]
}

test "a route of one segment is delivered with no send" {
  header = header_via([1], budget: 1)
  expect journey_of(start_lab(), header).ending == delivery_with(header)
  expect dialed().is_empty()
}
