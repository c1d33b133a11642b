// Journeys worked by hand, through three hosts that each listen under their own id.
import forwarder { Endpoint, Header, HostId, HostTable, NextHop, Outcome, Segment }

with forwarder

const one = Endpoint { host: "one.lab", port: 7001 }
const two = Endpoint { host: "two.lab", port: 7002 }
const three = Endpoint { host: "three.lab", port: 7003 }

fn start_lab() -> HostTable {
  hosts = Map.of_pairs([(HostId(1), one), (HostId(2), two), (HostId(3), three)])
  for id, endpoint in hosts { NextHop.listen(id, endpoint.host, endpoint.port) }
  hosts
}

fn header_via(ids: [HostId], budget: u8) -> Header {
  Header { segments: ids.map(host_id => Segment { host_id }), budget }
}

fn ending_of(hosts: HostTable, header: Header) -> Outcome {
  forwarder.follow(hosts, header.encode("hi"), NextHop.send).ending
}

fn delivery_with(header: Header) -> Outcome { :delivered(header, copy "hi".bytes) }

fn sends() -> List<Endpoint> {
  NextHop.send.calls.map(call => Endpoint { host: call.args.host, port: call.args.port })
}

test "a budget of three takes a message through three hosts" {
  header = header_via([1, 2, 3], 3)
  expect ending_of(start_lab(), header) == delivery_with(Header { ..header, pointer: 2, budget: 1 })
  expect sends() == [two, three]
}

test "a budget of two gets it to the third host, which drops it" {
  expect ending_of(start_lab(), header_via([1, 2, 3], 2)) == :dropped(:budget_spent, :not_owed)
  expect sends() == [two, three]
}

test "a table with two entries swapped ends in a drop for the wrong host" {
  var hosts = start_lab()
  hosts[2] = three
  hosts[3] = two
  expect ending_of(hosts, header_via([1, 2, 3], 8)) == :dropped(:wrong_host(2), :not_owed)
  expect sends() == [three]
}

test "a strip makes the next host the destination, whose own mark then applies" {
  var header = header_via([1, 2, 3], 2)
  header.segments[0].strips = true
  header.segments[1].marks = true
  delivered = Header { segments: header.segments[..2], pointer: 1, budget: 1, is_marked: true }
  expect ending_of(start_lab(), header) == delivery_with(delivered)
  expect sends() == [two]
}

test "a message that passes through its destination is delivered only at the last segment" {
  header = header_via([1, 1, 2, 1], 4)
  expect ending_of(start_lab(), header) == delivery_with(Header { ..header, pointer: 3, budget: 1 })
  expect sends() == [one, two, one]
}

test "a route of one segment is delivered with no send" {
  header = header_via([1], 1)
  expect ending_of(start_lab(), header) == delivery_with(header)
  expect sends().is_empty()
}
