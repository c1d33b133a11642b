// Testing a large table has to be quick.
import forwarder { HostId, HostTable, NextHop }
import sim
import ./lab { add_with_standby, endpoint_of, header_via, journey_of, take_down }

with forwarder

test "a journey to each of 20,000 hosts fits in the usual time limit" {
  var hosts = HostTable()
  for id in 1..=20_000 { add_with_standby(edit hosts, HostId(id)) }
  for id, _ in hosts {
    journey = journey_of(hosts, header_via([1, 2, 3, 4, id]))
    expect journey.reached == [2, 3, 4, id] and journey.ending is :delivered(_, _)
  }
}

// Memory stands in for time here, since it's the same on every machine. A copy of anything that
// grows with the lab would show. This takes the least of three, since a list may happen to grow.
fn cost_of(hosts: HostTable, own_tables: Map<HostId, HostTable>, route: [HostId]) -> Int {
  message = header_via(route, kind: :asks_for_notice).encode("hi")
  costs = List.filled_by(3, _ => sim.bytes_allocated(() => {
    _ = forwarder.follow(hosts, message, NextHop.send, own_tables)
  }))

  costs.min() else panic("nothing was measured")
}

test "a journey costs no more for other hosts, listeners, tables or earlier deliveries" {
  // It's delivered, or else dropped at an unknown host and its notice comes back.
  route = [HostId(1), 2, 3, each(4, 0)]
  var hosts = HostTable(), own_tables = Map<HostId, HostTable>()
  for id in 1..=4 { add_with_standby(edit hosts, HostId(id)) }
  own_tables[2] = hosts
  if each(true, false) { take_down([endpoint_of(2)]) }
  in_small_lab = cost_of(hosts, own_tables, route)

  for id in 5..=1000 { add_with_standby(edit hosts, HostId(id)) }
  own_tables[2] = hosts
  for id, entry in hosts {
    if id > 4 { own_tables[id] = HostTable() }
    _ = NextHop.send(entry.host, entry.port, "hi")
  }

  expect cost_of(hosts, own_tables, route) <= in_small_lab
}
