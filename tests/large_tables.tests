// Testing a large table has to be quick.
import forwarder { Header, HostId, HostTable, NextHop, Segment }
import sim
import ./lab { asking_via, endpoint_of, listen, standby_of, take_down, with_standby }

with forwarder

// Each of these hosts listens at a first endpoint and a standby of its own.
fn add_hosts(edit hosts: HostTable, first: Int, last: Int) {
  for number in first..=last {
    id = HostId(number)
    hosts[id] = with_standby(endpoint_of(id), standby_of(id))
    listen(id, endpoint_of(id))
    listen(id, standby_of(id))
  }
}

test "a journey to each of 20,000 hosts fits in the usual time limit" {
  var hosts = HostTable()
  add_hosts(edit hosts, 1, 20_000)
  for id, _ in hosts {
    segments = [HostId(1), 2, 3, 4, id].map(host_id => Segment { host_id })
    journey = forwarder.follow(hosts, Header { segments, budget: 8 }.encode("hi"), NextHop.send)
    expect journey.reached == [2, 3, 4, id] and journey.ending is :delivered(_, _)
  }
}

// Memory stands in for time here, since it's the same on every machine. A copy of anything that
// grows with the lab would show. This takes the least of three, since a list may happen to grow.
fn cost_of(hosts: HostTable, own_tables: Map<HostId, HostTable>, route: [HostId]) -> Int {
  message = asking_via(route).encode("hi")
  costs = List.filled_by(3, _ => sim.bytes_allocated(() => {
    _ = forwarder.follow(hosts, message, NextHop.send, own_tables)
  }))

  costs.min() else panic("nothing was measured")
}

test "a journey costs no more for other hosts, listeners, tables or earlier deliveries" {
  // It's delivered, or else dropped at an unknown host and its notice comes back.
  route = [HostId(1), 2, 3, each(4, 0)]
  var hosts = HostTable(), own_tables = Map<HostId, HostTable>()
  add_hosts(edit hosts, 1, 4)
  own_tables[2] = hosts
  if each(true, false) { take_down([endpoint_of(2)]) }
  in_small_lab = cost_of(hosts, own_tables, route)

  add_hosts(edit hosts, 5, 1000)
  own_tables[2] = hosts
  for id, entry in hosts {
    if id > 4 { own_tables[id] = HostTable() }
    _ = NextHop.send(entry.host, entry.port, "hi")
  }

  expect cost_of(hosts, own_tables, route) <= in_small_lab
}
