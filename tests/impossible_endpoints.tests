// Journeys to where no real host can be, with each host told to listen wherever the table says.
import forwarder { Endpoint, Header, HostId, HostTable, Journey, NextHop, Segment }
import net
import ./lab { dialed, listen, with_standby }

with forwarder

const three = Endpoint { host: "three.lab", port: 7000 }

// An underscore can't be interpolated into a host, so the name core_1 makes an invalid one.
fn host_named(name: Str) -> Host { "{name}.test.lab" }

fn impossible_endpoint() -> Endpoint {
  each(Endpoint { host: "two.lab", port: 0 }, Endpoint { host: host_named("core_1"), port: 7000 })
}

fn journey_with_two_at(entry: Endpoint) -> Journey {
  hosts = Map.of_pairs([(HostId(2), entry), (HostId(3), three)])
  for id, endpoint in hosts {
    listen(id, endpoint)
    if endpoint.standby is some(standby) { NextHop.listen(id, standby.host, standby.port) }
  }

  header = Header { segments: [HostId(1), 2, 3].map(host_id => Segment { host_id }), budget: 8 }
  forwarder.follow(hosts, header.encode("hi"), NextHop.send)
}

test "a send to port 0 or to an invalid host fails" {
  journey = journey_with_two_at(impossible_endpoint())
  expect journey.reached == [] and journey.ending == :dropped(:send_failed(2), :not_owed)
  expect NextHop.deliveries == []
}

test "it leads to the standby, like any other failed send" {
  first = impossible_endpoint()
  standby = Endpoint { host: "two-b.lab", port: 7001 }
  journey = journey_with_two_at(with_standby(first, standby))
  expect journey.reached == [2, 3] and journey.ending is :delivered(_, _)
  expect dialed() == [first, standby, three]
  expect NextHop.deliveries.map(delivery => delivery.to) == [standby, three]
}

test "a Unix socket ignores its port, so it works with port 0" {
  journey = journey_with_two_at(Endpoint { host: net.socket_at("/run/two.sock"), port: 0 })
  expect journey.reached == [2, 3] and journey.ending is :delivered(_, _)
}
