// The fake next hops by themselves. An importer's tests are only as true as these are.
import forwarder { Delivery, Endpoint, HostId, Journey, NextHop }
import net
import ./lab {
  dialed, endpoint_of, header_via, journey_of, listen, standby_of, start_lab, take_down,
  with_standby,
}

with forwarder

// Each one shares its host with one of the others, and its port with another.
const endpoints: List<Endpoint> = [
  Endpoint { host: "core.lab", port: 7000 },
  Endpoint { host: "core.lab", port: 7001 },
  Endpoint { host: "edge.lab", port: 7000 },
  Endpoint { host: "edge.lab", port: 7001 },
]

fn reachable() -> List<Endpoint> {
  endpoints.filter(to => NextHop.send(to.host, to.port, "hi") is :sent)
}

test "listening opens just that host and port" {
  open = endpoints[each(0..4)]
  NextHop.listen(1, open.host, open.port)
  expect reachable() == [open]
}

test "taking down closes just that host and port, however often it was opened" {
  for to in endpoints + endpoints { NextHop.listen(1, to.host, to.port) }
  down = endpoints[each(0..4)]
  NextHop.take_down(down.host, down.port)
  expect reachable() == endpoints.filter(to => to != down)
}

type Place = Int where 0 <= it < 4
type Step = listen(Place) | take_down(Place) | send(Place, List<u8>)

test "the fakes agree with a switch for each endpoint" (steps: List<Step>) {
  var is_up = [false; 4], delivered = List<Delivery>()
  for step in steps {
    match step {
      :listen(at) => {
        NextHop.listen(1, endpoints[at].host, endpoints[at].port)
        is_up[at] = true
      }
      :take_down(at) => {
        NextHop.take_down(endpoints[at].host, endpoints[at].port)
        is_up[at] = false
      }
      :send(at, message) => {
        to = endpoints[at]
        expect NextHop.send(to.host, to.port, message) == if is_up[at] { :sent } else { :failed }
        if is_up[at] { delivered.push(Delivery { to, message }) }
      }
    }

    expect NextHop.deliveries == delivered
  }
}

test "a message that's sent twice is delivered twice" {
  to = endpoints[0]
  NextHop.listen(1, to.host, to.port)
  for _ in 0..2 { expect NextHop.send(to.host, to.port, "hi") == :sent }
  expect NextHop.deliveries == List.filled(2, Delivery { to, message: copy "hi".bytes })
}

// Journeys to where no real host can be, with each host told to listen wherever the table says.

// An underscore can't be interpolated into a host, so the name core_1 makes an invalid one.
fn host_named(name: Str) -> Host { "{name}.test.lab" }

fn impossible_endpoint() -> Endpoint {
  each(Endpoint { host: "two.lab", port: 0 }, Endpoint { host: host_named("core_1"), port: 7000 })
}

fn journey_with_two_at(entry: Endpoint) -> Journey {
  hosts = Map.of_pairs([(HostId(2), entry), (HostId(3), endpoint_of(3))])
  for id, endpoint in hosts {
    listen(id, endpoint)
    if endpoint.standby is some(standby) { NextHop.listen(id, standby.host, standby.port) }
  }

  journey_of(hosts, header_via([1, 2, 3]))
}

test "a send to port 0 or to an invalid host fails" {
  journey = journey_with_two_at(impossible_endpoint())
  expect journey.reached == [] and journey.ending == :dropped(:send_failed(2), :not_owed)
  expect NextHop.deliveries == []
}

test "it leads to the standby, like any other failed send" {
  first = impossible_endpoint()
  standby = standby_of(2)
  journey = journey_with_two_at(with_standby(first, standby))
  expect journey.reached == [2, 3] and journey.ending is :delivered(_, _)
  expect dialed() == [first, standby, endpoint_of(3)]
  expect NextHop.deliveries.map(delivery => delivery.to) == [standby, endpoint_of(3)]
}

test "a standby at port 0 fails too, though its host was told to listen there" {
  standby = Endpoint { host: "two-b.lab", port: 0 }
  var hosts = start_lab()
  hosts[2] = with_standby(endpoint_of(2), standby)
  listen(2, standby)
  take_down([endpoint_of(2)])

  journey = journey_of(hosts, header_via([1, 2, 3]))
  expect journey.reached == [] and journey.ending == :dropped(:send_failed(2), :not_owed)
  expect dialed() == [endpoint_of(2), standby] and NextHop.deliveries == []
}

test "a Unix socket ignores its port, so it works with port 0" {
  journey = journey_with_two_at(Endpoint { host: net.socket_at("/run/two.sock"), port: 0 })
  expect journey.reached == [2, 3] and journey.ending is :delivered(_, _)
}

test "the fakes still tell a Unix socket's ports apart" {
  socket = net.socket_at("/run/two.sock")
  var hosts = start_lab()
  hosts[2] = Endpoint { host: socket, port: 7000 }
  header = header_via([1, 2, 3])

  NextHop.listen(2, socket, 0)
  expect journey_of(hosts, header).ending == :dropped(:send_failed(2), :not_owed)

  NextHop.listen(2, socket, 7000)
  expect journey_of(hosts, header).ending is :delivered(_, _)
}

type HostKind = ordinary | socket | invalid

fn any_kind_of_host() -> (Host, HostKind) {
  each(
    (host_named("core-1"), HostKind.ordinary),
    ("127.0.0.1", :ordinary),
    ("::1", :ordinary),
    (net.any_host("core_1.test.lab"), :ordinary),
    (net.socket_at("/run/two.sock"), :socket),
    (net.socket_at("two.sock"), :socket),
    (net.any_named_socket("@two"), :socket),
    (host_named("core_1"), :invalid),
    (host_named("core.1"), :invalid),
    (host_named(""), :invalid),
    (net.any_host("/run/two.sock"), :invalid),
    (net.any_named_socket("two"), :invalid),
  )
}

test "the fakes take a message just where a real host could, for any kind of host and any port" {
  (host, kind) = any_kind_of_host()
  port: net.Port = each(0, 1, 7000, 65_535)
  is_possible = match kind {
    :ordinary => port != 0
    :socket => true
    :invalid => false
  }

  NextHop.listen(2, host, port)
  expect NextHop.send(host, port, "hi") == if is_possible { :sent } else { :failed }
  expect NextHop.deliveries.size == if is_possible { 1 } else { 0 }

  // Nor does a journey go on from there if a test has its send confirmed.
  NextHop.send.answer_next(:sent)
  journey = journey_with_two_at(Endpoint { host, port })
  expect (journey.ending is :delivered(_, _)) == is_possible
}
