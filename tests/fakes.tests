// The fake next hops by themselves. An importer's tests are only as true as these are.
import forwarder { Delivery, Endpoint, NextHop }

with forwarder

// Each one shares its host with one of the others, and its port with another.
const endpoints: List<Endpoint> = [
  Endpoint { host: "core.lab", port: 7000 },
  Endpoint { host: "core.lab", port: 7001 },
  Endpoint { host: "edge.lab", port: 7000 },
  Endpoint { host: "edge.lab", port: 7001 },
]

fn reachable() -> List<Endpoint> {
  endpoints.filter(to => NextHop.send(to.host, to.port, "hi") is :sent)
}

test "listening opens just that host and port" {
  open = endpoints[each(0..4)]
  NextHop.listen(1, open.host, open.port)
  expect reachable() == [open]
}

test "taking down closes just that host and port, however often it was opened" {
  for to in endpoints + endpoints { NextHop.listen(1, to.host, to.port) }
  down = endpoints[each(0..4)]
  NextHop.take_down(down.host, down.port)
  expect reachable() == endpoints.filter(to => to != down)
}

type Place = Int where 0 <= it < 4
type Step = listen(Place) | take_down(Place) | send(Place, List<u8>)

test "the fakes agree with a switch for each endpoint" (steps: List<Step>) {
  var is_up = [false; 4], delivered = List<Delivery>()
  for step in steps {
    match step {
      :listen(at) => {
        NextHop.listen(1, endpoints[at].host, endpoints[at].port)
        is_up[at] = true
      }
      :take_down(at) => {
        NextHop.take_down(endpoints[at].host, endpoints[at].port)
        is_up[at] = false
      }
      :send(at, message) => {
        to = endpoints[at]
        expect NextHop.send(to.host, to.port, message) == if is_up[at] { :sent } else { :failed }
        if is_up[at] { delivered.push(Delivery { to, message }) }
      }
    }

    expect NextHop.deliveries == delivered
  }
}

test "a message that's sent twice is delivered twice" {
  to = endpoints[0]
  NextHop.listen(1, to.host, to.port)
  for _ in 0..2 { expect NextHop.send(to.host, to.port, "hi") == :sent }
  expect NextHop.deliveries == List.filled(2, Delivery { to, message: copy "hi".bytes })
}
