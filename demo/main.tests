import backoff
import error
import fake_net

with fake_net

// A table whose only host, 2, is at this socket.
fn table_to(socket: net.Socket) -> HostTable { Map.of_pairs([(HostId(2), endpoint_of(socket))]) }

const two_stops = Header { segments: [Segment { host_id: 1 }, Segment { host_id: 2 }], budget: 1 }

test "each answer of the socket becomes the outcome that's true of it" {
  hosts = table_to(net.listen_udp(loopback, 0))
  (answer, outcome) = each(
    (Udp.send.sent, Outcome.forwarded(2)),
    (:refused, :dropped(:send_failed(2), :not_owed)),
    (:closed, :dropped(:send_failed(2), :not_owed)),
    (:timed_out, :unconfirmed(2)),
    (:canceled, :unconfirmed(2)),
    (:malformed, :unconfirmed(2)),
  )

  Udp.send.answer_next(answer)
  with NextHop = UdpHops { socket: net.listen_udp(loopback, 0) } {
    expect forwarder.forward(1, hosts, two_stops.encode("hello"), NextHop.send) == outcome
  }

  expect Udp.send.calls.size == 1
}

test "a caller's retry doesn't send a message again, or report that nothing was done" {
  hosts = table_to(net.listen_udp(loopback, 0))
  Udp.send.answer_next(each(Udp.send.sent, :timed_out, :canceled, :malformed))
  with NextHop = UdpHops { socket: net.listen_udp(loopback, 0) } {
    expect backoff.retry(() => {
      _ = forwarder.forward(1, hosts, two_stops.encode("hello"), NextHop.send)
      fail error.unavailable("the caller's next step failed")
    }) fails e and e.retry_advice() is :outcome_unknown
  }

  expect Udp.send.calls.size == 1
}

test "the largest datagram arrives whole, and one byte more is dropped" {
  destination = net.listen_udp(loopback, 0)
  hosts = table_to(destination)
  payload = List.filled_by(65_507 - two_stops.encode([]).size, i => u8(i % 251))

  with NextHop = UdpHops { socket: net.listen_udp(loopback, 0) } {
    expect forwarder.forward(1, hosts, two_stops.encode(payload), NextHop.send) == :forwarded(2)
    expect forwarder.forward(1, hosts, two_stops.encode(payload + [0]), NextHop.send)
      == :dropped(:send_failed(2), :not_owed)
  }

  expect receive(destination) == Header { ..two_stops, pointer: 1, budget: 0 }.encode(payload)
  expect tasks.limit_waits(5s, () => receive(destination)) fails NothingArrived {}
}

test "a send that breaks off isn't shown as one that got through" {
  sockets = [net.listen_udp(loopback, 0), net.listen_udp(loopback, 0)]
  hosts = Map.of_pairs([(HostId(0), endpoint_of(sockets[0])), (HostId(1), endpoint_of(sockets[1]))])
  header = Header { segments: [Segment { host_id: 0 }, Segment { host_id: 1 }], budget: 1 }

  with NextHop = UdpHops { socket: net.listen_udp(loopback, 0) } {
    Udp.send.answer_next(:timed_out)
    expect travel(hosts, sockets, header) fails :not_sent

    // The first host finds this waiting, and its own send is the one that times out.
    expect NextHop.send(hosts[0].host, hosts[0].port, header.encode("hello")) == :sent
    Udp.send.answer_next(:sent)
    Udp.send.answer_next(:timed_out)
    travel(hosts, sockets, header)
  }

  expect Console.print.calls.map(call => call.args.t) == ["  host 1 may not have got it"]
}
