// Four hosts on this machine pass a message along over UDP. They take turns in one task, where real
// ones would each be a program. The parts to copy are udp.stet, and `describe` for the outcomes.
import forwarder { Endpoint, Header, HostId, HostTable, NextHop, Outcome, Segment, Standby }
import net
import tasks
import ./udp { NothingArrived, UdpHops, receive }

const loopback: Host = "127.0.0.1"

type Trouble = no_port | not_sent

// A relay has to handle each of these outcomes of `forward`.
fn describe(own_id: HostId, outcome: Outcome) -> Text {
  match outcome {
    :forwarded(id) => "host {own_id} forwards it to host {id}"
    :delivered(header, payload) => {
      mark = if header.is_marked { "marked" } else { "unmarked" }
      "host {own_id} reads \"{payload.utf8_lossy()}\", {mark}"
    }
    :notice(notice) => {
      what = "host {notice.dropped_by} dropped \"{notice.excerpt.utf8_lossy()}\""
      "host {own_id} learns that {what}: {notice.reason.name}, host {notice.host_id}"
    }
    :dropped(reason, _) => "host {own_id} drops it: {reason}"
    :unconfirmed(id) => "host {id} may not have got it"
  }
}

// Has each host relay what it gets, until one sends nothing on, and returns that one's outcome.
fn pass_along(hosts: HostTable, sockets: [net.Socket], first: HostId, start: [u8]) -> Outcome {
  var here = first, message = copy start
  loop {
    outcome = forwarder.forward(here, hosts, message, NextHop.send)
    if outcome is not :forwarded(_) | :dropped(_, :sent) {
      Console.print("  {describe(here, outcome)}")
      return outcome
    }

    (receiver, arrived) = next_arrival(sockets)
    print_hop(hosts, here, outcome, receiver, endpoint_of(sockets[receiver]))
    here = receiver
    message = arrived
  }
}

// An outcome doesn't say which endpoint took the message, or who took a notice, so this adds that.
fn print_hop(hosts: HostTable, sender: HostId, outcome: Outcome, receiver: HostId, at: Endpoint) {
  is_standby = outcome is :forwarded(id)
    and hosts[id].standby == Standby { host: at.host, port: at.port }
  link = if is_standby { ", at its standby" } else { "" }
  Console.print("  {describe(sender, outcome)}{link}")
  if outcome is :dropped(_, :sent) {
    Console.print("  host {sender} sends a notice to host {receiver}")
  }
}

// Waits until any host gets a message, and returns both. A host's id is its socket's index.
fn next_arrival(sockets: [net.Socket]) -> (HostId, List<u8>) {
  arrivals = tasks.map_index(sockets.size, index => {
    message = tasks.limit_waits(5s, () => receive(sockets[index])) catch _ { return none }
    tasks.cancel_siblings()
    some((HostId(index), message))
  })

  arrivals.filter_map(arrival => arrival).first() else fail NothingArrived {}
}

fn endpoint_of(socket: net.Socket) -> Endpoint {
  number = LocalPort.of_socket(socket) else fail Trouble.no_port
  Endpoint { host: loopback, port: net.Port.of(number) else fail Trouble.no_port }
}

fn travel(hosts: HostTable, sockets: [net.Socket], header: Header) {
  // The sender dials the first segment's host by itself.
  first = hosts[header.segments[0].host_id]
  if NextHop.send(first.host, first.port, header.encode("hello")) is not :sent {
    fail Trouble.not_sent
  }

  (receiver, arrived) = next_arrival(sockets)
  _ = pass_along(hosts, sockets, receiver, arrived)
}

// A sender that wants to hear back is the first segment's host, and relays its own message.
fn converse(hosts: HostTable, sockets: [net.Socket], header: Header) {
  outcome = pass_along(hosts, sockets, header.segments[0].host_id, header.encode("hello"))
  :delivered(arrived, _) = outcome else return
  back = arrived.way_back() else panic("a delivered header has a way back")
  _ = pass_along(hosts, sockets, back.segments[0].host_id, back.encode("ok"))
}

fn main() {
  var hosts = HostTable(), sockets = List<net.Socket>()
  for id in 0..4 {
    sockets.push(net.listen_udp(loopback, 0))
    hosts[HostId(id)] = endpoint_of(sockets[id])
  }

  with NextHop = UdpHops { socket: net.listen_udp(loopback, 0) } {
    Console.print("A route through hosts 0, 2, 1 and 3:")
    plain = Header { segments: [0, 2, 1, 3].map(id => Segment { host_id: HostId(id) }), budget: 8 }
    travel(hosts, sockets, plain)

    Console.print("The same, but host 0 marks and host 2 strips:")
    var with_rules = copy plain
    with_rules.segments[0].marks = true
    with_rules.segments[1].strips = true
    travel(hosts, sockets, with_rules)

    Console.print("With a budget of one hop:")
    travel(hosts, sockets, Header { ..plain, budget: 1 })

    Console.print("With a budget that runs out at the destination:")
    travel(hosts, sockets, Header { ..plain, budget: 3 })

    Console.print("With a pointer past the list:")
    travel(hosts, sockets, Header { ..plain, pointer: 4 })

    Console.print("Through a host that the socket can't send to:")
    hosts[4] = Endpoint { host: "::1", port: 7000 }  // The sockets are all IPv4.
    var cut_off = copy plain
    cut_off.segments[2].host_id = 4
    travel(hosts, sockets, cut_off)

    Console.print("With the table's entries for hosts 2 and 3 swapped:")
    var swapped = copy hosts
    swapped[2] = hosts[3]
    swapped[3] = hosts[2]
    travel(swapped, sockets, plain)

    Console.print("With the mark and the strip, and a reply:")
    converse(hosts, sockets, with_rules)

    Console.print("Through a host that the socket can't send to, asking for a notice:")
    converse(hosts, sockets, Header { ..cut_off, kind: :asks_for_notice })

    Console.print("With a first endpoint for host 1 that can't be sent to, a standby and a reply:")
    var on_standby = copy hosts
    on_standby[1] = Endpoint {
      ..hosts[4],
      standby: Standby { host: loopback, port: hosts[1].port },
    }

    converse(on_standby, sockets, plain)

    Console.print("Notices can be forged or lost, so silence proves nothing.")
    Console.print("Older relays refuse the flags that ask for a notice and that make one.")
  }
}
