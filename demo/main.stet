// Four hosts on this machine pass a message along over UDP. They take turns in one task, where
// real ones would each call `receive` and `forward` in a loop.
import forwarder { Endpoint, Header, HostId, HostTable, NextHop, Segment, Standby }
import net
import tasks

const loopback: Host = "127.0.0.1"
const max_datagram_size = 65_536

type UdpHops { socket: net.Socket }

UdpHops is NextHop {
  fn send(self, host: Host, port: net.Port, message: [u8]) -> NextHop.send {
    // It sends one datagram, which is the whole message, to the host that it was given.
    claim Udp.send.calls.size == 1
    claim before Udp.send(_, to, to_port, bytes) {
      to == host and to_port == port and bytes == message
    }

    // It says :sent only if the datagram left, and :failed only if it can't have.
    claim (result is :sent) == (Udp.send returned :sent)
    claim (result is :failed) == (Udp.send returned :refused or Udp.send returned :closed)
    claim never uses Udp except [Udp.send]

    tasks.mark_side_effect()  // Or a caller's `backoff.retry` could send the message again.
    match Udp.send(@socket, host, port, message) {
      :sent => :sent
      :refused | :closed => :failed
      :timed_out => :timed_out
      :canceled => :canceled
      :malformed => :malformed
    }
  }
}

type Trouble = no_port | not_sent | nobody_there | nothing_arrived

fn receive(socket: net.Socket) -> List<u8> {
  var message = List<u8>()
  answer = tasks.limit_waits(5s, () => Udp.receive(socket, edit message, max_datagram_size))
  if answer is not :ok(_, _) { fail Trouble.nothing_arrived }
  message
}

fn endpoint_of(socket: net.Socket) -> Endpoint {
  number = LocalPort.of_socket(socket) else fail Trouble.no_port
  Endpoint { host: loopback, port: net.Port.of(number) else fail Trouble.no_port }
}

// The host that's really at an endpoint, whatever a table says. Its id is its socket's index.
fn host_at(sockets: [net.Socket], endpoint: Endpoint) -> HostId {
  HostId(
    sockets.find_where(socket => endpoint_of(socket) == endpoint) else fail Trouble.nobody_there
  )
}

fn travel(hosts: HostTable, sockets: [net.Socket], header: Header) {
  // The sender dials the first segment's host by itself.
  first = header.segments[0].host_id
  if NextHop.send(hosts[first].host, hosts[first].port, header.encode("hello")) is not :sent {
    fail Trouble.not_sent
  }

  _ = pass_along(hosts, sockets, first, receive(sockets[first]))
}

// A sender that wants to hear back is the first segment's host, and relays its own message.
fn converse(hosts: HostTable, sockets: [net.Socket], header: Header) {
  sender = header.segments[0].host_id
  arrived = pass_along(hosts, sockets, sender, header.encode("hello")) else return
  back = arrived.way_back() else panic("a delivered header has a way back")
  _ = pass_along(hosts, sockets, back.segments[0].host_id, back.encode("ok"))
}

// Has each host take its turn, with the message and then with any notice. If the message is
// delivered, it returns the header.
fn pass_along(hosts: HostTable, sockets: [net.Socket], first: HostId, start: [u8]) -> Header? {
  var here = first, message = copy start
  loop {
    // An outcome names only the host, so this notes which of its endpoints were dialed.
    var dialed = List<Endpoint>()
    outcome = forwarder.forward(here, hosts, message, (host, port, bytes) => {
      dialed.push(Endpoint { host, port })
      NextHop.send(host, port, bytes)
    })

    match outcome {
      :forwarded(id) => {
        link = if dialed.size > 1 { ", at its standby" } else { "" }
        Console.print("  host {here} forwards it to host {id}{link}")
      }
      :delivered(arrived, payload) => {
        mark = if arrived.is_marked { "marked" } else { "unmarked" }
        Console.print("  host {here} reads \"{payload.utf8_lossy()}\", {mark}")
        return arrived
      }
      :notice(notice) => {
        what = "host {notice.dropped_by} dropped \"{notice.excerpt.utf8_lossy()}\""
        Console.print(
          "  host {here} learns that {what}: {notice.reason.name}, host {notice.host_id}"
        )
        return none
      }
      :dropped(reason, status) => {
        Console.print("  host {here} drops it: {reason}")
        if status is not :sent { return none }
        dropped = Header.decode(message).0
        id = dropped.segments[dropped.pointer - 1].host_id
        Console.print("  host {here} sends a notice to host {id}")
      }
      :unconfirmed(id) => {
        Console.print("  host {id} may not have got it")
        return none
      }
    }

    here = host_at(sockets, dialed.last() else panic("nothing was sent"))
    message = receive(sockets[here])
  }
}

fn main() {
  var hosts = HostTable(), sockets = List<net.Socket>()
  for id in 0..4 {
    sockets.push(net.listen_udp(loopback, 0))
    hosts[HostId(id)] = endpoint_of(sockets[id])
  }

  // Nothing can be sent to this one, since the sockets are all IPv4.
  hosts[4] = Endpoint { host: "::1", port: 7000 }

  plain = Header { segments: [0, 2, 1, 3].map(id => Segment { host_id: HostId(id) }), budget: 8 }
  var with_rules = copy plain
  with_rules.segments[0].marks = true
  with_rules.segments[1].strips = true
  var cut_off = copy plain
  cut_off.segments[2].host_id = 4
  var swapped = copy hosts
  swapped[2] = hosts[3]
  swapped[3] = hosts[2]
  var on_standby = copy hosts
  on_standby[1] = Endpoint { ..hosts[4], standby: Standby { host: loopback, port: hosts[1].port } }

  with NextHop = UdpHops { socket: net.listen_udp(loopback, 0) } {
    Console.print("A route through hosts 0, 2, 1 and 3:")
    travel(hosts, sockets, plain)
    Console.print("The same, but host 0 marks and host 2 strips:")
    travel(hosts, sockets, with_rules)
    Console.print("With a budget of one hop:")
    travel(hosts, sockets, Header { ..plain, budget: 1 })
    Console.print("With a budget that runs out at the destination:")
    travel(hosts, sockets, Header { ..plain, budget: 3 })
    Console.print("With a pointer past the list:")
    travel(hosts, sockets, Header { ..plain, pointer: 4 })
    Console.print("Through a host that the socket can't send to:")
    travel(hosts, sockets, cut_off)
    Console.print("With the table's entries for hosts 2 and 3 swapped:")
    travel(swapped, sockets, plain)
    Console.print("With the mark and the strip, and a reply:")
    converse(hosts, sockets, with_rules)
    Console.print("Through a host that the socket can't send to, asking for a notice:")
    converse(hosts, sockets, Header { ..cut_off, kind: :asks_for_notice })
    Console.print("With a first endpoint for host 1 that can't be sent to, a standby and a reply:")
    converse(on_standby, sockets, plain)
    Console.print("Notices can be forged or lost, so silence proves nothing.")
    Console.print("Older relays refuse the flags that ask for a notice and that make one.")
  }
}
