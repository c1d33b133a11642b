// The transport for a relay on UDP. To run a real one, copy this file, and then do this in a loop:
//
//     outcome = forwarder.forward(own_id, hosts, receive(socket), NextHop.send)
import forwarder { NextHop }
import net
import tasks

const max_datagram_size = 65_536

pub data UdpHops { socket: net.Socket }

pub UdpHops is NextHop {
  fn send(self, host: Host, port: net.Port, message: [u8]) -> NextHop.send {
    // It sends one datagram, which is the whole message, to the host that it was given.
    claim Udp.send.calls.size == 1
    claim before Udp.send(_, to, to_port, bytes) {
      to == host and to_port == port and bytes == message
    }

    // It says :sent only if the datagram left, and :failed only if it can't have.
    claim (result is :sent) == (Udp.send returned :sent)
    claim (result is :failed) == (Udp.send returned :refused or Udp.send returned :closed)
    claim never uses Udp except [Udp.send]

    tasks.mark_side_effect()  // Or a caller's `backoff.retry` could send the message again.
    match Udp.send(@socket, host, port, message) {
      :sent => :sent
      :refused | :closed => :failed
      :timed_out => :timed_out
      :canceled => :canceled
      :malformed => :malformed
    }
  }
}

pub data NothingArrived {}

// Waits for one message, for as long as the caller allows.
pub fn receive(socket: net.Socket) -> List<u8> {
  var message = List<u8>()
  if Udp.receive(socket, edit message, max_datagram_size) is not :ok(_, _) {
    fail NothingArrived {}
  }

  message
}
