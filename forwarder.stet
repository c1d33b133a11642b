// A relay for messages whose sender chose the whole path.
//
//     match forwarder.forward(own_id, hosts, message, NextHop.send) {
//       :forwarded(_) => {}
//       :delivered(_, payload) => Console.print(payload.utf8_lossy())
//       :notice(notice) => Log.line("host {notice.dropped_by} dropped a message")
//       :dropped(reason, _) => Log.line("dropped: {reason}")
//       :unconfirmed(id) => Log.line("host {id} may not have got a message")
//     }

pub module

// Messages come from the network, so none may be able to crash a relay.
must not panic

import net { Host, Port }
import ./header
import ./hop { Hop }
import ./notice { owed_notice }

pub type HostId = header.HostId
pub type Segment = header.Segment
pub type Route = header.Route
pub type Kind = header.Kind
pub type Header = header.Header
pub type Malformed = header.Malformed
pub type DropReason = hop.DropReason
pub type Notice = notice.Notice
pub type NoticeReason = notice.NoticeReason

pub data Endpoint { host: Host, port: Port, standby: Standby? = none }

// Where a message goes if the send to its host's first endpoint fails.
pub data Standby { host: Host, port: Port }

// The operator's table. A message can't make a relay dial anything that isn't in it.
pub type HostTable = Map<HostId, Endpoint>

// The transport, which the program provides. It also chooses how long to wait.
pub port NextHop {
  // Sends one whole message, after calling `tasks.mark_side_effect`. :failed means that the host
  // didn't get it.
  send(host: Host, port: Port, message: [u8]) dials host within forever -> sent | failed
}

// What became of the notice for a drop.
pub type NoticeStatus =
  | not_owed
  | sent
  | unconfirmed  // Its send timed out or broke off.
  | not_sent     // Its next host isn't in the table, or its send failed, at any standby too.

pub type Outcome =
  | forwarded(HostId)
  | delivered(header: Header, payload: List<u8>)  // This relay is the destination.
  | notice(Notice)  // This relay is the destination of a notice, which is never a delivery.
  | dropped(reason: DropReason, notice: NoticeStatus)
  | unconfirmed(HostId)  // The send timed out or broke off, so the host may or may not have it.

// Relays one message to the host that its next segment names, or delivers it if its route ends
// here. `own_id` is this relay's host id, which needn't be in `hosts`. If it drops a message that
// asks for a notice, it may send one back. Either may go on to a standby, so a call can make four
// sends.
//
// Pass `NextHop.send` as `send`. It's a parameter because a package that calls a `dials` operation
// by itself can only be added as trusted. This way the right to dial stays with the caller, and the
// package needs no grants.
//
// To limit waiting, pass a closure that puts `tasks.limit_waits` around each `NextHop.send`. A
// limit around the whole call would cut off the standby and the notice too.
pub fn forward(
  own_id: HostId,
  hosts: HostTable,
  message: [u8],
  send: fn(Host, Port, [u8]) -> NextHop.send,
) -> Outcome {
  relay_without_notice(own_id, hosts, message, send) catch reason {
    :dropped(reason, send_notice(own_id, hosts, message, reason, send))
  }
}

// Does all that `forward` does until a drop, which is a failure here.
fn relay_without_notice(
  own_id: HostId,
  hosts: HostTable,
  message: [u8],
  send: fn(Host, Port, [u8]) -> NextHop.send,
) -> Outcome fails DropReason {
  step = Hop.prepare(own_id, message)
  match take step {
    :arrived(arrived, payload) => :delivered(arrived, payload)
    :notice(said) => :notice(said)
    :onward(id, leaving) => {
      endpoint = hosts.get(id) else fail :unknown_host(id)
      match send_to(endpoint, leaving, send) {
        :sent => :forwarded(id)
        :failed => fail :send_failed(id)
        :timed_out | :canceled | :malformed => :unconfirmed(id)
      }
    }
  }
}

// Sends the notice that's owed for a drop, if any.
fn send_notice(
  own_id: HostId,
  hosts: HostTable,
  dropped: [u8],
  reason: DropReason,
  send: fn(Host, Port, [u8]) -> NextHop.send,
) -> NoticeStatus {
  (id, owed) = owed_notice(own_id, dropped, reason) else return :not_owed
  endpoint = hosts.get(id) else return :not_sent
  match send_to(endpoint, owed, send) {
    :sent => :sent
    :failed => :not_sent
    :timed_out | :canceled | :malformed => :unconfirmed
  }
}

// Only :failed leads to the standby. After any other answer the host may have the message, and
// mustn't get it twice.
fn send_to(
  endpoint: Endpoint,
  message: [u8],
  send: fn(Host, Port, [u8]) -> NextHop.send,
) -> NextHop.send {
  answer = send(endpoint.host, endpoint.port, message)
  if answer is :failed and endpoint.standby is some(standby) {
    return send(standby.host, standby.port, message)
  }

  answer
}
