// Fake next hops, for testing a host table offline. A test gets them by saying `with forwarder`.

// `to` is just the host and port that took the message, so it never has a standby.
pub data Delivery { to: Endpoint, message: List<u8> }

// Only an endpoint that's listening takes a message, and at first none is. `deliveries` has every
// message that an endpoint took, whatever the relay there then made of it.
pub shared type FakeNextHops {
  listeners: Map<Endpoint, HostId> = Map(),
  pub readonly deliveries: List<Delivery> = [],
}

// Puts the relay with this id at an endpoint, in place of any that was there. Where no real host
// can be, it does nothing, so sends there still fail.
pub fn FakeNextHops.listen(edit self, id: HostId, host: Host, port: Port) {
  if can_be_dialed(host, port) { @listeners[Endpoint { host, port }] = id }
}

// Stet turns every invalid host into "\0". A Unix socket ignores its port.
fn can_be_dialed(host: Host, port: Port) -> Bool {
  host != "\0" and (port != 0 or net.is_socket(host))
}

pub fn FakeNextHops.take_down(edit self, host: Host, port: Port) {
  _ = @listeners.swap_remove(Endpoint { host, port })
}

// Use this, and not `NextHop.listeners`, which copies the whole map each time that it's read.
fn FakeNextHops.listener_at(self, at: Endpoint) -> HostId? { @listeners.get(at) }

pub FakeNextHops is NextHop {
  fn send(edit self, host: Host, port: Port, message: [u8]) -> NextHop.send {
    to = Endpoint { host, port }
    if not @listeners.has(to) { return :failed }
    @deliveries.push(Delivery { to, message })
    :sent
  }
}

with NextHop = FakeNextHops {}

pub data Journey {
  reached: List<HostId>,  // The ids that it was sent to, in order, wherever the table put them.
  message: List<u8>,  // What the last host got.
  ending: Outcome,  // What that host made of it, which is `:delivered` at a destination.
  notice: NoticeJourney? = none,  // The way of the notice, if that host sent one.
}

// The ending is `:notice` if the notice got back to the sender.
pub data NoticeJourney { reached: List<HostId>, ending: Outcome }

// Follows a message from its current segment, and then its notice if one is sent, as if every host
// were a relay. Each has its table in `own_tables`, or else has `hosts`. After each send, it goes
// on as the relay that listens at that endpoint, whichever id the table gave it. So the fakes have
// to be the provider. Pass `NextHop.send` as `send`, as for `forward`.
pub fn follow(
  hosts: HostTable,
  message: [u8],
  send: fn(Host, Port, [u8]) -> NextHop.send,
  own_tables: Map<HostId, HostTable> = Map(),
) -> Journey {
  first = first_relay(message) catch reason {
    return Journey { reached: [], message, ending: :dropped(reason, :not_owed) }
  }

  (journey, last_send) = follow_from(first, hosts, message, send, own_tables)
  if journey.ending is not :dropped(_, :sent) { return journey }

  // The last send was the notice's first hop, so its current segment names the host that it's for.
  sent = last_send else panic("a notice was sent with no send")
  id = first_relay(sent.message) catch _ { panic("a notice has no current segment") }
  listener = NextHop.listener_at(sent.to)
    else return Journey { ..journey, notice: NoticeJourney { reached: [], ending: :forwarded(id) } }

  (back, _) = follow_from(listener, hosts, sent.message, send, own_tables)
  Journey { ..journey, notice: NoticeJourney { reached: [id] + back.reached, ending: back.ending } }
}

// Follows just one message, from the relay `first`. It also returns the last relay's last send.
fn follow_from(
  first: HostId,
  hosts: HostTable,
  message: [u8],
  send: fn(Host, Port, [u8]) -> NextHop.send,
  own_tables: Map<HostId, HostTable>,
) -> (Journey, Delivery?) {
  var here = first, reached = List<HostId>(), arrived = copy message
  loop {
    var last_send: Delivery? = none
    outcome = forward(here, own_tables.get(here) else hosts, arrived, (host, port, bytes) => {
      last_send = Delivery { to: Endpoint { host, port }, message: bytes }
      send(host, port, bytes)
    })

    // If nobody listens there by now, no relay reads what was sent.
    if outcome is :forwarded(id)
        and last_send is some(sent)
        and NextHop.listener_at(sent.to) is some(listener) {
      here = listener
      reached.push(id)
      arrived = sent.message
    } else {
      return (Journey { reached, message: arrived, ending: outcome }, last_send)
    }
  }
}

// The host that the current segment names. If there's none, any relay drops it for this reason.
fn first_relay(message: [u8]) -> HostId fails DropReason {
  (decoded, _) = Header.decode(message) catch problem { fail :malformed(problem) }
  current = decoded.segments.get(decoded.pointer) else fail :pointer_past_end
  current.host_id
}
