// Fake next hops, for testing a host table offline. A test gets them by saying `with forwarder`.

// A host and a port, where an Endpoint is a table's entry and may have a standby too.
data Address { host: Host, port: Port }

// A message that a listener took. `to` has no standby, and is an Endpoint so that a test can
// compare it with its table's entries.
pub data Delivery { to: Endpoint, message: List<u8> }

// Only an endpoint that's listening takes a message, and at first none is. `deliveries` has every
// message that an endpoint took, whatever the relay there then made of it.
pub shared type FakeNextHops {
  listeners: Map<Address, HostId> = Map(),
  pub readonly deliveries: List<Delivery> = [],
}

// Puts the relay with this id at an endpoint, in place of any that was there. Where no real host
// can be, it does nothing, so sends there still fail.
pub fn FakeNextHops.listen(edit self, id: HostId, host: Host, port: Port) {
  if can_be_dialed(host, port) { @listeners[Address { host, port }] = id }
}

// Stet turns every invalid host into "\0". A Unix socket ignores its port.
fn can_be_dialed(host: Host, port: Port) -> Bool {
  host != "\0" and (port != 0 or net.is_socket(host))
}

pub fn FakeNextHops.take_down(edit self, host: Host, port: Port) {
  _ = @listeners.swap_remove(Address { host, port })
}

// Use this, and not `NextHop.listeners`, which copies the whole map each time that it's read.
fn FakeNextHops.listener_at(self, at: Address) -> HostId? { @listeners.get(at) }

pub FakeNextHops is NextHop {
  fn send(edit self, host: Host, port: Port, message: [u8]) -> NextHop.send {
    to = Address { host, port }
    if not @listeners.has(to) { return :failed }
    @deliveries.push(Delivery { to: Endpoint { host: to.host, port }, message })
    :sent
  }
}

with NextHop = FakeNextHops {}

pub data Journey {
  reached: List<HostId>,  // The ids that it was sent to, in order, wherever the table put them.
  message: List<u8>,  // What the last host got.
  ending: Outcome,  // What that host made of it, which is `:delivered` at a destination.
  notice: NoticeJourney? = none,  // The way of the notice, if that host sent one.
}

// The ending is `:notice` if the notice got back to the sender.
pub data NoticeJourney { reached: List<HostId>, ending: Outcome }

// Follows a message from its current segment, and then its notice if one is sent, as if every host
// were a relay. Each has its table in `own_tables`, or else has `hosts`. After each send, it goes
// on as the relay that listens at that endpoint, whichever id the table gave it. So the fakes have
// to be the provider. Pass `NextHop.send` as `send`, as for `forward`.
pub fn follow(
  hosts: HostTable,
  message: [u8],
  send: fn(Host, Port, [u8]) -> NextHop.send,
  own_tables: Map<HostId, HostTable> = Map(),
) -> Journey {
  (decoded, _) = Header.decode(message) catch problem {
    return no_journey(message, :malformed(problem))
  }

  first = decoded.segments.get(decoded.pointer) else return no_journey(message, :pointer_past_end)

  start = take_turn(first.host_id, message, hosts, own_tables, send)
  (reached, end) = follow_sends(start, hosts, own_tables, send)
  var notice: NoticeJourney? = none
  if end.outcome is :dropped(_, :sent) {
    // The last relay made a notice by itself, and forwarded it to the host before it on the route.
    previous = decoded.segments[decoded.pointer + reached.size - 1].host_id
    turned_back = Turn { arrived: [], outcome: :forwarded(previous), last_send: end.last_send }
    (reached_back, notice_end) = follow_sends(turned_back, hosts, own_tables, send)
    notice = NoticeJourney { reached: reached_back, ending: notice_end.outcome }
  }

  Journey { reached, message: end.arrived, ending: end.outcome, notice }
}

// A message with no current segment has no relay to start at, and any relay would drop it alike.
fn no_journey(message: [u8], reason: DropReason) -> Journey {
  Journey { reached: [], message, ending: :dropped(reason, :not_owed) }
}

// What a relay tried to send, whether or not anyone took it.
data Send { to: Address, message: List<u8> }

// What one relay got, and what it did about it.
data Turn { arrived: List<u8>, outcome: Outcome, last_send: Send? }

fn take_turn(
  id: HostId,
  take arrived: List<u8>,
  hosts: HostTable,
  own_tables: Map<HostId, HostTable>,
  send: fn(Host, Port, [u8]) -> NextHop.send,
) -> Turn {
  var last_send: Send? = none
  outcome = forward(id, own_tables.get(id) else hosts, arrived, (host, port, bytes) => {
    last_send = Send { to: Address { host, port }, message: bytes }
    send(host, port, bytes)
  })

  Turn { arrived, outcome, last_send }
}

// For as long as each relay forwards, this gives a turn to the one that listens where it sent. If
// nobody listens there by now, no relay reads it. It returns the ids reached, and the last turn.
fn follow_sends(
  take start: Turn,
  hosts: HostTable,
  own_tables: Map<HostId, HostTable>,
  send: fn(Host, Port, [u8]) -> NextHop.send,
) -> (List<HostId>, Turn) {
  var turn = start, reached = List<HostId>()
  while turn.outcome is :forwarded(id) {
    sent = turn.last_send.take() else break
    listener = NextHop.listener_at(sent.to) else break
    reached.push(id)
    turn = take_turn(listener, sent.message, hosts, own_tables, send)
  }

  (reached, turn)
}
