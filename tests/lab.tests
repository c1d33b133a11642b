// The lab that the tests share. Hosts 1 to 4 listen under their own ids, and host 9 is unknown.
import codec
import forwarder {
  Endpoint, Header, HostId, HostTable, Journey, Kind, NextHop, Notice, NoticeReason, Outcome,
  Segment, Standby,
}

with forwarder

// Endpoints share their hosts and their ports, so code that looks at just one of those is caught.
pub fn endpoint_of(id: HostId) -> Endpoint {
  Endpoint { host: "rack{id / 2}.test.lab", port: if id % 2 == 0 { 7000 } else { 7001 } }
}

pub fn standby_of(id: HostId) -> Endpoint { Endpoint { host: "spare{id}.test.lab", port: 7002 } }

pub fn with_standby(first: Endpoint, second: Endpoint) -> Endpoint {
  Endpoint { ..first, standby: Standby { host: second.host, port: second.port } }
}

pub fn table_of(ids: [HostId]) -> HostTable { Map.of(ids, id => (id, endpoint_of(id))) }

pub fn start_lab() -> HostTable {
  hosts = table_of([1, 2, 3, 4])
  for id, endpoint in hosts { listen(id, endpoint) }
  hosts
}

// Every host but 1 has a standby, and listens there too.
pub fn start_lab_with_standbys() -> HostTable {
  var hosts = start_lab()
  for id in [HostId(2), 3, 4] { add_with_standby(edit hosts, id) }
  hosts
}

// Puts a host in the table with a standby, and has it listen at both of its endpoints.
pub fn add_with_standby(edit hosts: HostTable, id: HostId) {
  hosts[id] = with_standby(endpoint_of(id), standby_of(id))
  listen(id, endpoint_of(id))
  listen(id, standby_of(id))
}

pub fn listen(id: HostId, at: Endpoint) { NextHop.listen(id, at.host, at.port) }

pub fn take_down(endpoints: [Endpoint]) {
  for at in endpoints { NextHop.take_down(at.host, at.port) }
}

// A route through these hosts, with no rules.
pub fn header_via(ids: [HostId], budget: u8 = 8, pointer: u8 = 0, kind: Kind = :plain) -> Header {
  Header { segments: ids.map(host_id => Segment { host_id }), budget, pointer, kind }
}

pub fn journey_of(
  hosts: HostTable,
  header: Header,
  payload: [u8] = "hi",
  own_tables: Map<HostId, HostTable> = Map(),
) -> Journey {
  forwarder.follow(hosts, header.encode(payload), NextHop.send, own_tables)
}

// The outcome of a notice that has come back to the sender.
pub fn learns(dropped_by: HostId, reason: NoticeReason, host_id: HostId, excerpt: [u8]) -> Outcome {
  :notice(Notice { dropped_by, reason, host_id, excerpt })
}

pub fn hex(text: Str) -> List<u8> {
  codec.from_hex(text.replace(" ", "")) else panic("it isn't hex")
}

pub data Send { to: Endpoint, message: List<u8> }

// Every send so far, in order, whether or not anyone took it.
pub fn sends() -> List<Send> {
  NextHop.send.calls.map(call => Send {
    to: Endpoint { host: call.args.host, port: call.args.port },
    message: call.args.message,
  })
}

pub fn dialed() -> List<Endpoint> { sends().map(send => send.to) }
