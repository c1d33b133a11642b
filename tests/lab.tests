// A lab for the tests of replies, notices and standbys. Hosts 1 to 4 listen under their own ids.
import codec
import forwarder { Endpoint, Header, HostId, HostTable, NextHop, Segment, Standby }

with forwarder

pub fn endpoint_of(id: HostId) -> Endpoint { Endpoint { host: "host{id}.test.lab", port: 7000 } }

pub fn table_of(ids: [HostId]) -> HostTable { Map.of(ids, id => (id, endpoint_of(id))) }

pub fn start_lab() -> HostTable {
  hosts = table_of([1, 2, 3, 4])
  for id, endpoint in hosts { NextHop.listen(id, endpoint.host, endpoint.port) }
  hosts
}

pub fn standby_of(id: HostId) -> Endpoint { Endpoint { host: "spare{id}.test.lab", port: 7001 } }

pub fn with_standby(first: Endpoint, second: Endpoint) -> Endpoint {
  Endpoint { ..first, standby: Standby { host: second.host, port: second.port } }
}

// Every host but 1 has a standby, and listens there too.
pub fn start_lab_with_standbys() -> HostTable {
  var hosts = start_lab()
  for id in [HostId(2), 3, 4] {
    hosts[id] = with_standby(endpoint_of(id), standby_of(id))
    listen(id, standby_of(id))
  }

  hosts
}

pub fn listen(id: HostId, at: Endpoint) { NextHop.listen(id, at.host, at.port) }

pub fn take_down(endpoints: [Endpoint]) {
  for at in endpoints { NextHop.take_down(at.host, at.port) }
}

pub fn dialed() -> List<Endpoint> {
  NextHop.send.calls.map(call => Endpoint { host: call.args.host, port: call.args.port })
}

pub fn asking_via(ids: [HostId]) -> Header {
  Header { segments: ids.map(host_id => Segment { host_id }), budget: 8, kind: :asks_for_notice }
}

pub fn hex(text: Str) -> List<u8> {
  codec.from_hex(text.replace(" ", "")) else panic("it isn't hex")
}
