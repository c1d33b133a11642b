// A lab for the tests of replies and notices. Hosts 1 to 4 listen under their own ids.
import codec
import forwarder { Endpoint, Header, HostId, HostTable, NextHop, Segment }

with forwarder

pub fn endpoint_of(id: HostId) -> Endpoint { Endpoint { host: "host{id}.test.lab", port: 7000 } }

pub fn table_of(ids: [HostId]) -> HostTable { Map.of(ids, id => (id, endpoint_of(id))) }

pub fn start_lab() -> HostTable {
  hosts = table_of([1, 2, 3, 4])
  for id, endpoint in hosts { NextHop.listen(id, endpoint.host, endpoint.port) }
  hosts
}

pub fn asking_via(ids: [HostId]) -> Header {
  Header { segments: ids.map(host_id => Segment { host_id }), budget: 8, kind: :asks_for_notice }
}

pub fn hex(text: Str) -> List<u8> {
  codec.from_hex(text.replace(" ", "")) else panic("it isn't hex")
}
