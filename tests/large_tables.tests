// Testing a large table has to be quick.
import forwarder { Header, HostId, HostTable, NextHop, Segment }
import ./lab { endpoint_of, listen, standby_of, with_standby }

with forwarder

// Each of these hosts listens at a first endpoint and a standby of its own.
fn add_hosts(edit hosts: HostTable, first: Int, last: Int) {
  for number in first..=last {
    id = HostId(number)
    hosts[id] = with_standby(endpoint_of(id), standby_of(id))
    listen(id, endpoint_of(id))
    listen(id, standby_of(id))
  }
}

test "a journey to each of 20,000 hosts fits in the usual time limit" {
  var hosts = HostTable()
  add_hosts(edit hosts, 1, 20_000)
  for id, _ in hosts {
    segments = [HostId(1), 2, 3, 4, id].map(host_id => Segment { host_id })
    journey = forwarder.follow(hosts, Header { segments, budget: 8 }.encode("hi"), NextHop.send)
    expect journey.reached == [2, 3, 4, id] and journey.ending is :delivered(_, _)
  }
}
