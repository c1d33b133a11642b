// Journeys through hosts that have standbys.
import forwarder { Header, HostId, HostTable, Journey, NextHop, Notice, NoticeJourney }
import ./lab {
  dialed, endpoint_of, header_via, journey_of, listen, standby_of, start_lab_with_standbys,
  table_of, take_down, with_standby,
}

with forwarder

fn journey_to_four(hosts: HostTable) -> Journey {
  journey_of(hosts, header_via([1, 2, 3, 4], kind: :asks_for_notice))
}

test "while the first endpoints are up, no standby is dialed" {
  journey = journey_to_four(start_lab_with_standbys())
  expect journey.reached == [2, 3, 4] and journey.ending is :delivered(_, _)
  expect dialed() == [endpoint_of(2), endpoint_of(3), endpoint_of(4)]
}

test "a hop by a standby counts once and costs no more budget, for a reply too" {
  hosts = start_lab_with_standbys()
  take_down([endpoint_of(2), endpoint_of(3)])
  header = header_via([1, 2, 3, 4], budget: 4, kind: :asks_for_notice)
  arrived = Header { ..header, pointer: 3, budget: 1 }
  expect journey_of(hosts, header) == Journey {
    reached: [2, 3, 4],
    message: arrived.encode("hi"),
    ending: :delivered(arrived, copy "hi".bytes),
  }

  expect dialed() == [endpoint_of(2), standby_of(2), endpoint_of(3), standby_of(3), endpoint_of(4)]

  back = arrived.way_back() else panic("there's no way back")
  reply = journey_of(hosts, back, "ok")
  expect reply.reached == [3, 2, 1]
  expect reply.ending is :delivered(_, payload) and payload == "ok".bytes
  expect dialed()[5..]
    == [endpoint_of(3), standby_of(3), endpoint_of(2), standby_of(2), endpoint_of(1)]
}

test "a notice is followed from the standby that took it" {
  hosts = start_lab_with_standbys()
  take_down([endpoint_of(4), standby_of(4), endpoint_of(2)])
  journey = journey_to_four(hosts)
  expect journey.reached == [2, 3] and journey.ending == :dropped(:send_failed(4), :sent)

  notice = Notice { dropped_by: 3, reason: :send_failed, host_id: 4, excerpt: copy "hi".bytes }
  expect journey.notice == NoticeJourney { reached: [2, 1], ending: :notice(notice) }
  expect dialed()[..5]
    == [endpoint_of(2), standby_of(2), endpoint_of(3), endpoint_of(4), standby_of(4)]
  expect dialed()[5..] == [endpoint_of(2), standby_of(2), endpoint_of(1)]
}

test "a journey goes on as the relay that listens at the standby" {
  hosts = start_lab_with_standbys()
  take_down([endpoint_of(3)])
  listen(4, standby_of(3))
  journey = journey_to_four(hosts)
  expect journey.reached == [2, 3] and journey.ending == :dropped(:wrong_host(3), :not_owed)
  expect dialed() == [endpoint_of(2), endpoint_of(3), standby_of(3)]
}

test "the standby isn't dialed if the wrong host takes the message at the first endpoint" {
  hosts = start_lab_with_standbys()
  listen(4, endpoint_of(3))
  journey = journey_to_four(hosts)
  expect journey.reached == [2, 3] and journey.ending == :dropped(:wrong_host(3), :not_owed)
  expect dialed() == [endpoint_of(2), endpoint_of(3)]
}

test "a relay's own table may have a standby that the common one lacks" {
  hosts = start_lab_with_standbys()
  take_down([endpoint_of(1)])
  listen(1, standby_of(1))
  var own_table = copy hosts
  own_table[1] = with_standby(endpoint_of(1), standby_of(1))

  message = header_via([2, 1], kind: :asks_for_notice).encode("hi")
  journey = forwarder.follow(hosts, message, NextHop.send, Map.of_pairs([(HostId(2), own_table)]))
  expect journey.reached == [1] and journey.ending is :delivered(_, _)
  expect dialed() == [endpoint_of(1), standby_of(1)]
}

test "a relay with its own table doesn't use the common one's standbys" {
  hosts = start_lab_with_standbys()
  take_down([endpoint_of(3)])
  own_tables = Map.of_pairs([(HostId(2), table_of([3]))])
  header = header_via([2, 3], kind: :asks_for_notice)
  expect journey_of(hosts, header, "hi", own_tables).ending == :dropped(:send_failed(3), :not_owed)
  expect dialed() == [endpoint_of(3)]
}
