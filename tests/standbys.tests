// Standbys, first at one relay and then along whole routes.
import forwarder {
  Header, HostId, HostTable, Journey, NextHop, Notice, NoticeJourney, NoticeStatus, Outcome,
}
import ./lab {
  dialed, endpoint_of, header_via, hex, journey_of, listen, sends, standby_of,
  start_lab_with_standbys, table_of, take_down, with_standby,
}

with forwarder

// What the relay with this id makes of a message on the route 1, 2, 3, 4.
fn forward_on_route(id: HostId, hosts: HostTable) -> Outcome {
  message = header_via([1, 2, 3, 4], pointer: u8(id - 1), kind: :asks_for_notice).encode("hi")
  forwarder.forward(id, hosts, message, NextHop.send)
}

test "the standby gets the same bytes when the first endpoint is down, and only while it is" {
  hosts = start_lab_with_standbys()
  arrived = hex("01 03 01 07 02 00000001 00 00000002 01 00000003 00 6869")
  leaving = hex("01 03 02 06 03 00000001 00 00000002 01 00000003 00 6869")

  take_down([endpoint_of(3)])
  expect forwarder.forward(2, hosts, arrived, NextHop.send) == :forwarded(3)
  expect dialed() == [endpoint_of(3), standby_of(3)]

  listen(3, endpoint_of(3))
  expect forwarder.forward(2, hosts, arrived, NextHop.send) == :forwarded(3)
  expect dialed() == [endpoint_of(3), standby_of(3), endpoint_of(3)]
  expect sends().map(send => send.message) == [leaving, leaving, leaving]
}

test "a send with no clear answer may have arrived, so the standby isn't dialed" {
  NextHop.send.answer_next(each(:timed_out, :canceled, :malformed))
  expect forward_on_route(2, start_lab_with_standbys()) == :unconfirmed(3)
  expect dialed() == [endpoint_of(3)]
}

test "no clear answer from the standby is no drop, and owes no notice" {
  NextHop.send.answer_next(:failed)
  NextHop.send.answer_next(each(:timed_out, :canceled, :malformed))
  expect forward_on_route(2, start_lab_with_standbys()) == :unconfirmed(3)
  expect dialed() == [endpoint_of(3), standby_of(3)]
}

test "two failed sends are one drop, whose notice uses a standby too" {
  hosts = start_lab_with_standbys()
  take_down([endpoint_of(4), standby_of(4), endpoint_of(2)])
  status = each(NoticeStatus.sent, NoticeStatus.not_sent)
  if status is :not_sent { take_down([standby_of(2)]) }

  expect forward_on_route(3, hosts) == :dropped(:send_failed(4), status)
  expect dialed() == [endpoint_of(4), standby_of(4), endpoint_of(2), standby_of(2)]

  notice = hex("01 03 01 02 04 00000003 00 00000002 00 00000001 00 03 00000004 6869")
  expect sends()[2..].map(send => send.message) == [notice, notice]
}

test "a notice with no clear answer is unconfirmed, and goes no further" {
  failures = each(2, 3)
  for _ in 0..failures { NextHop.send.answer_next(:failed) }
  NextHop.send.answer_next(each(:timed_out, :canceled, :malformed))

  expect forward_on_route(3, start_lab_with_standbys()) == :dropped(:send_failed(4), :unconfirmed)
  expect dialed() == [endpoint_of(4), standby_of(4), endpoint_of(2), standby_of(2)][..failures + 1]
}

test "a host with no standby gets one send, though the others have them" {
  hosts = start_lab_with_standbys()
  take_down([endpoint_of(1)])
  message = header_via([2, 1], kind: :asks_for_notice).encode("hi")
  expect forwarder.forward(2, hosts, message, NextHop.send) == :dropped(:send_failed(1), :not_owed)
  expect dialed() == [endpoint_of(1)]
}

test "a standby that's the first endpoint again, or another host's, is dialed like any other" {
  second = each(endpoint_of(3), endpoint_of(4), standby_of(4))
  var hosts = start_lab_with_standbys()
  hosts[3] = with_standby(endpoint_of(3), second)

  NextHop.send.answer_next(:failed)
  expect forward_on_route(2, hosts) == :forwarded(3)
  expect dialed() == [endpoint_of(3), second]
}

test "a standby that's another host's first endpoint doesn't lead on to that host's standby" {
  var hosts = start_lab_with_standbys()
  hosts[3] = with_standby(endpoint_of(3), endpoint_of(4))
  take_down([endpoint_of(3), endpoint_of(4)])

  expect forward_on_route(2, hosts) == :dropped(:send_failed(3), :sent)
  expect dialed() == [endpoint_of(3), endpoint_of(4), endpoint_of(1)]
}

// Journeys through hosts that have standbys.

fn journey_to_four(hosts: HostTable) -> Journey {
  journey_of(hosts, header_via([1, 2, 3, 4], kind: :asks_for_notice))
}

test "while the first endpoints are up, no standby is dialed" {
  journey = journey_to_four(start_lab_with_standbys())
  expect journey.reached == [2, 3, 4] and journey.ending is :delivered(_, _)
  expect dialed() == [endpoint_of(2), endpoint_of(3), endpoint_of(4)]
}

test "a hop by a standby counts once and costs no more budget, for a reply too" {
  hosts = start_lab_with_standbys()
  take_down([endpoint_of(2), endpoint_of(3)])
  header = header_via([1, 2, 3, 4], budget: 4, kind: :asks_for_notice)
  arrived = Header { ..header, pointer: 3, budget: 1 }
  expect journey_of(hosts, header) == Journey {
    reached: [2, 3, 4],
    message: arrived.encode("hi"),
    ending: :delivered(arrived, copy "hi".bytes),
  }

  expect dialed() == [endpoint_of(2), standby_of(2), endpoint_of(3), standby_of(3), endpoint_of(4)]

  back = arrived.way_back() else panic("there's no way back")
  reply = journey_of(hosts, back, "ok")
  expect reply.reached == [3, 2, 1]
  expect reply.ending is :delivered(_, payload) and payload == "ok".bytes
  expect dialed()[5..]
    == [endpoint_of(3), standby_of(3), endpoint_of(2), standby_of(2), endpoint_of(1)]
}

test "a notice is followed from the standby that took it" {
  hosts = start_lab_with_standbys()
  take_down([endpoint_of(4), standby_of(4), endpoint_of(2)])
  journey = journey_to_four(hosts)
  expect journey.reached == [2, 3] and journey.ending == :dropped(:send_failed(4), :sent)

  notice = Notice { dropped_by: 3, reason: :send_failed, host_id: 4, excerpt: copy "hi".bytes }
  expect journey.notice == NoticeJourney { reached: [2, 1], ending: :notice(notice) }
  expect dialed()[..5]
    == [endpoint_of(2), standby_of(2), endpoint_of(3), endpoint_of(4), standby_of(4)]
  expect dialed()[5..] == [endpoint_of(2), standby_of(2), endpoint_of(1)]
}

test "a journey goes on as the relay that listens at the standby" {
  hosts = start_lab_with_standbys()
  take_down([endpoint_of(3)])
  listen(4, standby_of(3))
  journey = journey_to_four(hosts)
  expect journey.reached == [2, 3] and journey.ending == :dropped(:wrong_host(3), :not_owed)
  expect dialed() == [endpoint_of(2), endpoint_of(3), standby_of(3)]
}

test "the standby isn't dialed if the wrong host takes the message at the first endpoint" {
  hosts = start_lab_with_standbys()
  listen(4, endpoint_of(3))
  journey = journey_to_four(hosts)
  expect journey.reached == [2, 3] and journey.ending == :dropped(:wrong_host(3), :not_owed)
  expect dialed() == [endpoint_of(2), endpoint_of(3)]
}

test "a relay's own table may have a standby that the common one lacks" {
  hosts = start_lab_with_standbys()
  take_down([endpoint_of(1)])
  listen(1, standby_of(1))
  var own_table = copy hosts
  own_table[1] = with_standby(endpoint_of(1), standby_of(1))

  message = header_via([2, 1], kind: :asks_for_notice).encode("hi")
  journey = forwarder.follow(hosts, message, NextHop.send, Map.of_pairs([(HostId(2), own_table)]))
  expect journey.reached == [1] and journey.ending is :delivered(_, _)
  expect dialed() == [endpoint_of(1), standby_of(1)]
}

test "a relay with its own table doesn't use the common one's standbys" {
  hosts = start_lab_with_standbys()
  take_down([endpoint_of(3)])
  own_tables = Map.of_pairs([(HostId(2), table_of([3]))])
  header = header_via([2, 3], kind: :asks_for_notice)
  expect journey_of(hosts, header, "hi", own_tables).ending == :dropped(:send_failed(3), :not_owed)
  expect dialed() == [endpoint_of(3)]
}
