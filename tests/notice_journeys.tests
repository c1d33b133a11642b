// Journeys of messages that ask for a notice, and of the notices that come back.
import forwarder { Header, HostId, Journey, NextHop, NoticeJourney, Outcome }
import ./lab { dialed, endpoint_of, header_via, journey_of, learns, start_lab, table_of, take_down }

with forwarder

fn were_sends_to(ids: [HostId]) -> Bool { dialed() == ids.map(id => endpoint_of(id)) }

fn journey_with_budget(budget: u8) -> Journey {
  journey_of(start_lab(), header_via([1, 2, 3, 4], budget, kind: :asks_for_notice))
}

test "the sender learns where the budget ran out" {
  budget = each(u8(1), 2, 3)
  relay = HostId(budget) + 1
  journey = journey_with_budget(budget)
  expect journey.reached.last() == relay and journey.ending == :dropped(:budget_spent, :sent)

  way_back: List<HostId> = [3, 2, 1]
  expect journey.notice == NoticeJourney {
    reached: way_back.last_items(budget),
    ending: learns(relay, :budget_spent, relay, "hi"),
  }
}

test "a message that's delivered has no notice" {
  journey = journey_with_budget(4)
  expect journey.ending is :delivered(_, _) and journey.notice is none
  expect were_sends_to([2, 3, 4])
}

test "nor has one that never leaves its sender" {
  journey = journey_with_budget(0)
  expect journey.ending == :dropped(:budget_spent, :not_owed) and journey.notice is none
  expect NextHop.send never called
}

test "the sender learns which host is down, and which message was dropped" {
  hosts = start_lab()
  take_down([endpoint_of(4)])
  header = header_via([1, 2, 3, 4], kind: :asks_for_notice)
  expect journey_of(hosts, header, "abcdefghijklmnopqrst") == Journey {
    reached: [2, 3],
    message: Header { ..header, pointer: 2, budget: 6 }.encode("abcdefghijklmnopqrst"),
    ending: :dropped(:send_failed(4), :sent),
    notice: NoticeJourney {
      reached: [2, 1],
      ending: learns(3, :send_failed, 4, "abcdefghijklmnop"),
    },
  }

  expect were_sends_to([2, 3, 4, 2, 1])
}

test "a notice is dropped where the way back is broken, and causes no other" {
  own_tables = Map.of_pairs([(HostId(2), table_of([3]))])
  message = header_via([1, 2, 3, 9], kind: :asks_for_notice).encode("hi")
  journey = forwarder.follow(start_lab(), message, NextHop.send, own_tables)
  expect journey.reached == [2, 3] and journey.ending == :dropped(:unknown_host(9), :sent)
  expect journey.notice
    == NoticeJourney { reached: [2], ending: :dropped(:unknown_host(1), :not_owed) }
  expect were_sends_to([2, 3, 2])
}

test "a notice goes on as the relay that listens where the dropping relay's table sends it" {
  var astray = table_of([2])
  astray[2] = endpoint_of(4)
  own_tables = Map.of_pairs([(HostId(3), astray)])
  message = header_via([1, 2, 3, 9], kind: :asks_for_notice).encode("hi")
  expect forwarder.follow(start_lab(), message, NextHop.send, own_tables).notice
    == NoticeJourney { reached: [2], ending: :dropped(:wrong_host(2), :not_owed) }
  expect were_sends_to([2, 3, 4])
}

test "a notice that's unconfirmed or not sent isn't followed" {
  (answer, ending) = each(
    (NextHop.send.failed, Outcome.dropped(:unknown_host(9), :not_sent)),
    (NextHop.send.timed_out, Outcome.dropped(:unknown_host(9), :unconfirmed)),
  )

  NextHop.send.answer_next(:sent)
  NextHop.send.answer_next(answer)
  journey = journey_of(start_lab(), header_via([1, 2, 9], kind: :asks_for_notice))
  expect journey.ending == ending and journey.notice is none
  expect were_sends_to([2, 1])
}

test "a notice that's confirmed where nobody listens isn't read" {
  hosts = start_lab()
  take_down([endpoint_of(1)])
  for _ in 0..2 { NextHop.send.answer_next(:sent) }
  expect journey_of(hosts, header_via([1, 2, 9], kind: :asks_for_notice)).notice
    == NoticeJourney { reached: [], ending: :forwarded(1) }
}

test "a notice has the budget to come back along the longest route" {
  ids = List.filled_by(255, i => HostId(1 + i % 4))
  message = header_via(ids, budget: 254, kind: :asks_for_notice).encode("hi")
  expect forwarder.follow(start_lab(), message, NextHop.send).notice
    == NoticeJourney { reached: ids[..254].reversed(), ending: learns(3, :budget_spent, 3, "hi") }
}
