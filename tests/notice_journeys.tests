// Journeys of messages that ask for a notice, and of the notices that come back.
import forwarder {
  DropReason, Endpoint, Header, HostId, HostTable, Journey, NextHop, Notice, NoticeJourney,
  NoticeReason, Outcome, Segment,
}
import tasks
import ./lab {
  dialed, endpoint_of, header_via, journey_of, listen, standby_of, start_lab, table_of, take_down,
  with_standby,
}

with forwarder

fn were_sends_to(ids: [HostId]) -> Bool { dialed() == ids.map(id => endpoint_of(id)) }

fn learns(dropped_by: HostId, reason: NoticeReason, host_id: HostId, excerpt: [u8]) -> Outcome {
  :notice(Notice { dropped_by, reason, host_id, excerpt })
}

fn journey_with_budget(budget: u8) -> Journey {
  journey_of(start_lab(), header_via([1, 2, 3, 4], budget, kind: :asks_for_notice))
}

test "the sender learns where the budget ran out" {
  budget = each(u8(1), 2, 3)
  relay = HostId(budget) + 1
  journey = journey_with_budget(budget)
  expect journey.reached.last() == relay and journey.ending == :dropped(:budget_spent, :sent)

  way_back: List<HostId> = [3, 2, 1]
  expect journey.notice == NoticeJourney {
    reached: way_back.last_items(budget),
    ending: learns(relay, :budget_spent, relay, "hi"),
  }
}

test "a message that's delivered has no notice" {
  journey = journey_with_budget(4)
  expect journey.ending is :delivered(_, _) and journey.notice is none
  expect were_sends_to([2, 3, 4])
}

test "nor has one that never leaves its sender" {
  journey = journey_with_budget(0)
  expect journey.ending == :dropped(:budget_spent, :not_owed) and journey.notice is none
  expect NextHop.send never called
}

test "the sender learns which host is down, and which message was dropped" {
  hosts = start_lab()
  take_down([endpoint_of(4)])
  header = header_via([1, 2, 3, 4], kind: :asks_for_notice)
  expect journey_of(hosts, header, "abcdefghijklmnopqrst") == Journey {
    reached: [2, 3],
    message: Header { ..header, pointer: 2, budget: 6 }.encode("abcdefghijklmnopqrst"),
    ending: :dropped(:send_failed(4), :sent),
    notice: NoticeJourney {
      reached: [2, 1],
      ending: learns(3, :send_failed, 4, "abcdefghijklmnop"),
    },
  }

  expect were_sends_to([2, 3, 4, 2, 1])
}

test "a notice is dropped where the way back is broken, and causes no other" {
  own_tables = Map.of_pairs([(HostId(2), table_of([3]))])
  message = header_via([1, 2, 3, 9], kind: :asks_for_notice).encode("hi")
  journey = forwarder.follow(start_lab(), message, NextHop.send, own_tables)
  expect journey.reached == [2, 3] and journey.ending == :dropped(:unknown_host(9), :sent)
  expect journey.notice
    == NoticeJourney { reached: [2], ending: :dropped(:unknown_host(1), :not_owed) }
  expect were_sends_to([2, 3, 2])
}

test "a notice goes on as the relay that listens where the dropping relay's table sends it" {
  var astray = table_of([2])
  astray[2] = endpoint_of(4)
  own_tables = Map.of_pairs([(HostId(3), astray)])
  message = header_via([1, 2, 3, 9], kind: :asks_for_notice).encode("hi")
  expect forwarder.follow(start_lab(), message, NextHop.send, own_tables).notice
    == NoticeJourney { reached: [2], ending: :dropped(:wrong_host(2), :not_owed) }
  expect were_sends_to([2, 3, 4])
}

test "a notice that's unconfirmed or not sent isn't followed" {
  (answer, ending) = each(
    (NextHop.send.failed, Outcome.dropped(:unknown_host(9), :not_sent)),
    (NextHop.send.timed_out, Outcome.dropped(:unknown_host(9), :unconfirmed)),
  )

  NextHop.send.answer_next(:sent)
  NextHop.send.answer_next(answer)
  journey = journey_of(start_lab(), header_via([1, 2, 9], kind: :asks_for_notice))
  expect journey.ending == ending and journey.notice is none
  expect were_sends_to([2, 1])
}

test "a notice that's confirmed where nobody listens isn't read" {
  hosts = start_lab()
  take_down([endpoint_of(1)])
  for _ in 0..2 { NextHop.send.answer_next(:sent) }
  expect journey_of(hosts, header_via([1, 2, 9], kind: :asks_for_notice)).notice
    == NoticeJourney { reached: [], ending: :forwarded(1) }
}

test "a notice has the budget to come back along the longest route" {
  ids = List.filled_by(255, i => HostId(1 + i % 4))
  message = header_via(ids, budget: 254, kind: :asks_for_notice).encode("hi")
  expect forwarder.follow(start_lab(), message, NextHop.send).notice
    == NoticeJourney { reached: ids[..254].reversed(), ending: learns(3, :budget_spent, 3, "hi") }
}

test "whatever is lost or late, each message causes at most one notice, which is its own" {
  hosts = start_lab()
  payloads = ["a", "b", "c"]
  header = header_via([1, 2, 3, 9], kind: :asks_for_notice)
  journeys = simulate(
    () => tasks.map(
      payloads,
      payload => tasks.limit_waits(5s, () => journey_of(hosts, header, payload)),
    )
  )

  whole_way = [HostId(2), 3, 2, 1].map(id => endpoint_of(id))
  for i, journey in journeys {
    arrivals = NextHop.deliveries.filter(delivery => delivery.message.ends_with(payloads[i]))
    confirmed = journey.reached.size + (journey.notice?.reached.size else 0)
    expect arrivals.map(delivery => delivery.to) == whole_way.first_items(arrivals.size)

    if journey.notice is some(notice) and notice.ending is not :unconfirmed(_) {
      expect notice
        == NoticeJourney { reached: [2, 1], ending: learns(3, :unknown_host, 9, payloads[i]) }
      expect arrivals.size == 4
    } else {
      expect journey.ending is :unconfirmed(_) | :dropped(:unknown_host(9), :unconfirmed)
        or journey.notice is not none
      expect confirmed <= arrivals.size <= confirmed + 1
    }
  }
}

type LabHost = u8 where 1 <= it <= 4
type Small = u8 where it <= 8
data Stop { host: LabHost, marks: Bool, strips: Bool }
type Stops = List<Stop> where 1 <= it.size <= 255

type Links = no_standby | both_up | first_down | standby_down

// The relay `forgetful` lacks the host `forgotten` in its table, and the host `down` is down at all
// of its endpoints. `links` is for hosts 1 to 4.
data Faults { forgetful: LabHost, forgotten: LabHost, down: LabHost?, links: [Links; 4] }

fn Faults.set_up_lab(self) -> HostTable {
  var hosts = start_lab()
  for i, links in @links {
    id = HostId(i + 1)
    if links is not :no_standby { hosts[id] = with_standby(endpoint_of(id), standby_of(id)) }
    if links is not :standby_down { listen(id, standby_of(id)) }
    if links is :first_down { take_down([endpoint_of(id)]) }
  }

  if @down is some(id) { take_down([endpoint_of(id), standby_of(id)]) }
  hosts
}

fn Faults.between(self, from: HostId, to: HostId) -> DropReason? {
  if from == @forgetful and to == @forgotten { return :unknown_host(to) }
  if @down is some(down) and down == to { return :send_failed(to) }
  none
}

// The hosts after the first that a message gets to on this route, and the fault that stops it.
fn Faults.walk(self, route: [HostId]) -> (List<HostId>, DropReason?) {
  for at in 1..route.size {
    if @between(route[at - 1], route[at]) is some(fault) { return (copy route[1..at], fault) }
  }

  (copy route[1..], none)
}

// The endpoints that are dialed on that walk, in order.
fn Faults.dials(self, route: [HostId]) -> List<Endpoint> {
  var dials = List<Endpoint>()
  for at in 1..route.size {
    to = route[at]
    fault = @between(route[at - 1], to)
    if fault is :unknown_host(_) { break }

    dials.push(endpoint_of(to))
    links = @links[to - 1]
    if links is :first_down or (fault is not none and links is not :no_standby) {
      dials.push(standby_of(to))
    }

    if fault is not none { break }
  }

  dials
}

// The model walks a list of ids out and back, and never writes a header.
test "replies and notices agree with a plain walk back" (
  stops: Stops,
  budget: Small,
  payload: List<u8>,
  faults: Faults,
) {
  size = min((stops.find_where(stop => stop.strips) else stops.size) + 2, stops.size)
  route = stops[..size].map(stop => HostId(stop.host))
  way_out = route.first_items(Int(budget) + 1)
  (reached, fault) = faults.walk(way_out)
  drop = if reached.size == budget { DropReason.budget_spent } else { fault }
  way_back = route[..reached.size + 1].reversed()
  (reached_back, fault_back) = faults.walk(way_back)
  dials = faults.dials(way_out) + faults.dials(way_back)

  hosts = faults.set_up_lab()
  var own_table = copy hosts
  _ = own_table.swap_remove(faults.forgotten)
  own_tables = Map.of_pairs([(HostId(faults.forgetful), own_table)])
  segments =
    stops.map(stop => Segment { host_id: stop.host, marks: stop.marks, strips: stop.strips })
  message = Header { segments, budget, kind: :asks_for_notice }.encode(payload)
  journey = forwarder.follow(hosts, message, NextHop.send, own_tables)
  expect journey.reached == reached

  reason = drop else {
    :delivered(arrived, _) = journey.ending else panic("it wasn't delivered")
    expect journey.notice is none

    reply = arrived.way_back() else panic("there's no way back")
    back = journey_of(hosts, reply, "ok", own_tables)
    expect back.reached == reached_back and back.notice is none
    expect dialed() == dials
    if fault_back is some(broken) {
      expect back.ending == :dropped(broken, :not_owed)
    } else {
      expect back.ending is :delivered(_, answer) and answer == "ok".bytes
    }

    return
  }

  expect dialed() == dials
  if reached_back.is_empty() {
    expect journey.ending
      == :dropped(reason, if reached.is_empty() { :not_owed } else { :not_sent })
    expect journey.notice is none
    return
  }

  relay = way_back[0]
  excerpt = payload.first_items(16)
  ending: Outcome = match (fault_back, reason) {
    (some(broken), _) => :dropped(broken, :not_owed)
    (none, :unknown_host(id)) => learns(relay, :unknown_host, id, excerpt)
    (none, :send_failed(id)) => learns(relay, :send_failed, id, excerpt)
    (none, _) => learns(relay, :budget_spent, relay, excerpt)
  }

  expect journey.ending == :dropped(reason, :sent)
  expect journey.notice == NoticeJourney { reached: reached_back, ending }
}
