// Generated journeys, against plain models that share no code with the package.
import forwarder {
  DropReason, Endpoint, Header, HostId, HostTable, Kind, NoticeJourney, NoticeStatus, Outcome,
  Route, Segment,
}
import ./lab {
  dialed, endpoint_of, journey_of, learns, listen, standby_of, start_lab, take_down, with_standby,
}

with forwarder

// Few values, so that routes revisit hosts.
type LabHost = u8 where 1 <= it <= 4
type Small = u8 where it <= 8
data Stop { host: LabHost, marks: Bool, strips: Bool }
type Stops = List<Stop> where it.size <= 255
type NonEmptyStops = List<Stop> where 1 <= it.size <= 255

fn segments_of(stops: Stops) -> Route {
  stops.map(stop => Segment { host_id: stop.host, marks: stop.marks, strips: stop.strips })
}

// The model walks the list once, as the sender would imagine it, and never writes a header. Host
// 4 isn't in the table. The relay `occupant` listens where the table puts host 3, so that entry is
// right only if it's 3.
test "a journey agrees with a plain walk" (
  stops: Stops,
  budget: Small,
  payload: List<u8>,
  occupant: LabHost,
  asks: Bool,
) {
  var reached = List<HostId>(), is_marked = false, size = stops.size, is_astray = false
  while not is_astray
      and reached.size + 1 < size
      and reached.size < budget
      and stops[reached.size + 1].host != 4 {
    here = stops[reached.size]
    if here.marks { is_marked = true }
    if here.strips { size = reached.size + 2 }
    next = stops[reached.size + 1].host
    reached.push(next)
    is_astray = next == 3 and occupant != 3
  }

  var hosts = start_lab()
  _ = hosts.swap_remove(4)
  listen(occupant, endpoint_of(3))
  segments = segments_of(stops)
  kind = if asks { Kind.asks_for_notice } else { Kind.plain }
  journey = journey_of(hosts, Header { segments, budget, kind }, payload)
  expect journey.reached == reached

  hops = u8(reached.size)
  (header, delivered) = Header.decode(journey.message)
  expect header
    == Header { segments: segments[..size], budget: budget - hops, pointer: hops, is_marked, kind }
  expect delivered == payload

  // Only the sender can be host 4, and a notice for it can't leave the relay after it.
  status: NoticeStatus = if not asks or hops == 0 {
    :not_owed
  } else if stops[hops - 1].host == 4 {
    :not_sent
  } else {
    :sent
  }

  expect journey.ending
    == if size == 0 {
      :dropped(:pointer_past_end, :not_owed)
    } else if is_astray {
      :dropped(:wrong_host(3), :not_owed)
    } else if hops == budget {
      :dropped(:budget_spent, status)
    } else if hops + 1 == size {
      :delivered(Header { ..header, is_marked: is_marked or stops[hops].marks }, payload)
    } else {
      :dropped(:unknown_host(4), status)
    }
}

type Links = no_standby | both_up | first_down | standby_down

// The relay `forgetful` lacks the host `forgotten` in its table, and the host `down` is down at all
// of its endpoints. `links` is for hosts 1 to 4.
data Faults { forgetful: LabHost, forgotten: LabHost, down: LabHost?, links: [Links; 4] }

fn Faults.set_up_lab(self) -> HostTable {
  var hosts = start_lab()
  for i, links in @links {
    id = HostId(i + 1)
    if links is not :no_standby { hosts[id] = with_standby(endpoint_of(id), standby_of(id)) }
    if links is not :standby_down { listen(id, standby_of(id)) }
    if links is :first_down { take_down([endpoint_of(id)]) }
  }

  if @down is some(id) { take_down([endpoint_of(id), standby_of(id)]) }
  hosts
}

fn Faults.between(self, from: HostId, to: HostId) -> DropReason? {
  if from == @forgetful and to == @forgotten { return :unknown_host(to) }
  if @down is some(down) and down == to { return :send_failed(to) }
  none
}

// The hosts after the first that a message gets to on this route, and the fault that stops it.
fn Faults.walk(self, route: [HostId]) -> (List<HostId>, DropReason?) {
  for at in 1..route.size {
    if @between(route[at - 1], route[at]) is some(fault) { return (copy route[1..at], fault) }
  }

  (copy route[1..], none)
}

// The endpoints that are dialed on that walk, in order.
fn Faults.dials(self, route: [HostId]) -> List<Endpoint> {
  var dials = List<Endpoint>()
  for at in 1..route.size {
    to = route[at]
    fault = @between(route[at - 1], to)
    if fault is :unknown_host(_) { break }

    dials.push(endpoint_of(to))
    links = @links[to - 1]
    if links is :first_down or (fault is not none and links is not :no_standby) {
      dials.push(standby_of(to))
    }

    if fault is not none { break }
  }

  dials
}

// The model walks a list of ids out and back, and never writes a header.
test "replies and notices agree with a plain walk back" (
  stops: NonEmptyStops,
  budget: Small,
  payload: List<u8>,
  faults: Faults,
) {
  size = min((stops.find_where(stop => stop.strips) else stops.size) + 2, stops.size)
  route = stops[..size].map(stop => HostId(stop.host))
  way_out = route.first_items(Int(budget) + 1)
  (reached, fault) = faults.walk(way_out)
  drop = if reached.size == budget { DropReason.budget_spent } else { fault }
  way_back = route[..reached.size + 1].reversed()
  (reached_back, fault_back) = faults.walk(way_back)
  dials = faults.dials(way_out) + faults.dials(way_back)

  hosts = faults.set_up_lab()
  var own_table = copy hosts
  _ = own_table.swap_remove(faults.forgotten)
  own_tables = Map.of_pairs([(HostId(faults.forgetful), own_table)])
  segments = segments_of(stops)
  header = Header { segments, budget, kind: :asks_for_notice }
  journey = journey_of(hosts, header, payload, own_tables)
  expect journey.reached == reached

  reason = drop else {
    :delivered(arrived, _) = journey.ending else panic("it wasn't delivered")
    expect journey.notice is none

    reply = arrived.way_back() else panic("there's no way back")
    back = journey_of(hosts, reply, "ok", own_tables)
    expect back.reached == reached_back and back.notice is none
    expect dialed() == dials
    if fault_back is some(broken) {
      expect back.ending == :dropped(broken, :not_owed)
    } else {
      expect back.ending is :delivered(_, answer) and answer == "ok".bytes
    }

    return
  }

  expect dialed() == dials
  if reached_back.is_empty() {
    expect journey.ending
      == :dropped(reason, if reached.is_empty() { :not_owed } else { :not_sent })
    expect journey.notice is none
    return
  }

  relay = way_back[0]
  excerpt = payload.first_items(16)
  ending: Outcome = match (fault_back, reason) {
    (some(broken), _) => :dropped(broken, :not_owed)
    (none, :unknown_host(id)) => learns(relay, :unknown_host, id, excerpt)
    (none, :send_failed(id)) => learns(relay, :send_failed, id, excerpt)
    (none, _) => learns(relay, :budget_spent, relay, excerpt)
  }

  expect journey.ending == :dropped(reason, :sent)
  expect journey.notice == NoticeJourney { reached: reached_back, ending }
}
