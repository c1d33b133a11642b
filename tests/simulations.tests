// Journeys that run at the same time, and while sends are lost or late.
import forwarder { Endpoint, Header, HostId, HostTable, Journey, NextHop, NoticeJourney }
import tasks
import ./lab {
  endpoint_of, header_via, journey_of, learns, standby_of, start_lab, start_lab_with_standbys,
  take_down,
}

with forwarder

const payloads: List<Text> = ["a", "b", "c"]

// Starts a journey for each payload at once, under every kind of fault.
fn simulate_journeys(hosts: HostTable, header: Header) -> List<Journey> {
  simulate(() => tasks.map(payloads, payload => {
    tasks.limit_waits(5s, () => journey_of(hosts, header, payload))
  }))
}

// The endpoints that took the message with this payload, or its notice, in order.
fn arrivals_of(payload: Str) -> List<Endpoint> {
  NextHop.deliveries
    .filter(delivery => delivery.message.ends_with(payload))
    .map(delivery => delivery.to)
}

fn confirmed_hops(journey: Journey) -> Int {
  journey.reached.size + (journey.notice?.reached.size else 0)
}

test "tasks that forward at the same time each deliver their own message" {
  hosts = start_lab()
  _ = tasks.map(payloads, payload => journey_of(hosts, header_via([1, 2, 3]), payload))
  for payload in payloads { expect arrivals_of(payload).size == 2 }
}

test "whatever is lost or late, nothing arrives twice and every outcome is true" {
  hosts = start_lab()
  journeys = simulate_journeys(hosts, header_via([1, 2, 3]))

  for i, journey in journeys {
    arrivals = arrivals_of(payloads[i])
    confirmed = journey.reached.map(id => hosts[id])
    if journey.ending is :unconfirmed(id) {
      expect arrivals == confirmed or arrivals == confirmed + [hosts[id]]
    } else {
      expect journey.ending is :delivered(_, payload) and payload == payloads[i].bytes
      expect journey.reached == [2, 3] and arrivals == confirmed
    }
  }
}

test "whatever is lost or late, each message causes at most one notice, which is its own" {
  hosts = start_lab()
  journeys = simulate_journeys(hosts, header_via([1, 2, 3, 9], kind: :asks_for_notice))

  whole_way = [HostId(2), 3, 2, 1].map(id => endpoint_of(id))
  for i, journey in journeys {
    arrivals = arrivals_of(payloads[i])
    confirmed = confirmed_hops(journey)
    expect arrivals == whole_way.first_items(arrivals.size)

    if journey.notice is some(notice) and notice.ending is not :unconfirmed(_) {
      expect notice
        == NoticeJourney { reached: [2, 1], ending: learns(3, :unknown_host, 9, payloads[i]) }
      expect arrivals.size == 4
    } else {
      expect journey.ending is :unconfirmed(_) | :dropped(:unknown_host(9), :unconfirmed)
        or journey.notice is not none
      expect confirmed <= arrivals.size <= confirmed + 1
    }
  }
}

// Host 3 is up at both of its endpoints, so a send that's repeated there would arrive twice.
test "whatever is lost or late, no host gets a message or its notice at both endpoints" {
  hosts = start_lab_with_standbys()
  take_down([endpoint_of(2), endpoint_of(4), standby_of(4)])
  journeys = simulate_journeys(hosts, header_via([1, 2, 3, 4], kind: :asks_for_notice))

  whole_way = [standby_of(2), endpoint_of(3), standby_of(2), endpoint_of(1)]
  for i, journey in journeys {
    arrivals = arrivals_of(payloads[i])
    expect arrivals == whole_way.first_items(arrivals.size)

    if journey.notice?.ending is :notice(notice) {
      expect notice.excerpt == payloads[i].bytes and arrivals.size == 4
    } else {
      confirmed = confirmed_hops(journey)
      expect journey.ending is :unconfirmed(_) | :dropped(:send_failed(4), :unconfirmed)
        or journey.notice?.ending is :unconfirmed(_)
      expect confirmed <= arrivals.size <= confirmed + 1
    }
  }
}
