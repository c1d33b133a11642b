// `follow`: where a journey starts and stops, whose table it uses, and how it shows a wrong one.
import forwarder { Endpoint, Header, HostId, HostTable, Journey, NextHop, Outcome }
import ./lab {
  dialed, endpoint_of, header_via, journey_of, listen, sends, standby_of, start_lab, take_down,
}

with forwarder

test "an entry that points where nothing listens shows up as a failed send" {
  var hosts = start_lab()
  hosts[3] = each(Endpoint { ..hosts[3], host: "mistyped.lab" }, Endpoint { ..hosts[3], port: 7 })
  journey = journey_of(hosts, header_via([1, 2, 3]))
  expect journey.reached == [2] and journey.ending == :dropped(:send_failed(3), :not_owed)
}

test "an entry that points at the wrong live host shows up as a drop there" {
  right = start_lab()
  var hosts = copy right
  hosts[3] = right[1]
  journey = journey_of(hosts, header_via([1, 2, 3]))
  expect journey.reached == [2, 3] and journey.ending == :dropped(:wrong_host(3), :not_owed)
  expect NextHop.deliveries.map(delivery => delivery.to) == [right[2], right[1]]
}

test "a table with two entries swapped ends in a drop for the wrong host" {
  var hosts = start_lab()
  hosts[2] = endpoint_of(3)
  hosts[3] = endpoint_of(2)
  expect journey_of(hosts, header_via([1, 2, 3])).ending == :dropped(:wrong_host(2), :not_owed)
  expect dialed() == [endpoint_of(3)]
}

test "a journey goes on as the relay that was last put at an endpoint" {
  hosts = start_lab()
  message = header_via([1, 2]).encode([])
  listen(9, endpoint_of(2))
  expect forwarder.follow(hosts, message, NextHop.send).ending
    == :dropped(:wrong_host(2), :not_owed)

  listen(2, endpoint_of(2))
  expect forwarder.follow(hosts, message, NextHop.send).ending is :delivered(_, _)
}

test "a relay's own table takes the place of the common one, and of nobody else's" {
  hosts = start_lab()
  spare = standby_of(3)
  listen(3, spare)
  own_tables = Map.of_pairs([(HostId(2), Map.of_pairs([(HostId(3), spare)]))])

  journey = journey_of(hosts, header_via([2, 3, 1, 3, 2, 1]), [], own_tables)
  expect journey.reached == [3, 1, 3, 2] and journey.ending == :dropped(:unknown_host(1), :not_owed)
  expect NextHop.deliveries.map(delivery => delivery.to) == [spare, hosts[1], hosts[3], hosts[2]]
}

test "a relay's own table may have a host that the common one lacks" {
  own_tables = Map.of_pairs([(HostId(1), start_lab())])
  journey = journey_of(HostTable(), header_via([1, 2]), [], own_tables)
  expect journey.reached == [2] and journey.ending is :delivered(_, _)
}

test "a relay can listen at several endpoints" {
  var hosts = start_lab()
  listen(2, standby_of(2))
  expect journey_of(hosts, header_via([1, 2])).ending is :delivered(_, _)

  hosts[2] = standby_of(2)
  expect journey_of(hosts, header_via([1, 2])).ending is :delivered(_, _)
}

test "a send that's confirmed where nobody listens doesn't end in a delivery" {
  hosts = start_lab()
  take_down([endpoint_of(2)])
  NextHop.send.answer_next(:sent)
  message = header_via([1, 2]).encode([])
  expect forwarder.follow(hosts, message, NextHop.send)
    == Journey { reached: [], message, ending: :forwarded(2) }
}

test "a host that's down stops only the routes through it" {
  hosts = start_lab()
  take_down([endpoint_of(2)])
  expect journey_of(hosts, header_via([1, 2, 3])).ending == :dropped(:send_failed(2), :not_owed)
  expect journey_of(hosts, header_via([1, 3])).reached == [3]
}

test "a journey that stops at a send keeps the message that the last host got" {
  hosts = start_lab()
  (answer, ending) = each(
    (NextHop.send.failed, Outcome.dropped(:send_failed(3), :not_owed)),
    (:timed_out, :unconfirmed(3)),
    (:canceled, :unconfirmed(3)),
    (:malformed, :unconfirmed(3)),
  )

  NextHop.send.answer_next(:sent)
  NextHop.send.answer_next(answer)
  journey = journey_of(hosts, header_via([1, 2, 3, 1]), "hello")
  expect NextHop.send.calls.size == 2
  expect journey == Journey { reached: [2], message: sends()[0].message, ending }
}

test "a malformed message goes nowhere" {
  expect forwarder.follow(start_lab(), [1, 2, 0], NextHop.send) == Journey {
    reached: [],
    message: [1, 2, 0],
    ending: :dropped(:malformed(:truncated), :not_owed),
  }

  expect NextHop.send never called
}

test "a journey starts at the relay that the current segment names, if there is one" {
  hosts = start_lab()
  header = header_via([1, 2, 3])
  past = Header { ..header, pointer: each(3, 255) }.encode([])
  expect forwarder.follow(hosts, past, NextHop.send)
    == Journey { reached: [], message: past, ending: :dropped(:pointer_past_end, :not_owed) }
  expect NextHop.send never called

  midway = Header { ..header, pointer: 1 }.encode([])
  expect forwarder.follow(hosts, midway, NextHop.send).reached == [3]
}
