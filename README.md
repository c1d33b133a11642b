# forwarder
In some lab networks and overlay meshes, the sender of a message chooses the whole path that it takes. This Stet package is the relay that runs on each host of such a network. You give it a message that has arrived, and it sends that on to the next host, hands it to you if it has reached its destination, or drops it and says why.

A message is a header followed by a payload, which relays never change. These are the header's parts:
- The **route** is a list of **segments**, one for each host that the message should visit. A segment names its host by a number, the **host id**. The last one is the destination.
- The **pointer** says which segment is the current one. Each relay moves it on by one, and it never wraps back to the start.
- The **budget** limits how far the message can go. Each hop from one host to the next costs one.
- A segment may have rules for its relay to apply. A **mark** sets a flag that later hosts can see. A **strip** removes the segments after the next one, which becomes the destination. So on the route A, B, C, a strip at A has the message delivered at B, and C never gets it.

Each relay has a **table**, which gives the **endpoint** for each host id: a host name and a port. An entry may also have a **standby**, which is a second endpoint to try if the first fails. A sender may ask for a **notice**, which is a short message that comes back if its own is dropped.

## Running a relay
In the folder that holds this package, make a program and add the package to it. These commands assume that the package's folder is named forwarder. It needs no grants.

```sh name=setup
stet new relay tool empty
cd relay
stet add ../forwarder lab/forwarder
```

Put this in src/main.stet. It calls `forward` with the relay's own host id, its table and one message. You also supply the transport, as a provider of the port `NextHop`, and this one only prints.

```stet name=program
import lab/forwarder { Endpoint, Header, HostId, HostTable, NextHop, Outcome, Segment }
import net
import tasks

const own_id: HostId = 1  // A relay needn't be in its own table.

fn lab_hosts() -> HostTable {
  var hosts = HostTable()
  hosts[2] = Endpoint { host: "core.lab", port: 7000 }
  hosts[3] = Endpoint { host: "edge.lab", port: 7000 }
  hosts
}

// The first segment is the relay that the sender dials, and the last is the destination.
fn greeting() -> List<u8> {
  Header {
    segments: [Segment { host_id: 1, marks: true }, Segment { host_id: 2 }, Segment { host_id: 3 }],
    budget: 8,
  }.encode("hello")
}

type PrintedHops {}

PrintedHops is NextHop {
  fn send(self, host: Host, _port: net.Port, message: [u8]) -> NextHop.send {
    tasks.mark_side_effect()  // Or a caller's `backoff.retry` could send the message again.
    Console.print("{message.size} bytes for {host}")
    :sent
  }
}

fn report(outcome: Outcome) {
  match outcome {
    :forwarded(id) => Console.print("forwarded to host {id}")
    :delivered(_, payload) => Console.print("read {payload.utf8_lossy()}")
    :notice(notice) => Console.print("host {notice.dropped_by} dropped a message")
    :dropped(reason, _) => Console.print("dropped: {reason}")
    :unconfirmed(id) => Console.print("host {id} may not have got it")
  }
}

fn main() {
  with NextHop = PrintedHops {} {
    report(forwarder.forward(own_id, lab_hosts(), greeting(), NextHop.send))
  }
}
```

Then run it:

```sh name=run
stet run
```

It prints:

```text name=output
25 bytes for core.lab
forwarded to host 2
```

The later examples on this page are tests. Put any of them in src/main.tests, and run `stet test`.

For a real network, copy the provider for UDP in demo/udp.stet. To watch four hosts use it on your machine, run `stet build demo/main.stet -o tmp/demo` in this package's folder, and then `tmp/demo`.

**Headers aren't authenticated,** so whoever can reach a relay can send to any host in its table.

### Your provider
Passing `NextHop.send` is what lets the package dial. Your provider has two duties:
- It calls `tasks.mark_side_effect()` before it sends. The package and its fakes can't, since that takes a grant, so `backoff.retry` does repeat a send to the fakes.
- It answers `:failed` only if it knows that nothing was sent. If a send times out, is canceled or breaks, it answers `:timed_out`, `:canceled` or `:malformed`.

### What `forward` returns
| The outcome is | When |
|-|-|
| `:forwarded(id)` | Your provider said that it sent the message to the next host. That doesn't mean that it arrived, since UDP, for one, can lose or double a datagram. |
| `:unconfirmed(id)` | The send timed out, was canceled or broke, so the next host may or may not have the message. |
| `:delivered(header, payload)` | The current segment is the last and names this relay, the budget isn't zero, and the message isn't a notice. Nothing is sent. The last segment's mark is applied, and the rest of the header is as it arrived, pointer and budget included. |
| `:notice(notice)` | A notice has reached its destination, which is this relay. |
| `:dropped(reason, notice)` | The message goes no further, for one of the reasons below. `notice` says whether a notice went back. |

| The reason is | When (the first row that fits) |
|-|-|
| `:malformed(why)` | Its header is cut short, or has an unknown version, flag or rule bit, or says that it both asks for a notice and is one. |
| `:pointer_past_end` | Its pointer is at or past the end of the list. |
| `:wrong_host(id)` | Its current segment names the host `id`, which isn't this relay. |
| `:budget_spent` | Its budget is zero, even at its destination. So a route of n segments needs a budget of n. |
| `:unknown_host(id)` | The next segment's host isn't in the table. |
| `:send_failed(id)` | The provider answered `:failed`, for any standby too. |
| `:unreadable_notice` | It's a notice that ends here, and its payload is under 5 bytes or has an unknown reason. |

## Testing a table offline
`with forwarder` gives a test fake next hops. They take messages only where you `listen`, which says which host id is at an endpoint. That lasts until you `listen` there again or `take_down`. They compare hosts as text, so spell each one as the table does, and they keep every message that they took in `NextHop.deliveries`. A send to an invalid host or to port 0 fails, as a real one would, even if you listen there. A Unix socket still works with port 0.

`follow` runs a message along its whole route over those fakes, as if every host were a relay with the table that you pass. To give some relays their own, pass a `Map<HostId, HostTable>` as `own_tables`. It starts at the relay that the current segment names, and after each send it goes on as the relay that listens at that endpoint. So an entry that points at the wrong live host ends the journey in `:dropped(:wrong_host(id), :not_owed)`.

```stet name=journey
test "the table reaches the edge by way of the core" with forwarder {
  NextHop.listen(2, "core.lab", 7000)
  NextHop.listen(3, "edge.lab", 7000)

  journey = forwarder.follow(lab_hosts(), greeting(), NextHop.send)
  expect journey.ending is :delivered(_, payload) and payload == "hello".bytes
}
```

**That test isn't enough for a table with standbys,** since a journey is delivered as long as one link of each host works. A right standby hides a mistyped first endpoint, and a right first endpoint hides a standby that points at another host. So follow a message over each link alone. Take this table:

```stet
fn site_hosts() -> HostTable {
  var hosts = HostTable()
  hosts[2] = Endpoint { host: "two.lab", port: 7000 }
  hosts[3] = Endpoint { host: "three.lab", port: 7000 }
  hosts[3].standby = forwarder.Standby { host: "three-b.lab", port: 7001 }
  hosts[4] = Endpoint { host: "four.lab", port: 7000 }
  hosts
}
```

The test writes out where the hosts really listen. If it took that from the table, any mistake would be in both.

```stet name=links
test "each link of each host leads to that host" with forwarder {
  listeners = [
    (2, Endpoint { host: "two.lab", port: 7000 }),
    (3, Endpoint { host: "three.lab", port: 7000 }),
    (3, Endpoint { host: "three-b.lab", port: 7001 }),
    (4, Endpoint { host: "four.lab", port: 7000 }),
  ]

  for (id, at) in listeners { NextHop.listen(forwarder.HostId(id), at.host, at.port) }

  var bad_links = List<Text>()
  for id, entry in site_hosts() {
    var links: List<Endpoint> = [Endpoint { host: entry.host, port: entry.port }]
    if entry.standby is some(standby) {
      links.push(Endpoint { host: standby.host, port: standby.port })
    }

    header = Header { segments: [Segment { host_id: own_id }, Segment { host_id: id }], budget: 2 }
    for link in links {
      // This table has just the one link, so no other can stand in for it.
      journey = forwarder.follow(Map.of_pairs([(id, link)]), header.encode("hello"), NextHop.send)
      if journey.ending is not :delivered(_, _) {
        bad_links.push("host {id} at {link.host}:{link.port.number()}")
      }
    }
  }

  expect bad_links == []

  // The table leaves out no link, as it would if a standby only repeated its first endpoint.
  expect Set.of(NextHop.deliveries.map(delivery => delivery.to)).size == listeners.size
}
```

## Replies and notices
A sender that wants to hear back names itself in the first segment, and passes its own message to `forward`.

`header.way_back()` is a header with the segments from the current one back to the first, and just enough budget. It has no rules and no mark, and asks for no notice. It's none if the pointer is at or past the end. To reply, a destination gives it a payload, and relays that like any message:

```stet
test "the edge replies to the sender" with forwarder {
  var hosts = lab_hosts()
  hosts[1] = Endpoint { host: "desk.lab", port: 7000 }
  for id, endpoint in hosts { NextHop.listen(id, endpoint.host, endpoint.port) }

  journey = forwarder.follow(hosts, greeting(), NextHop.send)
  :delivered(header, _) = journey.ending else panic("it wasn't delivered")
  back = header.way_back() else panic("a delivered header has a way back")

  reply = forwarder.follow(hosts, back.encode("ok"), NextHop.send)
  expect reply.reached == [2, 1]
  expect reply.ending is :delivered(_, payload) and payload == "ok".bytes
}
```

A header with `kind: :asks_for_notice` asks to hear of a drop. A relay owes a notice if it drops such a message for a spent budget, an unknown host or a failed send, unless the pointer is 0. It sends the notice at once along the way back, through its own table, and never tries again, except at a standby. The drop says that the notice was `:not_owed`, `:sent`, `:unconfirmed` or `:not_sent`, which means that its next host is unknown or its send failed, at any standby too.

Relays pass a notice on like any message, and dropping one causes no other. If the drop that ends a journey sends a notice, `follow` follows that too, and `journey.notice` has the ids that it `reached` and its own `ending`:

```stet
test "the sender learns that the edge is down" with forwarder {
  var hosts = lab_hosts()
  hosts[1] = Endpoint { host: "desk.lab", port: 7000 }
  for id, endpoint in hosts { NextHop.listen(id, endpoint.host, endpoint.port) }
  NextHop.take_down("edge.lab", 7000)

  header = Header { ..Header.decode(greeting()).0, kind: :asks_for_notice }
  journey = forwarder.follow(hosts, header.encode("hello"), NextHop.send)
  expect journey.ending == :dropped(:send_failed(3), :sent)

  :notice(notice) = journey.notice?.ending else panic("no notice came back")
  expect notice.dropped_by == 2 and notice.reason == :send_failed and notice.host_id == 3
  expect notice.excerpt == "hello".bytes
}
```

**Notices can be forged or lost, so silence proves nothing.** The way back may be broken where the way out works.

## Standbys
An entry may have one `standby`, with its own host and port. If the provider answers `:failed` for the first endpoint, the relay sends the same bytes there at once. That's still one hop. Every send starts with the first endpoint, whatever happened last time, and replies and notices use standbys too.

```stet
test "the edge is reached at its standby" with forwarder {
  var hosts = lab_hosts()
  hosts[3].standby = forwarder.Standby { host: "edge-b.lab", port: 7001 }
  NextHop.listen(2, "core.lab", 7000)
  NextHop.listen(3, "edge-b.lab", 7001)  // Nothing listens at edge.lab.

  journey = forwarder.follow(hosts, greeting(), NextHop.send)
  expect journey.reached == [2, 3] and journey.ending is :delivered(_, _)
  expect NextHop.send.calls.map(call => call.args.host) == ["core.lab", "edge.lab", "edge-b.lab"]
}
```

**One call of `forward` can make up to four sends:** two for the message, and two for its notice if both of those fail. With no standbys, it makes at most two. Outcomes name only the host's id, so log a failing link in your provider, which sees each send.

**A standby only helps when a send is known to have failed.** It isn't dialed after an unconfirmed send, or if a link loses what your provider reported as `:sent`.

## Time limits
`forward` waits for as long as your provider does. To set a limit, put it on each send, and not around `forward`. Then a send that fails at its limit still leads to the standby, and a drop to any notice that it owes, since each gets a new limit.

```stet name=time-limit
fn forward_with_limit(id: HostId, hosts: HostTable, message: [u8], limit: Duration) -> Outcome {
  forwarder.forward(id, hosts, message, (host, port, bytes) => {
    tasks.limit_waits(limit, () => NextHop.send(host, port, bytes))
  })
}

// It can't connect to core.lab, and waits until it's interrupted. It has sent nothing by then.
type StuckCore {}

StuckCore is NextHop {
  fn send(self, host: Host, _port: net.Port, _message: [u8]) -> NextHop.send {
    tasks.mark_side_effect()
    if host != "core.lab" { return :sent }
    _ = tasks.sleep(forever)
    :failed
  }
}

test "a link that's stuck connecting gives way to its standby" {
  var hosts = lab_hosts()
  hosts[2].standby = forwarder.Standby { host: "core-b.lab", port: 7001 }

  start = Clock.monotonic()
  with NextHop = StuckCore {} {
    expect forward_with_limit(own_id, hosts, greeting(), 50ms) == :forwarded(2)
  }

  expect Clock.monotonic() - start < 100ms
}
```

**One call can then wait for four times the limit,** which is 200 ms here, or for twice the limit with no standbys. A limit only interrupts your provider's waits, so that holds if it then answers at once. The limit has to be above zero, or the provider is never asked.

**Your own cancel, or your deadline for the whole call, stops all further sends,** with this limit or without. Stet then answers `:canceled` in your provider's place. A message, its copy for a standby or its notice that's cut off that way never leaves, and is reported as `:unconfirmed`, even if your provider's last answer was `:failed`.

## The format
| Bytes | Field |
|-|-|
| 1 | The version, which is 1 |
| 1 | The number of segments |
| 1 | The pointer: the index of the current segment, from 0 |
| 1 | The hop budget |
| 1 | Flags: 1 if the message is marked, plus 2 if it asks for a notice or 4 if it is one |
| 5 for each segment | A big-endian host id of 4 bytes, and the rule bits: 1 to mark, plus 2 to strip |
| The rest | The payload |

**A route has at most 255 segments.** That's checked at run time, so a `Header` that you build with more panics in your code. If a list may be longer, use `Route.of(list)`, which is then none.

| Bytes | A notice's payload |
|-|-|
| 1 | The reason: 1 for a spent budget, 2 for an unknown host, 3 for a failed send |
| 4 | The big-endian id of the host concerned: the next host, or the relay itself for a spent budget |
| The rest | The first 16 bytes of the dropped payload, or all of a shorter one |

## What's proved
These hold for each call of `forward` with `NextHop.send`, and of `forward_with_limit` above, whatever the message, the table, the relay's id and the limit. They assume that your provider makes no calls of `NextHop.send` itself. proved.stet has the claims, under the numbers of the rules in NOTES.md.

**Here a "send" is a call of `NextHop.send`, and it isn't proved that the call reaches your provider.** "Time limits" says when it doesn't.

Sending:
- A message is sent exactly when its header is well formed, its current segment names this relay, it has a next segment, its budget isn't zero and the next host is in the table.
- A pointer at or past the end always drops the message, with nothing sent at all. So does a current segment that names another host.
- The message is sent once to the next host's first endpoint. Exactly when that send fails and the host has a standby, the same bytes are sent to that standby.
- A call makes at most four sends, and none after one that didn't fail. With no standbys, it makes at most one for the message and one for its notice.
- What's sent is what arrived, with the pointer one higher, the budget one lower, and the current segment's mark and strip applied. The payload and all other bytes are unchanged, and the header is still well formed.

Delivering and replying:
- A message is delivered exactly when its header is well formed, it isn't a notice, its current segment is the last and names this relay, and its budget isn't zero. Nothing is sent then.
- A delivery has the payload and the header that arrived, with the last segment's mark applied.
- The way back has exactly the hosts from the current one back to the first, with no rules. A reply on it names each in turn, and has the budget to be delivered unchanged at the first. Whether it gets there depends on the tables and the sends.

Notices:
- Besides the message, a relay sends only its notice, exactly when one is owed and the previous host is in the table. It goes to that host's first endpoint, and to its standby if that send fails.
- A notice never causes another. A hop never changes whether a message asks for a notice or is one.
- A notice follows the way back of the dropped message. It gives the true reason and host, and the start of the payload, and it's at most 5 bytes longer than the message.
- A notice that ends at this relay, with budget left, is reported exactly when it's readable. The report is what its bytes say, whether or not that's true.

Outcomes and headers:
- The outcome agrees with the answer to the message's last send, and a notice's status with the answer to the notice's.
- The reason for a drop is true, and so is any host id, version, flags or segment that it names. If several reasons are true, it's the first in the table of reasons. NOTES.md gives the order for a malformed header.
- Decoding accepts exactly the well-formed headers, and refuses the others with the same `why` as a relay does. Encoding a decoded message gives back the same bytes, and decoding an encoded one gives back the same header and payload.
- No message makes a relay panic, short of running out of memory, or loop forever. That doesn't cover your provider, which may do either.

Those proofs stop at your provider, and take its answer on trust. The demo's UDP provider has its own (demo/udp.stet), which stop at the socket:
- It gives the socket the whole message, once, for the host and port that it was given.
- It answers `:sent` exactly when the socket took the message, and `:failed` exactly when the socket refused it or was closed.

## What's only tested
- The wording of each reason.
- Journeys of several hops, with standbys or without, and those of their notices and replies, including ones that run at the same time while sends are lost or late.
- The fake next hops and `follow`.
- That `backoff.retry` doesn't repeat a send by the demo's provider or the one on this page.
- That a limit on each send keeps none from your provider, how long a call then waits, and that a caller's deadline or cancel ends a stuck send.
- The rest of the demo. Sends that succeed or are refused are tried on real sockets, and those that break off only on a simulated network.
- That the package needs no grants, that a caller's `uses` list has to name `NextHop.send`, and that the examples on this page run as shown.

## If you have older relays or programs
Relays from before notices refuse the two flags for them. They drop a notice, or a message that asks for one, as malformed, and tell nobody.

A table from before standbys needs no edit, but a program may need one where it takes an entry apart. A pattern needs a `..`, as in `Endpoint { host, port, .. }`. A program that writes entries as CSV gains a `standby` column, and can't write a standby in it, so it fails once a host has one.
