# Reviews

## 2027-01-07, at 29111ef (a second look)
This looked where the review below didn't: at the fakes as an importer uses them, and at a relay that runs from a config file. One bug was found, and it's in the speed of offline tests. None was found in `forward`. The code hasn't changed since that review, so its bug still stands, and is the worse of the two.

### Bug: `follow` takes minutes to test a large table
**Input.** An importer checks that each host of a large overlay can be reached, with `stet test`:

```stet
import lab/forwarder { Endpoint, Header, HostId, HostTable, NextHop, Segment, Standby }

test "every host is reached" with forwarder {
  set_time_limit(500s)
  var hosts = HostTable()
  for id in 1..=20000 {
    standby = Standby { host: "spare{id}.test.lab", port: 7001 }
    hosts[HostId(id)] = Endpoint { host: "host{id}.test.lab", port: 7000, standby }
    NextHop.listen(HostId(id), "host{id}.test.lab", 7000)
    NextHop.listen(HostId(id), standby.host, standby.port)
  }

  for id, _ in hosts {
    segments = [HostId(1), 2, 3, 4, id].map(host_id => Segment { host_id })
    message = Header { segments, budget: 8 }.encode("hi")
    expect forwarder.follow(hosts, message, NextHop.send).ending is :delivered(_, _)
  }
}
```

**The right answer.** It passes in about a second. SPEC.md ships the fakes so that importers can test their tables, and nothing limits a table's size. The same 80,000 hops over the same fakes take 0.3 s if the test calls `forward` for each one itself.

**What it did.** It passed after 190 s. The time grows with the square of the number of hosts, so a small lab won't notice:

| Hosts | 1,000 | 5,000 | 10,000 | 20,000 |
|-|-|-|-|-|
| Time | 0.5 s | 9 s | 36 s | 190 s |

- Without `set_time_limit`, the test of 10,000 hosts runs out of time, and `stet test` is inconclusive though the table is right.
- A hop is slowed by endpoints that are listening, even ones that it never dials. With three hosts in the table, 16,000 journeys took 0.1 s with 3 listeners, and 23 s with 16,000. A large table with few listeners is fast.
- `--optimized`, which Stet suggests, is no way round. It leaves this test out.

### For the owner to decide
1. **A standby hides a wrong first endpoint from a table's test.** With host 3's first port mistyped and its standby right, `follow` returns the very same journey as for the right table. So it does with the first endpoint right and the standby pointing at host 4. A test that only looks at the journey, like the one under "Testing a table offline", then passes a host with one working link. The ticket asks for such journeys, but README.md doesn't say to test each link with the other one down.
2. **The fakes listen where no real host can.** README.md's examples listen at whatever the table says, with `for id, endpoint in hosts`. A journey is then delivered through port 0, where a real UDP send fails. It's also delivered through `"{name}.test.lab"` with the name `core_1`, which Stet turns into the invalid host `"\0"`.
3. **An older program's CSV changes.** One that writes its table as rows of an id and a `format.Flat<Endpoint>` printed `id,host,port` against 1d6f9a8. Unedited, it now prints `id,host,port,standby`, with an empty cell in each row. Once a host has a standby, it fails with "standby: is a record, which can't be written to a single cell". The ticket says that programs "work unedited", and NOTES.md names only patterns as an exception.

### What else was tried, with no fault found
- A built relay that reads its table from a JSON file and uses the demo's provider, driven from Python over real UDP. It got an empty datagram and the largest one, and its first endpoints had port 0 or the wrong address family. Messages and notices reached their standbys with the right bytes.
- That relay sending to itself, on routes of 255 segments. Each ended in one delivery, or in one drop and one notice.
- A config file from before standbys, which reads the same. One with a repeated id, a misspelled `standby` or a standby's own standby is refused.
- `follow` with a deadline at each hop of a message and its notice, with a host taken down on the way, on a route that repeats hosts, and from the middle of a route. With a provider that isn't the fakes, it doesn't compile, though Stet's message blames the package.
- A released importer that says `must not panic`. It forwarded a payload of 500 MB in 0.1 s, and ids that differ only in their high bytes were no slower to look up.

## 2027-01-07, at 8af39bc (standbys)
One bug was found. It's about deadlines, and nothing was lost silently or sent twice.

### Bug: after a deadline, a failed send leads to neither the standby nor a drop
**Input.** Relay 2's table has host 1 at one.lab:7000, and host 3 at three.lab:7000 with the standby three-b.lab:7001. The message is `01 03 01 08 02 00000001 00 00000002 00 00000003 00 6869`. The provider can't connect to three.lab, so it sends nothing there:

```stet
type SlowHops {}

SlowHops is NextHop {
  fn send(self, host: Host, _port: net.Port, _message: [u8]) -> NextHop.send {
    tasks.mark_side_effect()
    Log.line("asked for {host}")
    if host != "three.lab" { return :sent }
    _ = tasks.sleep(1s)
    :failed
  }
}
```

The call is `tasks.limit_waits(50ms, () => forwarder.forward(2, hosts, message, NextHop.send))`, as README.md advises for setting a limit.

**The right answer.** The provider is asked for three-b.lab, and the outcome is `:forwarded(3)`. NOTES.md says that "a provider that answers `:failed` after the caller's deadline is still asked to send to the standby". README.md says that "`:failed` always leads to the host's standby or to a drop, even after a deadline", so it would also allow a drop for a failed send to 3.

**What it did.** The provider was asked only for three.lab, and answered `:failed`. The outcome was `:unconfirmed(3)`, which says that host 3 may have the message, though it can't have. There was no drop, and so no reason and no notice. A test's `NextHop.send.calls` does list a call for three-b.lab, with the result `:canceled`, but the provider never ran for it.

- With a limit of 5s, the standby gets the message.
- Without the standby, the outcome is `:dropped(:send_failed(3), :unconfirmed)`. So adding a standby turns a known drop into a message that the caller daren't send again. That notice is also called unconfirmed, though the provider was never asked to send it.
- If the task is canceled in place of the deadline, the standby is missed in the same way.
- With a limit of 0s, the provider isn't asked at all, and the outcome is `:unconfirmed(3)`.

### For the owner to decide
README.md or NOTES.md names each of these gaps. All were tried, and they could hurt a user.
1. **Some older programs no longer compile.** One that has `Endpoint { host, port } = entry` runs against 1d6f9a8, and is now refused with `fields-left`. The ticket says that programs "work unedited". The cure for each caller is to add `..`.
2. **A link that hangs never leads to its standby.** After `:timed_out` at the first endpoint, the outcome is `:unconfirmed` and there's no other send. Every send starts there, so routes through that host stay broken until the tables are edited. Trying the standby could double a message.
3. **Over UDP, nor does a dead endpoint.** With the demo's provider, nothing listening at the first endpoint and a live standby, three messages out of three were `:forwarded`, and the standby got none. You've accepted `:forwarded` over UDP, but that was before standbys.

A forged notice is read as it stands, and a 256th segment panics in the caller's code. Both are as the earlier tickets accept.

### What else was tried, with no fault found
- 200,000 random calls of `forward` from a built importer, against a separate model in Python. Every send, byte and outcome agreed, as did each delivery's way back. They had 0 to 255 segments, pointers and budgets at their edges, the largest ids, damaged and nested messages, every flag and rule, standbys equal to the first endpoint, and every answer to up to four sends.
- A journey of 255 segments and 100 KB, over a table of 200,000 hosts with every first endpoint down, that's dropped at the last hop. Its notice came back, after 1,014 sends in all and under 3 s.
- Journeys with a hop to the relay itself, a strip at the relay that drops the message, and a standby where another host listens.
- Importers that compare entries or write a table as JSON, before and after standbys. Their output was the same.
- The demo, on real sockets.
