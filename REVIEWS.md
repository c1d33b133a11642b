# Reviews

## 2027-01-07, at 8af39bc (standbys)
One bug was found. It's about deadlines, and nothing was lost silently or sent twice.

### Bug: after a deadline, a failed send leads to neither the standby nor a drop
**Input.** Relay 2's table has host 1 at one.lab:7000, and host 3 at three.lab:7000 with the standby three-b.lab:7001. The message is `01 03 01 08 02 00000001 00 00000002 00 00000003 00 6869`. The provider can't connect to three.lab, so it sends nothing there:

```stet
type SlowHops {}

SlowHops is NextHop {
  fn send(self, host: Host, _port: net.Port, _message: [u8]) -> NextHop.send {
    tasks.mark_side_effect()
    Log.line("asked for {host}")
    if host != "three.lab" { return :sent }
    _ = tasks.sleep(1s)
    :failed
  }
}
```

The call is `tasks.limit_waits(50ms, () => forwarder.forward(2, hosts, message, NextHop.send))`, as README.md advises for setting a limit.

**The right answer.** The provider is asked for three-b.lab, and the outcome is `:forwarded(3)`. NOTES.md says that "a provider that answers `:failed` after the caller's deadline is still asked to send to the standby". README.md says that "`:failed` always leads to the host's standby or to a drop, even after a deadline", so it would also allow a drop for a failed send to 3.

**What it did.** The provider was asked only for three.lab, and answered `:failed`. The outcome was `:unconfirmed(3)`, which says that host 3 may have the message, though it can't have. There was no drop, and so no reason and no notice. A test's `NextHop.send.calls` does list a call for three-b.lab, with the result `:canceled`, but the provider never ran for it.

- With a limit of 5s, the standby gets the message.
- Without the standby, the outcome is `:dropped(:send_failed(3), :unconfirmed)`. So adding a standby turns a known drop into a message that the caller daren't send again. That notice is also called unconfirmed, though the provider was never asked to send it.
- If the task is canceled in place of the deadline, the standby is missed in the same way.
- With a limit of 0s, the provider isn't asked at all, and the outcome is `:unconfirmed(3)`.

### For the owner to decide
README.md or NOTES.md names each of these gaps. All were tried, and they could hurt a user.
1. **Some older programs no longer compile.** One that has `Endpoint { host, port } = entry` runs against 1d6f9a8, and is now refused with `fields-left`. The ticket says that programs "work unedited". The cure for each caller is to add `..`.
2. **A link that hangs never leads to its standby.** After `:timed_out` at the first endpoint, the outcome is `:unconfirmed` and there's no other send. Every send starts there, so routes through that host stay broken until the tables are edited. Trying the standby could double a message.
3. **Over UDP, nor does a dead endpoint.** With the demo's provider, nothing listening at the first endpoint and a live standby, three messages out of three were `:forwarded`, and the standby got none. You've accepted `:forwarded` over UDP, but that was before standbys.

A forged notice is read as it stands, and a 256th segment panics in the caller's code. Both are as the earlier tickets accept.

### What else was tried, with no fault found
- 200,000 random calls of `forward` from a built importer, against a separate model in Python. Every send, byte and outcome agreed, as did each delivery's way back. They had 0 to 255 segments, pointers and budgets at their edges, the largest ids, damaged and nested messages, every flag and rule, standbys equal to the first endpoint, and every answer to up to four sends.
- A journey of 255 segments and 100 KB, over a table of 200,000 hosts with every first endpoint down, that's dropped at the last hop. Its notice came back, after 1,014 sends in all and under 3 s.
- Journeys with a hop to the relay itself, a strip at the relay that drops the message, and a standby where another host listens.
- Importers that compare entries or write a table as JSON, before and after standbys. Their output was the same.
- The demo, on real sockets.
