# Notes

## Rules that must always hold
1. A message whose pointer is at or past the end of its list is dropped. It never starts its route again.
2. A message with no budget left is dropped, even at its destination. Every hop costs exactly one, so the budget never underflows.
3. A relay changes only the pointer, the budget and what the current segment's rule touches. My payload arrives as I sent it.
4. A message goes only to the host that the operator's table gives for its next segment, and at most once. It's sent a second time only if the first send is known to have failed.
5. A message that can be forwarded is, and every message that's dropped comes with the true reason.
6. Decoding an accepted header and encoding it again gives back the same bytes.
7. No message can crash the relay.
8. A relay delivers a message exactly when its header is well formed, it isn't a notice, its current segment is the last and names that relay, and its budget isn't zero. The payload is then exactly what was sent.
9. A relay sends nothing for a message whose current segment names another host.
10. A message causes at most one notice, and a notice causes none.
11. A relay makes a notice exactly when it's owed: it dropped a message that asks for one, the pointer wasn't 0, and the reason was a spent budget, an unknown host or a failed send. What the notice says is true.
12. Replies and notices go back through exactly the hosts that the route names before the current one, in reverse order, unless they're dropped or lost.
13. A standby is dialed only for its own host, after that host's first endpoint has failed, and with exactly the same bytes. It costs no more budget.
14. A host with no standby is dialed at its one endpoint, and nowhere else.
15. With a time limit on each send, as README.md advises, every send that these rules call for reaches my provider, until I cancel or my deadline for the whole call passes. Nothing more is sent after that, and a send that's cut off that way is unconfirmed.

## Other rules
- If a message has several faults, the reason is the first of these: a malformed header, a pointer past the end, the wrong host, a spent budget, an unknown host, a failed send, an unreadable notice.
- If a header is malformed in several ways, the reason is the first of these: an unknown version, fewer than 5 bytes, unknown flags, a segment list that's cut short, the earliest segment with an unknown rule bit.
- A message that arrives with a budget of 1 before its last segment is sent on with 0, and the next relay drops it.
- A strip keeps the next segment, which becomes the destination. On the route A, B, C, a strip at A has the message delivered at B, and C never gets it.
- If the next segment names the relay itself, that's an ordinary hop, through the table.
- A segment keeps its rule bits after they've been applied, and nothing clears a mark.
- An unknown rule bit in any segment makes the header malformed, even if that segment isn't the current one.
- A send with no clear answer is never tried again, even at a standby, since a message that did arrive would then be doubled. That goes for a notice too.
- Every send starts with the first endpoint, whatever happened last time. A standby that's the same as the first endpoint, or as another host's, is dialed like any other.
- If the standby is dialed, its answer decides the outcome, or the notice's status. So two failures are one drop, with at most one notice, and an unclear answer there is unconfirmed and owes none.
- A notice may be marked, and may have rules, like any message. Its outcome doesn't show the mark.
- A notice is read as it stands, even if no relay would have written it: with more than 16 remaining bytes, say, or a spent budget that concerns some other host.
- To the fakes, an invalid host is one that Stet has made invalid. They don't judge a name that `net.any_host` lets through. They tell a Unix socket's ports apart, so listen with the port that the table gives.
- A journey's `reached` has the ids that the route names, even where another relay took the message. A hop by a standby counts once, and the journey goes on as the relay that listens there.
- If a send of a journey is confirmed but nobody listens at that endpoint, the journey ends at the sender, as `:forwarded`. So does its notice's.
- A journey doesn't follow a notice whose first send was unconfirmed, though the notice may have arrived.
- In a journey, a relay's own table replaces the common one whole, standbys included. It belongs to the relay that really listens at an endpoint, whichever id the route names.
