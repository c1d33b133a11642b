# Notes

## Rules that must always hold
1. **The pointer never wraps.** A message whose pointer is at or past the end of its list is dropped. It never starts its route again.
2. **The budget never underflows.** A message with no budget left is dropped, even at its destination, and every hop costs exactly one.
3. **Only the named host acts.** A relay sends nothing for a message whose current segment names another host.
4. **A hop changes little.** A relay changes only the pointer, the budget and what the current segment's rule touches. My payload arrives as I sent it.
5. **Nothing goes astray or arrives twice.** A message or a notice goes only to the first endpoint that the operator's table gives for its next segment, and then to that host's standby, if it has one and the first send is known to have failed. The standby gets exactly the same bytes, so it costs no more budget. A send with no clear answer is never tried again anywhere, since a message that did arrive would be doubled.
6. **Outcomes are true.** A message that can be forwarded is, and every message that's dropped comes with the true reason.
7. **Only a destination delivers.** A relay delivers a message exactly when its header is well formed, it isn't a notice, its current segment is the last and names that relay, and its budget isn't zero. The payload is then exactly what was sent.
8. **One true notice, when it's owed.** A relay makes one notice exactly when it drops a message that asks for one, the pointer isn't 0, and the reason is a spent budget, an unknown host or a failed send. What the notice says is true, and a notice never causes another.
9. **The way back retraces the route.** Replies and notices go back through exactly the hosts that the route names before the current one, in reverse order, unless they're dropped or lost.
10. **Headers survive a round trip.** Decoding an accepted header and encoding it again gives back the same bytes.
11. **No message can crash the relay.**
12. **A time limit loses no send.** With a limit on each send, as README.md advises, every send that these rules call for reaches my provider, until I cancel or my deadline for the whole call passes. Nothing more is sent after that, and a send that's cut off that way is unconfirmed.

## Other rules
At one relay:
- If a header is malformed in several ways, the reason is the first of these: an unknown version, fewer than 5 bytes, unknown flags, a segment list that's cut short, the earliest segment with an unknown rule bit. That segment needn't be the current one.
- A message that arrives with a budget of 1 before its last segment is sent on with 0, and the next relay drops it.
- A segment keeps its rule bits after they've been applied, and nothing clears a mark.
- If the next host of a message or a notice is the relay itself, that's an ordinary hop, through the table.
- A standby that's the same as the first endpoint, or as another host's, is dialed like any other.
- If the standby is dialed, its answer decides the outcome, or the notice's status. So two failures are one drop, and an unclear answer there is unconfirmed and owes no notice.
- A notice is read as it stands, even if no relay would have written it: with more than 16 remaining bytes, say, or a spent budget that concerns some other host. It may have a mark and rules, like any message, but its outcome doesn't show the mark.

In the fakes:
- An invalid host is one that Stet has made invalid. The fakes don't judge a name that `net.any_host` lets through.
- They tell a Unix socket's ports apart, so listen with the port that the table gives.
- A journey's `reached` has the ids that the route names, even where another relay took the message. A hop by a standby counts once.
- If a send of a journey is confirmed but nobody listens at that endpoint, the journey ends at the sender, as `:forwarded`. So does its notice's.
- A journey doesn't follow a notice whose first send was unconfirmed, though the notice may have arrived.
- In a journey, a relay's own table replaces the common one whole, standbys included. It belongs to the relay that really listens at an endpoint, whichever id the route names.
