# Notes

## Open questions
- **What does stripping leave?** If it removed every segment after the current one, no host would be left to dial, and the rule could only drop messages. So it keeps the next segment and removes those after it, which makes the next host the destination. On the route A, B, C, a strip at A has B read the message, and C never gets it.
- **What happens at the last segment?** Advancing would put the pointer at the end of the list, so a relay drops the message, with a reason of its own. The last segment names the destination, which reads the message and doesn't forward it. So that segment's rule is never applied, and a mark there does nothing. The alternative is an outcome of its own for a delivery, with the rule applied.
- **Where does a mark go?** SPEC.md lists no field for it, so the header has a byte of flags as well.
- **Should a relay check that the current segment names it?** SPEC.md gives a relay no id of its own, so it doesn't. If a table points at the wrong relay, that one forwards the message, or reads it as if it were the destination.

## Rules that must always hold
1. A message whose pointer is at or past the end of its list is dropped. It never starts its route again.
2. A message with no budget left is dropped, even at its destination. Every hop costs exactly one, so the budget never underflows.
3. A relay changes only the pointer, the budget and what the current segment's rule touches. My payload arrives as I sent it.
4. A message goes only to the host that the operator's table gives for its next segment, and at most once.
5. A message that can be forwarded is, and every message that's dropped comes with the true reason.
6. Decoding an accepted header and encoding it again gives back the same bytes.
7. No message can crash the relay.

## Other rules
- If a message has several faults, the reason is the first of these: a malformed header, a pointer past the end, a spent budget, the end of the route, an unknown host.
- If a header is malformed in several ways, the reason is the first of these: an unknown version, fewer than 5 bytes, unknown flags, a segment list that's cut short, the earliest segment with an unknown rule bit.
- A message that arrives with a budget of 1 before its last segment is sent on with 0, and the next relay drops it.
- A segment keeps its rule bits after they've been applied, and nothing clears a mark.
- An unknown rule bit in any segment makes the header malformed, even if that segment isn't the current one.
- A send is never tried again, since a message that did arrive would then be doubled.
