#!/bin/sh
# Builds the demo, and runs it over real UDP sockets on the loopback address.
. test/common.sh

stet build demo/main.stet -o "$folder/demo"
"$folder/demo" > "$folder/output"
diff - "$folder/output" <<'END'
A route through hosts 0, 2, 1 and 3:
  host 0 forwards it to host 2
  host 2 forwards it to host 1
  host 1 forwards it to host 3
  host 3 reads "hello", unmarked
The same, but host 0 marks and host 2 strips:
  host 0 forwards it to host 2
  host 2 forwards it to host 1
  host 1 reads "hello", marked
With a budget of one hop:
  host 0 forwards it to host 2
  host 2 drops it: the hop budget is zero
With a budget that runs out at the destination:
  host 0 forwards it to host 2
  host 2 forwards it to host 1
  host 1 forwards it to host 3
  host 3 drops it: the hop budget is zero
With a pointer past the list:
  host 0 drops it: the pointer is at or past the end of the segment list
Through a host that the socket can't send to:
  host 0 forwards it to host 2
  host 2 drops it: the message couldn't be sent to host 4
With the table's entries for hosts 2 and 3 swapped:
  host 0 forwards it to host 2
  host 3 drops it: the current segment names host 2, not this relay
With the mark and the strip, and a reply:
  host 0 forwards it to host 2
  host 2 forwards it to host 1
  host 1 reads "hello", marked
  host 1 forwards it to host 2
  host 2 forwards it to host 0
  host 0 reads "ok", unmarked
Through a host that the socket can't send to, asking for a notice:
  host 0 forwards it to host 2
  host 2 drops it: the message couldn't be sent to host 4
  host 2 sends a notice to host 0
  host 0 learns that host 2 dropped "hello": send_failed, host 4
With a first endpoint for host 1 that can't be sent to, a standby and a reply:
  host 0 forwards it to host 2
  host 2 forwards it to host 1, at its standby
  host 1 forwards it to host 3
  host 3 reads "hello", unmarked
  host 3 forwards it to host 1, at its standby
  host 1 forwards it to host 2
  host 2 forwards it to host 0
  host 0 reads "ok", unmarked
Notices can be forged or lost, so silence proves nothing.
Older relays refuse the flags that ask for a notice and that make one.
END
