// One hop: what a relay makes of a message, before it sends anything.

import ./header {
  Header, HostId, Malformed, budget_of, count_of, host_at, is_encoding, is_notice, is_well_formed,
  payload_of, pointer_of,
}
import ./notice { Notice, is_reading, is_unreadable, read_notice }

pub type DropReason =
  | malformed(Malformed)
  | pointer_past_end    // The pointer arrived at or past the end of the list.
  | wrong_host(HostId)  // The current segment names this host, which isn't the relay.
  | budget_spent
  | unknown_host(HostId)  // The table has no entry for the next segment's host.
  | send_failed(HostId)   // It failed at the first endpoint, and at any standby.
  | unreadable_notice     // A notice ends here, and it's too short or has an unknown reason.

DropReason is Shown {
  fn text(self) -> Text {
    match self {
      :malformed(problem) => "{problem}"
      :pointer_past_end => "the pointer is at or past the end of the segment list"
      :wrong_host(id) => "the current segment names host {id}, not this relay"
      :budget_spent => "the hop budget is zero"
      :unknown_host(id) => "host {id} isn't in the table"
      :send_failed(id) => "the message couldn't be sent to host {id}"
      :unreadable_notice => "the notice is cut short or has an unknown reason"
    }
  }
}

pub type Hop =
  | onward(host_id: HostId, message: List<u8>)  // A rewritten message, and the host that it's for.
  | arrived(header: Header, payload: List<u8>)  // This relay is the destination.
  | notice(Notice)                              // This relay is the destination of a notice.

// Checks the header, and applies the current segment's rule. Unless that segment is the last, it
// then advances the pointer and spends one hop.
pub fn Hop.prepare(own_id: HostId, message: [u8]) -> Hop fails DropReason {
  claim succeeds
    == (is_for(own_id, message) and budget_of(message) > 0 and not is_unreadable(message))
  claim if succeeds {
    match result {
      :onward(id, leaving) =>
        can_advance(message) and id == next_host_id(message) and is_rewrite(message, leaving)
      :arrived(header, payload) => can_deliver(message) and is_delivery(message, header, payload)
      :notice(notice) => is_reading(message, notice)
    }
  }

  (decoded, payload) = Header.decode(message) catch problem { fail :malformed(problem) }
  current = decoded.segments.get(decoded.pointer) else fail :pointer_past_end
  if current.host_id != own_id { fail :wrong_host(current.host_id) }
  if decoded.budget == 0 { fail :budget_spent }

  var header = decoded
  if current.marks { header.is_marked = true }
  next = Int(header.pointer) + 1
  if next == header.segments.size {
    if header.kind is not :notice { return :arrived(header, payload) }
    return :notice(read_notice(header.segments[0].host_id, payload) else fail :unreadable_notice)
  }

  if current.strips { header.segments.truncate(next + 1) }
  (next_id, leaving) = advance(header, payload)
  :onward(next_id, leaving)
}

// Moves the pointer on and spends one hop. It returns the next host, and the message for that host.
pub fn advance(take header: Header, payload: [u8]) -> (HostId, List<u8>) {
  require Int(header.pointer) + 1 < header.segments.size, header.budget > 0

  header.pointer += 1
  header.budget -= 1
  (header.segments[header.pointer].host_id, header.encode(payload))
}

// One hop again, for claims, in terms of the bytes that arrive and leave. Byte 4 is the flags.

// Whether the message has a current segment, and that segment names this host.
pub spec fn is_for(id: HostId, message: [u8]) -> Bool {
  is_well_formed(message)
    and pointer_of(message) < count_of(message)
    and host_at(message, pointer_of(message)) == id
}

pub spec fn can_advance(message: [u8]) -> Bool {
  is_well_formed(message) and pointer_of(message) + 1 < count_of(message) and budget_of(message) > 0
}

pub spec fn can_end(message: [u8]) -> Bool {
  is_well_formed(message)
    and pointer_of(message) + 1 == count_of(message)
    and budget_of(message) > 0
}

pub spec fn can_deliver(message: [u8]) -> Bool { can_end(message) and not is_notice(message) }

pub spec fn next_host_id(message: [u8]) -> HostId {
  require can_advance(message)

  host_at(message, pointer_of(message) + 1)
}

// This settles every byte that leaves.
pub spec fn is_rewrite(arrived: [u8], leaving: [u8]) -> Bool {
  require can_advance(arrived)

  rule = arrived[9 + 5 * pointer_of(arrived)]
  count = if rule is 2 | 3 { pointer_of(arrived) + 2 } else { count_of(arrived) }
  end = 5 + 5 * count
  leaving.size >= end
    and leaving[0] == arrived[0]
    and count_of(leaving) == count
    and pointer_of(leaving) == pointer_of(arrived) + 1
    and budget_of(leaving) == budget_of(arrived) - 1
    and leaving[4]
      == Int(arrived[4]) + (if rule is 1 | 3 and arrived[4] is 0 | 2 | 4 { 1 } else { 0 })
    and leaving[5..end] == arrived[5..end]
    and leaving[end..] == payload_of(arrived)
}

// This settles all that's handed over: it's what arrived, but for the last segment's mark.
pub spec fn is_delivery(arrived: [u8], header: Header, payload: [u8]) -> Bool {
  require can_deliver(arrived)

  rule = arrived[9 + 5 * pointer_of(arrived)]
  was_marked = arrived[4] is 1 | 3 | 5
  header.is_marked == (was_marked or rule is 1 | 3)
    and is_encoding(arrived, Header { ..header, is_marked: was_marked }, payload)
}
