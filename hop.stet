// One hop: what a relay makes of a message, before it sends anything.

import ./header { Header, HostId, Malformed, has_asks_flag, is_encoding, is_well_formed }
import ./notice { Notice, NoticeReason, is_readable, notice_payload, read_notice, says }

pub type DropReason =
  | malformed(Malformed)
  | pointer_past_end    // The pointer arrived at or past the end of the list.
  | wrong_host(HostId)  // The current segment names this host, which isn't the relay.
  | budget_spent
  | unknown_host(HostId)  // The table has no entry for the next segment's host.
  | send_failed(HostId)   // It failed at the first endpoint, and at any standby.
  | unreadable_notice     // A notice ends here, and it's too short or has an unknown reason.

DropReason is Shown {
  fn text(self) -> Text {
    match self {
      :malformed(problem) => "{problem}"
      :pointer_past_end => "the pointer is at or past the end of the segment list"
      :wrong_host(id) => "the current segment names host {id}, not this relay"
      :budget_spent => "the hop budget is zero"
      :unknown_host(id) => "host {id} isn't in the table"
      :send_failed(id) => "the message couldn't be sent to host {id}"
      :unreadable_notice => "the notice is cut short or has an unknown reason"
    }
  }
}

pub type Hop =
  | onward(host_id: HostId, message: List<u8>)  // A rewritten message, and the host that it's for.
  | arrived(header: Header, payload: List<u8>)  // This relay is the destination.
  | notice(Notice)                              // This relay is the destination of a notice.

// Checks the header, and applies the current segment's rule. Unless that segment is the last, it
// then advances the pointer and spends one hop.
pub fn Hop.prepare(own_id: HostId, message: [u8]) -> Hop fails DropReason {
  claim succeeds == (is_for(own_id, message) and message[3] > 0 and not is_unreadable(message))
  claim if succeeds {
    match result {
      :onward(id, leaving) =>
        can_advance(message) and id == next_host_id(message) and is_rewrite(message, leaving)
      :arrived(header, payload) => can_deliver(message) and is_delivery(message, header, payload)
      :notice(notice) => is_reading(message, notice)
    }
  }

  (decoded, payload) = Header.decode(message) catch problem { fail :malformed(problem) }
  current = decoded.segments.get(decoded.pointer) else fail :pointer_past_end
  if current.host_id != own_id { fail :wrong_host(current.host_id) }
  if decoded.budget == 0 { fail :budget_spent }

  var header = decoded
  if current.marks { header.is_marked = true }
  next = Int(header.pointer) + 1
  if next == header.segments.size {
    if header.kind is not :notice { return :arrived(header, payload) }
    return :notice(read_notice(header.segments[0].host_id, payload) else fail :unreadable_notice)
  }

  if current.strips { header.segments.truncate(next + 1) }
  header.pointer = u8(next)
  header.budget -= 1
  :onward(header.segments[next].host_id, header.encode(payload))
}

// The notice that a relay owes for dropping this message, if any, as it is before its first hop.
pub fn owed_notice(own_id: HostId, message: [u8], reason: DropReason) -> List<u8>? {
  claim (result is not none)
    == (awaits_notice(message) and reason is :budget_spent | :unknown_host(_) | :send_failed(_))
  claim if result is some(owed) {
    match reason {
      :budget_spent => is_notice_for(message, 1, own_id, 0, owed)
      :unknown_host(id) => is_notice_for(message, 2, id, 0, owed)
      :send_failed(id) => is_notice_for(message, 3, id, 0, owed)
      else => false
    }
  }

  if not has_asks_flag(message) { return none }
  (cause, host_id) = match reason {
    :budget_spent => (NoticeReason.budget_spent, own_id)
    :unknown_host(id) => (NoticeReason.unknown_host, id)
    :send_failed(id) => (NoticeReason.send_failed, id)
    :malformed(_) | :pointer_past_end | :wrong_host(_) | :unreadable_notice => return none
  }

  (arrived, payload) = Header.decode(message) catch _ { return none }
  if arrived.pointer == 0 { return none }  // The relay is the sender, and has the outcome.
  Header { ..try arrived.way_back(), kind: :notice }.encode(notice_payload(cause, host_id, payload))
}

// One hop again, for claims, in terms of the bytes that arrive and leave. Byte 1 is the number of
// segments, 2 is the pointer, 3 is the budget and 4 is the flags.

// Whether the message has a current segment, and that segment names this host.
pub spec fn is_for(id: HostId, message: [u8]) -> Bool {
  is_well_formed(message)
    and message[2] < message[1]
    and message.load_be32(5 + 5 * Int(message[2])) == id
}

pub spec fn can_advance(message: [u8]) -> Bool {
  is_well_formed(message) and Int(message[2]) + 1 < message[1] and message[3] > 0
}

pub spec fn can_end(message: [u8]) -> Bool {
  is_well_formed(message) and Int(message[2]) + 1 == message[1] and message[3] > 0
}

pub spec fn is_notice(message: [u8]) -> Bool { is_well_formed(message) and message[4] is 4 | 5 }

pub spec fn can_deliver(message: [u8]) -> Bool { can_end(message) and not is_notice(message) }

pub spec fn payload_of(message: [u8]) -> [u8] {
  require is_well_formed(message)

  message[5 + 5 * Int(message[1])..]
}

pub spec fn is_unreadable(message: [u8]) -> Bool {
  can_end(message) and is_notice(message) and not is_readable(payload_of(message))
}

// This settles all that a relay learns from a notice.
pub spec fn is_reading(message: [u8], notice: Notice) -> Bool {
  can_end(message)
    and is_notice(message)
    and notice.dropped_by == message.load_be32(5)
    and says(payload_of(message), notice)
}

pub spec fn next_host_id(message: [u8]) -> HostId {
  require can_advance(message)

  message.load_be32(5 + 5 * (Int(message[2]) + 1))
}

// This settles every byte that leaves.
pub spec fn is_rewrite(arrived: [u8], leaving: [u8]) -> Bool {
  require can_advance(arrived)

  rule = arrived[9 + 5 * Int(arrived[2])]
  count = if rule is 2 | 3 { Int(arrived[2]) + 2 } else { Int(arrived[1]) }
  end = 5 + 5 * count
  leaving.size >= end
    and leaving[0] == arrived[0]
    and leaving[1] == count
    and leaving[2] == Int(arrived[2]) + 1
    and leaving[3] == Int(arrived[3]) - 1
    and leaving[4]
      == Int(arrived[4]) + (if rule is 1 | 3 and arrived[4] is 0 | 2 | 4 { 1 } else { 0 })
    and leaving[5..end] == arrived[5..end]
    and leaving[end..] == arrived[5 + 5 * Int(arrived[1])..]
}

// This settles all that's handed over: it's what arrived, but for the last segment's mark.
pub spec fn is_delivery(arrived: [u8], header: Header, payload: [u8]) -> Bool {
  require can_deliver(arrived)

  rule = arrived[9 + 5 * Int(arrived[2])]
  was_marked = arrived[4] is 1 | 3 | 5
  header.is_marked == (was_marked or rule is 1 | 3)
    and is_encoding(arrived, Header { ..header, is_marked: was_marked }, payload)
}

pub spec fn host_at(message: [u8], index: Int) -> HostId {
  require is_well_formed(message), 0 <= index < message[1]

  message.load_be32(5 + 5 * index)
}

// Whether the message asks for a notice, and has left its sender.
pub spec fn awaits_notice(message: [u8]) -> Bool {
  is_well_formed(message) and message[4] is 2 | 3 and 0 < message[2] < message[1]
}

// This settles every byte of the notice for a drop, as it is after this many hops.
pub spec fn is_notice_for(
  dropped: [u8],
  code: Int,
  host_id: HostId,
  hops: Int,
  sent: [u8],
) -> Bool {
  require awaits_notice(dropped)

  pointer = Int(dropped[2])
  end = 5 + 5 * (pointer + 1)
  excerpt_size = min(16, payload_of(dropped).size)
  sent.size == end + 5 + excerpt_size
    and sent[0] == 1
    and sent[1] == pointer + 1
    and sent[2] == hops
    and sent[3] == pointer + 1 - hops
    and sent[4] == 4
    and (every i in 0..pointer + 1 { sent.load_be32(5 + 5 * i) == host_at(dropped, pointer - i) })
    and (every i in 0..pointer + 1 { sent[9 + 5 * i] == 0 })
    and sent[end] == code
    and sent.load_be32(end + 1) == host_id
    and sent[end + 5..] == payload_of(dropped)[..excerpt_size]
}
