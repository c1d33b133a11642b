// One hop: what a relay makes of a message, before it sends anything.

import ./header { Header, HostId, Malformed, is_well_formed }

pub type DropReason =
  | malformed(Malformed)
  | pointer_past_end  // The pointer arrived at or past the end of the list.
  | wrong_host(HostId)  // The current segment names this host, which isn't the relay.
  | end_of_route  // The current segment is the last, so advancing would reach the end of the list.
  | budget_spent
  | unknown_host(HostId)  // The table has no entry for the next segment's host.
  | send_failed(HostId)

DropReason is Shown {
  fn text(self) -> Text {
    match self {
      :malformed(problem) => "{problem}"
      :pointer_past_end => "the pointer is at or past the end of the segment list"
      :wrong_host(id) => "the current segment names host {id}, not this relay"
      :end_of_route => "no segment follows the current one"
      :budget_spent => "the hop budget is zero"
      :unknown_host(id) => "host {id} isn't in the table"
      :send_failed(id) => "the message couldn't be sent to host {id}"
    }
  }
}

// A rewritten message, and the host that it's for.
pub data Hop { host_id: HostId, message: List<u8> }

// Checks the header, applies the current segment's rule, advances the pointer and spends one hop.
pub fn Hop.prepare(own_id: HostId, message: [u8]) -> Hop fails DropReason {
  claim succeeds == (is_for(own_id, message) and can_advance(message))
  claim if succeeds { result.host_id == next_host_id(message) }
  claim if succeeds { is_rewrite(message, result.message) }

  (arrived, payload) = Header.decode(message) catch problem { fail :malformed(problem) }
  leaving = advance(own_id, arrived)
  Hop { host_id: leaving.segments[leaving.pointer].host_id, message: leaving.encode(payload) }
}

fn advance(own_id: HostId, take arrived: Header) -> Header fails DropReason {
  current = arrived.segments.get(arrived.pointer) else fail :pointer_past_end
  if current.host_id != own_id { fail :wrong_host(current.host_id) }
  if arrived.budget == 0 { fail :budget_spent }
  next = Int(arrived.pointer) + 1
  if next == arrived.segments.size { fail :end_of_route }

  var leaving = arrived
  if current.marks { leaving.is_marked = true }
  if current.strips { leaving.segments.truncate(next + 1) }
  leaving.pointer = u8(next)
  leaving.budget -= 1
  leaving
}

// One hop again, for claims, in terms of the bytes that arrive and leave. Byte 1 is the number of
// segments, 2 is the pointer, 3 is the budget and 4 is the flags.

// Whether the message has a current segment, and that segment names this host.
pub spec fn is_for(id: HostId, message: [u8]) -> Bool {
  is_well_formed(message)
    and message[2] < message[1]
    and message.load_be32(5 + 5 * Int(message[2])) == id
}

pub spec fn can_advance(message: [u8]) -> Bool {
  is_well_formed(message) and Int(message[2]) + 1 < message[1] and message[3] > 0
}

pub spec fn next_host_id(message: [u8]) -> HostId {
  require can_advance(message)

  message.load_be32(5 + 5 * (Int(message[2]) + 1))
}

// This settles every byte that leaves.
pub spec fn is_rewrite(arrived: [u8], leaving: [u8]) -> Bool {
  require can_advance(arrived)

  rule = arrived[9 + 5 * Int(arrived[2])]
  count = if rule is 2 | 3 { Int(arrived[2]) + 2 } else { Int(arrived[1]) }
  end = 5 + 5 * count
  leaving.size >= end
    and leaving[0] == arrived[0]
    and leaving[1] == count
    and leaving[2] == Int(arrived[2]) + 1
    and leaving[3] == Int(arrived[3]) - 1
    and leaving[4] == (if rule is 1 | 3 { 1 } else { arrived[4] })
    and leaving[5..end] == arrived[5..end]
    and leaving[end..] == arrived[5 + 5 * Int(arrived[1])..]
}
