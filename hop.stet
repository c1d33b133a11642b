// One hop: what a relay makes of a message, before it sends anything.

import ./header { Header, HostId, Malformed }

pub type DropReason =
  | malformed(Malformed)
  | pointer_past_end  // The pointer arrived at or past the end of the list.
  | end_of_route  // The current segment is the last, so advancing would reach the end of the list.
  | budget_spent
  | unknown_host(HostId)  // The table has no entry for the next segment's host.
  | send_failed(HostId)

DropReason is Shown {
  fn text(self) -> Text {
    match self {
      :malformed(problem) => "{problem}"
      :pointer_past_end => "the pointer is at or past the end of the segment list"
      :end_of_route => "no segment follows the current one"
      :budget_spent => "the hop budget is zero"
      :unknown_host(id) => "host {id} isn't in the table"
      :send_failed(id) => "the message couldn't be sent to host {id}"
    }
  }
}

// A rewritten message, and the host that it's for.
pub data Hop { host_id: HostId, message: List<u8> }

// Checks the header, applies the current segment's rule, advances the pointer and spends one hop.
pub fn Hop.prepare(message: [u8]) -> Hop fails DropReason {
  (arrived, payload) = Header.decode(message) catch problem { fail :malformed(problem) }
  leaving = advance(arrived)
  Hop { host_id: leaving.segments[leaving.pointer].host_id, message: leaving.encode(payload) }
}

fn advance(take arrived: Header) -> Header fails DropReason {
  current = arrived.segments.get(arrived.pointer) else fail :pointer_past_end
  next = Int(arrived.pointer) + 1
  if next == arrived.segments.size { fail :end_of_route }
  if arrived.budget == 0 { fail :budget_spent }

  var leaving = arrived
  if current.marks { leaving.is_marked = true }
  if current.strips { leaving.segments.truncate(next + 1) }
  leaving.pointer = u8(next)
  leaving.budget -= 1
  leaving
}
