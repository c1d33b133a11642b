// Notices: when a relay owes one, how it's made and how it's read.
// The payload is laid out like this:
//
//   1 byte   the reason: 1 for a spent budget, 2 for an unknown host, 3 for a failed send
//   4 bytes  the big-endian id of the host concerned
//   the rest the first 16 bytes of the dropped payload, or all of a shorter one

import ./header {
  Header, HostId, asks_for_notice, budget_of, count_of, host_at, is_notice, payload_of, peek_kind,
  pointer_of,
}
import ./hop { DropReason, advance, can_end }

const fixed_size = 5
const max_excerpt_size = 16

pub table NoticeReason | code: u8 {
  budget_spent         | 1
  unknown_host         | 2
  send_failed          | 3
}

// What a relay says of a message that it dropped. Anyone can forge one.
pub data Notice {
  dropped_by: HostId,
  reason: NoticeReason,
  host_id: HostId,    // The next host, or the relay itself for a spent budget.
  excerpt: List<u8>,  // The start of the dropped payload, to tell which message it was.
}

// The notice that a relay owes for dropping this message, if any. It returns the host before this
// one on the route, and the notice as it's sent to that host.
pub fn owed_notice(own_id: HostId, dropped: [u8], reason: DropReason) -> (HostId, List<u8>)? {
  claim (result is not none) == is_owed(dropped, reason)
  claim if result is some((to, notice)) {
    to == previous_host_id(dropped) and match reason {
      :budget_spent => is_notice_for(dropped, :budget_spent, own_id, notice)
      :unknown_host(id) => is_notice_for(dropped, :unknown_host, id, notice)
      :send_failed(id) => is_notice_for(dropped, :send_failed, id, notice)
      else => false
    }
  }

  // Most messages don't ask, and this saves decoding those again.
  if peek_kind(dropped) is not :asks_for_notice { return none }
  (cause, host_id) = match reason {
    :budget_spent => (NoticeReason.budget_spent, own_id)
    :unknown_host(id) => (NoticeReason.unknown_host, id)
    :send_failed(id) => (NoticeReason.send_failed, id)
    :malformed(_) | :pointer_past_end | :wrong_host(_) | :unreadable_notice => return none
  }

  (arrived, payload) = Header.decode(dropped) catch _ { return none }
  if arrived.pointer == 0 { return none }  // The relay is the sender, and has the outcome.
  back = Header { ..try arrived.way_back(), kind: :notice }
  advance(back, notice_payload(cause, host_id, payload))
}

fn notice_payload(reason: NoticeReason, host_id: HostId, dropped: [u8]) -> List<u8> {
  var payload: List<u8> = [reason.code]
  payload.put_be32(host_id)
  payload.extend(dropped.first_items(max_excerpt_size))
  payload
}

// Reads the payload of a notice whose first segment names `dropped_by`.
pub fn read_notice(dropped_by: HostId, payload: [u8]) -> Notice? {
  claim (result is not none) == is_readable(payload)
  claim if result is some(notice) { notice.dropped_by == dropped_by and says(payload, notice) }

  if payload.size < fixed_size { return none }
  reason = try NoticeReason.all.first_where(known => known.code == payload[0])
  Notice { dropped_by, reason, host_id: payload.load_be32(1), excerpt: payload[fixed_size..] }
}

// Notices again, for claims. The numbers are written out, so that these share none with the code.

// Whether the message asks for a notice, and has left its sender.
pub spec fn awaits_notice(message: [u8]) -> Bool {
  asks_for_notice(message) and 0 < pointer_of(message) < count_of(message)
}

pub spec fn is_owed(dropped: [u8], reason: DropReason) -> Bool {
  awaits_notice(dropped) and reason is :budget_spent | :unknown_host(_) | :send_failed(_)
}

pub spec fn previous_host_id(message: [u8]) -> HostId {
  require awaits_notice(message)

  host_at(message, pointer_of(message) - 1)
}

// This settles every byte of the notice for a drop, as it leaves the relay that made it.
pub spec fn is_notice_for(
  dropped: [u8],
  reason: NoticeReason,
  host_id: HostId,
  sent: [u8],
) -> Bool {
  require awaits_notice(dropped)

  pointer = pointer_of(dropped)
  end = 5 + 5 * (pointer + 1)
  excerpt_size = min(16, payload_of(dropped).size)
  sent.size == end + 5 + excerpt_size
    and sent[0] == 1
    and count_of(sent) == pointer + 1
    and pointer_of(sent) == 1
    and budget_of(sent) == pointer
    and sent[4] == 4
    and (every i in 0..pointer + 1 { sent.load_be32(5 + 5 * i) == host_at(dropped, pointer - i) })
    and (every i in 0..pointer + 1 { sent[9 + 5 * i] == 0 })
    and sent[end] == code_of(reason)
    and sent.load_be32(end + 1) == host_id
    and sent[end + 5..] == payload_of(dropped)[..excerpt_size]
}

pub spec fn is_unreadable(message: [u8]) -> Bool {
  can_end(message) and is_notice(message) and not is_readable(payload_of(message))
}

// This settles all that a relay learns from a notice.
pub spec fn is_reading(message: [u8], notice: Notice) -> Bool {
  can_end(message)
    and is_notice(message)
    and notice.dropped_by == host_at(message, 0)
    and says(payload_of(message), notice)
}

spec fn is_readable(payload: [u8]) -> Bool { payload.size >= 5 and 1 <= payload[0] <= 3 }

spec fn says(payload: [u8], notice: Notice) -> Bool {
  payload.size >= 5
    and payload[0] == code_of(notice.reason)
    and payload.load_be32(1) == notice.host_id
    and payload[5..] == notice.excerpt
}

spec fn code_of(reason: NoticeReason) -> Int {
  match reason {
    :budget_spent => 1
    :unknown_host => 2
    :send_failed => 3
  }
}
