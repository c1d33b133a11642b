// What a notice says. Its payload is laid out like this:
//
//   1 byte   the reason: 1 for a spent budget, 2 for an unknown host, 3 for a failed send
//   4 bytes  the big-endian id of the host concerned
//   the rest the first 16 bytes of the dropped payload, or all of a shorter one

import ./header { HostId }

const fixed_size = 5
const max_excerpt_size = 16

pub table NoticeReason | code: u8 {
  budget_spent         | 1
  unknown_host         | 2
  send_failed          | 3
}

// What a relay says of a message that it dropped. Anyone can forge one.
pub data Notice {
  dropped_by: HostId,
  reason: NoticeReason,
  host_id: HostId,    // The next host, or the relay itself for a spent budget.
  excerpt: List<u8>,  // The start of the dropped payload, to tell which message it was.
}

pub fn notice_payload(reason: NoticeReason, host_id: HostId, dropped: [u8]) -> List<u8> {
  var payload: List<u8> = [reason.code]
  payload.put_be32(host_id)
  payload.extend(dropped.first_items(max_excerpt_size))
  payload
}

// Reads the payload of a notice whose first segment names `dropped_by`.
pub fn read_notice(dropped_by: HostId, payload: [u8]) -> Notice? {
  claim (result is not none) == is_readable(payload)
  claim if result is some(notice) { notice.dropped_by == dropped_by and says(payload, notice) }

  if payload.size < fixed_size { return none }
  reason = try NoticeReason.all.first_where(known => known.code == payload[0])
  Notice { dropped_by, reason, host_id: payload.load_be32(1), excerpt: payload[fixed_size..] }
}

// The layout again, for claims. Its numbers are written out, so that it shares none with the code.

pub spec fn is_readable(payload: [u8]) -> Bool { payload.size >= 5 and 1 <= payload[0] <= 3 }

pub spec fn says(payload: [u8], notice: Notice) -> Bool {
  payload.size >= 5
    and match notice.reason {
      :budget_spent => payload[0] == 1
      :unknown_host => payload[0] == 2
      :send_failed => payload[0] == 3
    }
    and payload.load_be32(1) == notice.host_id
    and payload[5..] == notice.excerpt
}
