// Laws that span several calls. This file has no "pub module" line, so users can't import it.
import ./forwarder { HostId, HostTable, NextHop, Outcome }
import ./header { Header, is_first_problem, is_well_formed }
import ./hop {
  can_advance, can_deliver, is_delivery, is_for, is_reading, is_rewrite, is_unreadable,
  next_host_id,
}

pub fn reencodes_to_same_bytes(message: [u8]) -> Bool {
  claim result

  (decoded, payload) = Header.decode(message) catch _ { return true }
  decoded.encode(payload) == message
}

pub fn decodes_to_same_header(original: Header, payload: [u8]) -> Bool {
  claim result

  message = original.encode(payload)
  (decoded, rest) = Header.decode(message) catch _ { return false }
  decoded == original and rest == payload
}

// No message can hang a relay. A claim of this kind can't cover a wait, so the send is left out.
pub fn relay_without_sending(
  own_id: HostId,
  hosts: HostTable,
  message: [u8],
  answer: NextHop.send,
) -> Outcome {
  claim terminates

  forwarder.forward(own_id, hosts, message, (_, _, _) => answer)
}

// `forward` can't make claims about a function that it's passed, so its laws are here, on the call
// that a relay makes.
pub fn relay(own_id: HostId, hosts: HostTable, message: [u8]) -> Outcome {
  spec is_ours = is_for(own_id, message)

  // It sends once if it can, and otherwise not at all.
  claim NextHop.send.calls.size
    == if is_ours and can_advance(message) and hosts.has(next_host_id(message)) { 1 } else { 0 }

  claim before NextHop.send(host, port, leaving) {
    is_ours
      and can_advance(message)
      and hosts.get(next_host_id(message)) is some(endpoint)
      and endpoint.host == host
      and endpoint.port == port
      and is_rewrite(message, leaving)
  }

  // Nothing can circle for ever: the pointer only moves on, and the budget only falls.
  claim before NextHop.send(_, _, leaving) {
    message[2] < leaving[2] < leaving[1] <= message[1] and leaving[3] < message[3]
  }

  // A relay never sends what the next one would refuse to read, or more than it was sent.
  claim before NextHop.send(_, _, leaving) {
    is_well_formed(leaving) and leaving.size <= message.size
  }

  // A message that reaches the wrong host is neither passed on nor read.
  claim if not is_ours {
    NextHop.send never called
      and result is :dropped(:malformed(_) | :pointer_past_end | :wrong_host(_), _)
  }

  // Nor is a message with no budget, wherever it is on its route.
  claim if is_ours { (result is :dropped(:budget_spent, _)) == (message[3] == 0) }

  // It delivers exactly the messages that end here, and hands over just the bytes after the header.
  claim (result is :delivered(_, _)) == (is_ours and can_deliver(message))
  claim if result is :delivered(_, payload) {
    NextHop.send never called and payload == message[5 + 5 * Int(message[1])..]
  }

  // The outcome is true. No two reasons fit the same call, so this also settles which comes first.
  claim (result is :forwarded(_)) == (NextHop.send returned :sent)
  claim (result is :dropped(_, _) | :delivered(_, _) | :notice(_))
    == (NextHop.send never called or NextHop.send returned :failed)
  claim match result {
    :forwarded(id) | :unconfirmed(id) => can_advance(message) and id == next_host_id(message)
    :delivered(header, payload) => can_deliver(message) and is_delivery(message, header, payload)
    :notice(notice) => is_ours and is_reading(message, notice)
    :dropped(:malformed(problem), _) =>
      not is_well_formed(message) and is_first_problem(message, problem)
    :dropped(:pointer_past_end, _) => is_well_formed(message) and message[2] >= message[1]
    :dropped(:wrong_host(id), _) => is_for(id, message) and id != own_id
    :dropped(:budget_spent, _) => is_ours and message[3] == 0
    :dropped(:unknown_host(id), _) =>
      is_ours and can_advance(message) and id == next_host_id(message) and not hosts.has(id)
    :dropped(:send_failed(id), _) =>
      NextHop.send returned :failed and can_advance(message) and id == next_host_id(message)
    :dropped(:unreadable_notice, _) => is_ours and is_unreadable(message)
  }

  forwarder.forward(own_id, hosts, message, NextHop.send)
}
