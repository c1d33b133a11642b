// Laws that span several calls. This file has no "pub module" line, so users can't import it.
import net { Host, Port }
import tasks
import ./forwarder { HostId, HostTable, NextHop, Outcome }
import ./header {
  Header, asks_for_notice, budget_of, count_of, is_encoding, is_first_problem, is_notice,
  is_well_formed, payload_of, pointer_of,
}
import ./hop {
  Hop, can_advance, can_deliver, can_end, is_delivery, is_for, is_rewrite, next_host_id,
}
import ./notice {
  awaits_notice, is_notice_for, is_owed, is_reading, is_unreadable, previous_host_id,
}

pub fn reencodes_to_same_bytes(message: [u8]) -> Bool {
  claim result

  (decoded, payload) = Header.decode(message) catch _ { return true }
  decoded.encode(payload) == message
}

pub fn decodes_to_same_header(original: Header, payload: [u8]) -> Bool {
  claim result

  message = original.encode(payload)
  (decoded, rest) = Header.decode(message) catch _ { return false }
  decoded == original and rest == payload
}

// The way back leads through exactly the hosts before the current one, in reverse order, and the
// last of them reads the payload. Whatever rules the route had, none can cut it short.
pub fn reply_retraces_route(original: Header, payload: [u8]) -> Bool {
  claim result

  back = original.way_back() else return original.pointer >= original.segments.size
  last = Int(original.pointer)
  var message = back.encode(payload)
  for hops in 0..last {
    invariant is_encoding(
      message,
      Header { ..back, pointer: u8(hops), budget: u8(last + 1 - hops) },
      payload,
    )

    step = Hop.prepare(original.segments[last - hops].host_id, message) catch _ { return false }
    :onward(id, leaving) = step else return false
    if id != original.segments[last - hops - 1].host_id { return false }
    message = leaving
  }

  step = Hop.prepare(original.segments[0].host_id, message) catch _ { return false }
  step is :arrived(_, read) and read == payload
}

// No message can hang a relay. A claim of this kind can't cover a wait, so the sends are left out.
pub fn relay_without_sending(
  own_id: HostId,
  hosts: HostTable,
  message: [u8],
  answers: [NextHop.send],
) -> Outcome {
  claim terminates

  var unused = copy answers
  forwarder.forward(own_id, hosts, message, (_, _, _) => unused.pop() else :failed)
}

// A relay that limits its waiting as README.md advises. test/readme.sh keeps the two the same.
pub fn forward_with_limit(id: HostId, hosts: HostTable, message: [u8], limit: Duration) -> Outcome {
  forwarder.forward(id, hosts, message, (host, port, bytes) => {
    tasks.limit_waits(limit, () => NextHop.send(host, port, bytes))
  })
}

// `forward` can't make claims about a function that it's passed, so its laws are here, on the call
// that a relay makes, with a limit on each send or without.
pub fn relay(own_id: HostId, hosts: HostTable, message: [u8], limit: Duration?) -> Outcome {
  spec is_ours = is_for(own_id, message)
  spec goes_on = is_ours and can_advance(message) and hosts.has(next_host_id(message))
  spec can_notify = awaits_notice(message) and hosts.has(previous_host_id(message))
  spec message_tries = if goes_on { endpoint_count(hosts, next_host_id(message)) } else { 0 }
  spec notice_tries = if can_notify { endpoint_count(hosts, previous_host_id(message)) } else { 0 }

  // `must not panic` covers `forward`, and this adds the limit around each send.
  claim never panics

  // It tries the next host's endpoints until a send doesn't fail. The only other sends are of a
  // notice that's owed, which tries the previous host's in the same way.
  claim if can_notify and owes_notice(message, result) {
    has_tried(message_tries, notice_tries)
  } else if goes_on {
    has_tried(0, message_tries)
  } else {
    NextHop.send never called
  }

  // With no standbys, that's one send for the message, and one for its notice.
  claim if (every _, endpoint in hosts { endpoint.standby is none }) {
    NextHop.send.calls.size
      == (if goes_on { 1 } else { 0 })
        + if can_notify and owes_notice(message, result) { 1 } else { 0 }
  }

  // Inside `before`, the count is of the earlier sends. So the message's own sends come first.
  claim before NextHop.send(host, port, leaving) {
    if NextHop.send.calls.size < message_tries {
      is_entry(hosts, next_host_id(message), NextHop.send.calls.size, host, port)
        and is_rewrite(message, leaving)
    }
  }

  // A notice goes to the host before this one, and what it says is true.
  claim before NextHop.send(host, port, leaving) {
    if NextHop.send.calls.size >= message_tries {
      is_ours
        and awaits_notice(message)
        and is_entry(
          hosts,
          previous_host_id(message),
          NextHop.send.calls.size - message_tries,
          host,
          port,
        )
        and if budget_of(message) == 0 {
          is_notice_for(message, :budget_spent, own_id, leaving)
        } else if goes_on {
          NextHop.send returned :failed
            and is_notice_for(message, :send_failed, next_host_id(message), leaving)
        } else {
          can_advance(message)
            and is_notice_for(message, :unknown_host, next_host_id(message), leaving)
        }
    }
  }

  // Nothing can circle for ever or multiply. The pointer only moves on, and the budget only falls,
  // unless a message that asks for a notice gives way to one. A notice stays a notice.
  claim before NextHop.send(_, _, leaving) {
    if asks_for_notice(message) and is_notice(leaving) {
      leaving.size <= message.size + 5
    } else {
      pointer_of(message) < pointer_of(leaving) < count_of(leaving) <= count_of(message)
        and budget_of(leaving) < budget_of(message)
        and asks_for_notice(leaving) == asks_for_notice(message)
        and is_notice(leaving) == is_notice(message)
        and leaving.size <= message.size
    }
  }

  // Nothing is doubled, since a send only ever follows ones that are known to have failed.
  claim before NextHop.send(_, _, _) {
    every NextHop.send(_) returned answer { answer is :failed }
  }

  claim NextHop.send.calls.size <= 4

  // A later send has the same bytes as the one before it, unless it's the first of the notice for
  // a message that failed, which wasn't itself a notice.
  claim before NextHop.send(_, _, leaving) {
    if NextHop.send called {
      if NextHop.send.calls.size == message_tries {
        not is_notice(message) and is_notice(leaving)
      } else {
        last NextHop.send(_, _, earlier) returned :failed and earlier == leaving
      }
    }
  }

  // A relay never sends what the next one would refuse to read.
  claim before NextHop.send(_, _, leaving) { is_well_formed(leaving) }

  // A message that reaches the wrong host is neither passed on nor read.
  claim if not is_ours {
    NextHop.send never called
      and result is :dropped(:malformed(_) | :pointer_past_end | :wrong_host(_), _)
  }

  // Nor is a message with no budget, wherever it is on its route.
  claim if is_ours {
    (result is :dropped(:budget_spent, _)) == (budget_of(message) == 0)
  }

  // It delivers exactly the messages that end here, and hands over just the bytes after the header.
  claim (result is :delivered(_, _)) == (is_ours and can_deliver(message))
  claim if result is :delivered(_, payload) {
    NextHop.send never called and payload == payload_of(message)
  }

  // It reads exactly the notices that end here and can be read.
  claim (result is :notice(_))
    == (is_ours and can_end(message) and is_notice(message) and not is_unreadable(message))

  // The outcome is true. No two reasons fit the same call, so this also settles which comes first.
  claim (result is :forwarded(_))
    == (goes_on and NextHop.send.calls.size <= message_tries and last NextHop.send returned :sent)
  claim (result is :dropped(_, _) | :delivered(_, _) | :notice(_))
    == (not goes_on or have_failed(message_tries))
  claim match result {
    :forwarded(id) | :unconfirmed(id) => can_advance(message) and id == next_host_id(message)
    :delivered(header, payload) => can_deliver(message) and is_delivery(message, header, payload)
    :notice(notice) => is_ours and is_reading(message, notice)
    :dropped(:malformed(problem), _) =>
      not is_well_formed(message) and is_first_problem(message, problem)
    :dropped(:pointer_past_end, _) =>
      is_well_formed(message) and pointer_of(message) >= count_of(message)
    :dropped(:wrong_host(id), _) => is_for(id, message) and id != own_id
    :dropped(:budget_spent, _) => is_ours and budget_of(message) == 0
    :dropped(:unknown_host(id), _) =>
      is_ours and can_advance(message) and id == next_host_id(message) and not hosts.has(id)
    :dropped(:send_failed(id), _) =>
      goes_on and have_failed(message_tries) and id == next_host_id(message)
    :dropped(:unreadable_notice, _) => is_ours and is_unreadable(message)
  }

  // So is what it says of the notice.
  claim if result is :dropped(_, status) {
    if not owes_notice(message, result) {
      status is :not_owed
    } else if not can_notify {
      status is :not_sent
    } else {
      match NextHop.send.calls[NextHop.send.calls.size - 1].result {
        :sent => status is :sent
        :failed => status is :not_sent
        :timed_out | :canceled | :malformed => status is :unconfirmed
        none => false
      }
    }
  }

  if limit is some(each_send) { return forward_with_limit(own_id, hosts, message, each_send) }
  forwarder.forward(own_id, hosts, message, NextHop.send)
}

spec fn owes_notice(message: [u8], outcome: Outcome) -> Bool {
  outcome is :dropped(reason, _) and is_owed(message, reason)
}

spec fn endpoint_count(hosts: HostTable, id: HostId) -> Int {
  if hosts.get(id) is some(endpoint) and endpoint.standby is not none { 2 } else { 1 }
}

// Whether this is the host's first endpoint, if `index` is 0, or its standby, if it's 1.
spec fn is_entry(hosts: HostTable, id: HostId, index: Int, host: Host, port: Port) -> Bool {
  endpoint = hosts.get(id) else return false
  if index == 0 { return endpoint.host == host and endpoint.port == port }
  index == 1 and endpoint.standby is some(standby) and standby.host == host and standby.port == port
}

// Whether, after `earlier` sends, it made from 1 to `tries` more, and didn't stop at a failure
// while it had a try left.
spec fn has_tried(earlier: Int, tries: Int) -> Bool {
  earlier < NextHop.send.calls.size <= earlier + tries
    and if last NextHop.send returned :failed { NextHop.send.calls.size == earlier + tries }
}

// Whether the first `count` sends were all made, and all failed.
spec fn have_failed(count: Int) -> Bool {
  NextHop.send.calls.size >= count
    and every i in 0..count { NextHop.send.calls[i].result is :failed }
}
