// The claims for the rules in NOTES.md, in the same order and under the same numbers. This file has
// no "pub module" line, so users can't import it.
import net { Host, Port }
import tasks
import ./forwarder { HostId, HostTable, NextHop, Outcome }
import ./header {
  Header, asks_for_notice, budget_of, count_of, is_encoding, is_first_problem, is_notice,
  is_well_formed, pointer_of,
}
import ./hop {
  Hop, can_advance, can_deliver, can_end, is_delivery, is_for, is_rewrite, next_host_id,
}
import ./notice {
  awaits_notice, is_notice_for, is_owed, is_reading, is_unreadable, previous_host_id,
}

// `forward` can't make claims about a function that it's passed. So each rule is claimed of this,
// which is any call that a relay makes, with a limit on each send or without.
pub data Call { own_id: HostId, hosts: HostTable, message: [u8], limit: Duration? }

fn Call.run(self) -> Outcome {
  if @limit is some(each_send) {
    return forward_with_limit(@own_id, @hosts, @message, each_send)
  }

  forwarder.forward(@own_id, @hosts, @message, NextHop.send)
}

// A relay that limits its waiting as README.md advises. test/time_limit.sh keeps them the same.
pub fn forward_with_limit(id: HostId, hosts: HostTable, message: [u8], limit: Duration) -> Outcome {
  forwarder.forward(id, hosts, message, (host, port, bytes) => {
    tasks.limit_waits(limit, () => NextHop.send(host, port, bytes))
  })
}

// Rule 1. The pointer never wraps.
pub fn pointer_never_wraps(call: Call) -> Outcome {
  claim if is_past_end(call.message) {
    result is :dropped(:pointer_past_end, :not_owed) and NextHop.send never called
  }

  // No message can circle for ever, since its pointer only moves on, and its route never grows.
  claim before NextHop.send(_, _, leaving) {
    is_new_notice(call.message, leaving)
      or pointer_of(call.message)
        < pointer_of(leaving)
        < count_of(leaving)
        <= count_of(call.message)
  }

  call.run()
}

// Rule 2. The budget never underflows.
pub fn budget_never_underflows(call: Call) -> Outcome {
  claim if call.is_ours() and budget_of(call.message) == 0 { result is :dropped(:budget_spent, _) }
  claim before NextHop.send(_, _, leaving) {
    is_new_notice(call.message, leaving) or budget_of(leaving) == budget_of(call.message) - 1
  }

  call.run()
}

// Rule 3. Only the named host acts.
pub fn only_named_host_acts(call: Call) -> Outcome {
  claim if not call.is_ours() {
    NextHop.send never called
      and result is :dropped(:malformed(_) | :pointer_past_end | :wrong_host(_), _)
  }

  call.run()
}

// Rule 4. A hop changes little.
pub fn hop_changes_little(call: Call) -> Outcome {
  claim before NextHop.send(_, _, leaving) {
    if call.is_sending_message() { is_rewrite(call.message, leaving) }
  }

  // A relay never sends what the next one would refuse to read.
  claim before NextHop.send(_, _, leaving) { is_well_formed(leaving) }

  // A message never grows, and never changes its kind. So a notice stays a notice.
  claim before NextHop.send(_, _, leaving) {
    if not is_new_notice(call.message, leaving) {
      leaving.size <= call.message.size
        and asks_for_notice(leaving) == asks_for_notice(call.message)
        and is_notice(leaving) == is_notice(call.message)
    }
  }

  call.run()
}

// Rule 5. Nothing goes astray.
pub fn nothing_goes_astray(call: Call) -> Outcome {
  spec notifies = call.can_notify() and owes_notice(call.message, result)

  // The message goes to the next host's endpoints in order, and a notice to the previous host's.
  claim before NextHop.send(host, port, _) {
    earlier = NextHop.send.calls.size
    if call.is_sending_message() {
      is_entry(call.hosts, next_host_id(call.message), earlier, host, port)
    } else {
      index = earlier - call.message_tries()
      call.can_notify() and is_entry(call.hosts, previous_host_id(call.message), index, host, port)
    }
  }

  // It tries the next host's endpoints until a send doesn't fail. The only other sends are of a
  // notice that's owed, which tries the previous host's in the same way.
  claim if notifies {
    has_tried(call.message_tries(), call.notice_tries())
  } else if call.goes_on() {
    has_tried(0, call.message_tries())
  } else {
    NextHop.send never called
  }

  // With no standbys, that's one send for the message, and one for its notice.
  claim if (every _, endpoint in call.hosts { endpoint.standby is none }) {
    NextHop.send.calls.size == (if call.goes_on() { 1 } else { 0 }) + if notifies { 1 } else { 0 }
  }

  call.run()
}

// Rule 5 too. Nothing arrives twice.
pub fn nothing_arrives_twice(call: Call) -> Outcome {
  // A send only ever follows ones that are known to have failed.
  claim before NextHop.send(_, _, _) {
    every NextHop.send(_) returned answer { answer is :failed }
  }

  claim NextHop.send.calls.size <= 4

  // A later send has the same bytes as the one before it, unless it's the first of the notice for
  // a message that failed, which wasn't itself a notice.
  claim before NextHop.send(_, _, leaving) {
    if NextHop.send called {
      if NextHop.send.calls.size == call.message_tries() {
        not is_notice(call.message) and is_notice(leaving)
      } else {
        last NextHop.send(_, _, earlier) returned :failed and earlier == leaving
      }
    }
  }

  call.run()
}

// Rule 6. Outcomes are true.
pub fn outcomes_are_true(call: Call) -> Outcome {
  spec message = call.message
  spec tries = call.message_tries()

  // It's forwarded if one of its sends is confirmed, and ends here if it has none or they all fail.
  claim (result is :forwarded(_))
    == (call.goes_on() and NextHop.send.calls.size <= tries and last NextHop.send returned :sent)
  claim (result is :dropped(_, _) | :delivered(_, _) | :notice(_))
    == (not call.goes_on() or have_failed(tries))

  // It reads exactly the notices that end here and can be read.
  claim (result is :notice(_))
    == (call.is_ours() and can_end(message) and is_notice(message) and not is_unreadable(message))

  // No two reasons fit the same call, so this also settles which comes first.
  claim match result {
    :forwarded(id) | :unconfirmed(id) => can_advance(message) and id == next_host_id(message)
    :delivered(_, _) => true  // Rule 7 settles these.
    :notice(notice) => is_reading(message, notice)
    :dropped(:malformed(problem), _) =>
      not is_well_formed(message) and is_first_problem(message, problem)
    :dropped(:pointer_past_end, _) => is_past_end(message)
    :dropped(:wrong_host(id), _) => is_for(id, message) and id != call.own_id
    :dropped(:budget_spent, _) => call.is_ours() and budget_of(message) == 0
    :dropped(:unknown_host(id), _) => call.is_ours()
      and can_advance(message)
      and id == next_host_id(message)
      and not call.hosts.has(id)
    :dropped(:send_failed(id), _) =>
      call.goes_on() and have_failed(tries) and id == next_host_id(message)
    :dropped(:unreadable_notice, _) => call.is_ours() and is_unreadable(message)
  }

  call.run()
}

// Rule 7. Only a destination delivers.
pub fn only_destination_delivers(call: Call) -> Outcome {
  claim (result is :delivered(_, _)) == (call.is_ours() and can_deliver(call.message))
  claim if result is :delivered(header, payload) {
    can_deliver(call.message)
      and is_delivery(call.message, header, payload)
      and NextHop.send never called
  }

  call.run()
}

// Rule 8. One true notice, when it's owed. That it's sent just then is claimed under rule 5.
pub fn notice_is_true(call: Call) -> Outcome {
  spec message = call.message

  // What isn't the message is its notice, which has the true reason and follows the way back.
  claim before NextHop.send(_, _, leaving) {
    if not call.is_sending_message() {
      call.is_ours()
        and awaits_notice(message)
        and if budget_of(message) == 0 {
          is_notice_for(message, :budget_spent, call.own_id, leaving)
        } else if call.goes_on() {
          NextHop.send returned :failed
            and is_notice_for(message, :send_failed, next_host_id(message), leaving)
        } else {
          can_advance(message)
            and is_notice_for(message, :unknown_host, next_host_id(message), leaving)
        }
    }
  }

  // Nobody can use notices to turn small messages into large ones.
  claim before NextHop.send(_, _, leaving) { leaving.size <= message.size + 5 }

  // What a drop says of its notice is true too.
  claim if result is :dropped(_, status) {
    if not owes_notice(message, result) {
      status is :not_owed
    } else if not call.can_notify() {
      status is :not_sent
    } else {
      match NextHop.send.calls[NextHop.send.calls.size - 1].result {
        :sent => status is :sent
        :failed => status is :not_sent
        :timed_out | :canceled | :malformed => status is :unconfirmed
        none => false
      }
    }
  }

  call.run()
}

// Rule 9. The way back retraces the route, and the first host reads the payload. Whatever rules the
// route had, none can cut it short. That a notice takes that way is claimed under rule 8.
pub fn reply_retraces_route(original: Header, payload: [u8]) -> Bool {
  claim result

  back = original.way_back() else return original.pointer >= original.segments.size
  last = Int(original.pointer)
  var message = back.encode(payload)
  for hops in 0..last {
    invariant is_encoding(
      message,
      Header { ..back, pointer: u8(hops), budget: u8(last + 1 - hops) },
      payload,
    )

    step = Hop.prepare(original.segments[last - hops].host_id, message) catch _ { return false }
    :onward(id, leaving) = step else return false
    if id != original.segments[last - hops - 1].host_id { return false }
    message = leaving
  }

  step = Hop.prepare(original.segments[0].host_id, message) catch _ { return false }
  step is :arrived(_, read) and read == payload
}

// Rule 10. Headers survive a round trip, in either direction.
pub fn reencodes_to_same_bytes(message: [u8]) -> Bool {
  claim result

  (decoded, payload) = Header.decode(message) catch _ { return true }
  decoded.encode(payload) == message
}

pub fn decodes_to_same_header(original: Header, payload: [u8]) -> Bool {
  claim result

  message = original.encode(payload)
  (decoded, rest) = Header.decode(message) catch _ { return false }
  decoded == original and rest == payload
}

// Rule 11. No message can crash the relay.
pub fn relay_never_crashes(call: Call) -> Outcome {
  // `must not panic` covers `forward`, and this adds the limit around each send.
  claim never panics

  call.run()
}

// Nor can one hang it. A claim of this kind can't cover a wait, so the sends are left out.
pub fn relay_without_sending(
  own_id: HostId,
  hosts: HostTable,
  message: [u8],
  answers: [NextHop.send],
) -> Outcome {
  claim terminates

  var unused = copy answers
  forwarder.forward(own_id, hosts, message, (_, _, _) => unused.pop() else :failed)
}

// Rule 12, that a time limit loses no send, has no claim. These only see the calls of
// `NextHop.send`, and not whether each one reaches the provider, so time_limits.tests tests that.

// The words that those claims use.

spec fn Call.is_ours(self) -> Bool { is_for(@own_id, @message) }

spec fn Call.goes_on(self) -> Bool {
  @is_ours() and can_advance(@message) and @hosts.has(next_host_id(@message))
}

spec fn Call.can_notify(self) -> Bool {
  awaits_notice(@message) and @hosts.has(previous_host_id(@message))
}

// The most sends that the message may take.
spec fn Call.message_tries(self) -> Int {
  if @goes_on() { endpoint_count(@hosts, next_host_id(@message)) } else { 0 }
}

spec fn Call.notice_tries(self) -> Int {
  if @can_notify() { endpoint_count(@hosts, previous_host_id(@message)) } else { 0 }
}

// Inside `before`, the count is of the earlier sends. So the message's own sends come first.
spec fn Call.is_sending_message(self) -> Bool { NextHop.send.calls.size < @message_tries() }

spec fn is_past_end(message: [u8]) -> Bool {
  is_well_formed(message) and pointer_of(message) >= count_of(message)
}

// Whether a message that asks for a notice has given way to one.
spec fn is_new_notice(arrived: [u8], leaving: [u8]) -> Bool {
  asks_for_notice(arrived) and is_notice(leaving)
}

spec fn owes_notice(message: [u8], outcome: Outcome) -> Bool {
  outcome is :dropped(reason, _) and is_owed(message, reason)
}

spec fn endpoint_count(hosts: HostTable, id: HostId) -> Int {
  if hosts.get(id) is some(endpoint) and endpoint.standby is not none { 2 } else { 1 }
}

// Whether this is the host's first endpoint, if `index` is 0, or its standby, if it's 1.
spec fn is_entry(hosts: HostTable, id: HostId, index: Int, host: Host, port: Port) -> Bool {
  endpoint = hosts.get(id) else return false
  if index == 0 { return endpoint.host == host and endpoint.port == port }
  index == 1 and endpoint.standby is some(standby) and standby.host == host and standby.port == port
}

// Whether, after `earlier` sends, it made from 1 to `tries` more, and didn't stop at a failure
// while it had a try left.
spec fn has_tried(earlier: Int, tries: Int) -> Bool {
  earlier < NextHop.send.calls.size <= earlier + tries
    and if last NextHop.send returned :failed { NextHop.send.calls.size == earlier + tries }
}

// Whether the first `count` sends were all made, and all failed.
spec fn have_failed(count: Int) -> Bool {
  NextHop.send.calls.size >= count
    and every i in 0..count { NextHop.send.calls[i].result is :failed }
}
