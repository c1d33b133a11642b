import ./header { Kind, Segment }

// A route through the hosts 10, 11, 12 and so on, with no rules.
fn route_of(size: u8) -> Header {
  Header { segments: List.filled_by(size, i => Segment { host_id: u32(10 + i) }), budget: 8 }
}

fn after_hop(arrived: Header) -> Header {
  own_id = arrived.segments[arrived.pointer].host_id
  :onward(_, leaving) = Hop.prepare(own_id, arrived.encode([])) else panic("it wasn't sent on")
  Header.decode(leaving).0
}

test "a hop, worked by hand" {
  expect Hop.prepare(7, [1, 3, 0, 9, 0, 0, 0, 0, 7, 3, 0, 0, 1, 2, 1, 0, 0, 0, 9, 0, 'h', 'i'])
    == :onward(258, [1, 2, 1, 8, 1, 0, 0, 0, 7, 3, 0, 0, 1, 2, 1, 'h', 'i'])
}

test "with no rule, only the pointer and the budget change" {
  arrived = Header { ..route_of(3), is_marked: each(false, true), kind: each(Kind.all) }
  expect after_hop(arrived) == Header { ..arrived, pointer: 1, budget: 7 }
}

test "only the current segment's rule is applied" {
  var arrived = Header { ..route_of(5), pointer: 1 }
  arrived.segments[each(0, 2, 3, 4)] = Segment { host_id: 1, marks: true, strips: true }
  expect after_hop(arrived) == Header { ..arrived, pointer: 2, budget: 7 }
}

test "marking sets the mark, whether or not it was set" {
  var arrived = Header { ..route_of(3), is_marked: each(false, true), kind: each(Kind.all) }
  arrived.segments[0].marks = true
  expect after_hop(arrived) == Header { ..arrived, pointer: 1, budget: 7, is_marked: true }
}

test "stripping makes the next segment the last" {
  var arrived = Header { ..route_of(each(3, 4, 255)), pointer: 1 }
  arrived.segments[1].strips = true
  expect after_hop(arrived).segments == arrived.segments[..3]
}

test "a pointer at or past the end is dropped" {
  size = each(u8(0), 1, 3, 254, 255)
  for pointer in Int(size)..=255 {
    arrived = Header { ..route_of(size), pointer: u8(pointer) }
    expect Hop.prepare(10, arrived.encode([])) fails :pointer_past_end
  }
}

test "at the last segment a message has arrived, and only its mark can change" {
  size = each(u8(1), 2, 255)
  marks = each(false, true)
  var last = Header { ..route_of(size), pointer: size - 1, is_marked: each(false, true) }
  last.segments[size - 1] = Segment { host_id: 7, marks, strips: each(false, true) }
  expect Hop.prepare(7, last.encode([]))
    == :arrived(Header { ..last, is_marked: last.is_marked or marks }, [])
}

test "the last of the budget pays for one hop, and no more" {
  spent = after_hop(Header { ..route_of(4), budget: 1 })
  expect spent.budget == 0
  expect Hop.prepare(11, spent.encode([])) fails :budget_spent
}

test "the header's form is checked first, then the pointer, then the host, then the budget" {
  expect Hop.prepare(7, [1, 0, 0, 0, 6]) fails :malformed(:unknown_flags(6))
  expect Hop.prepare(7, [1, 0, 0, 0, 0]) fails :pointer_past_end
  expect Hop.prepare(8, [1, 1, 0, 0, 0, 0, 0, 0, 7, 0]) fails :wrong_host(7)
  expect Hop.prepare(7, [1, 1, 0, 0, 0, 0, 0, 0, 7, 0]) fails :budget_spent
}

// It has no `else`, so a new reason doesn't compile until its words are here.
fn expected_words(reason: DropReason) -> Text {
  match reason {
    :malformed(:truncated) => "the header is cut short"
    :malformed(:unknown_version(number)) => "the header has the unknown version {number}"
    :malformed(:unknown_flags(flags)) => "the header has the unknown flags {flags}"
    :malformed(:unknown_rule(segment)) => "segment {segment} has unknown rule bits"
    :pointer_past_end => "the pointer is at or past the end of the segment list"
    :wrong_host(id) => "the current segment names host {id}, not this relay"
    :budget_spent => "the hop budget is zero"
    :unknown_host(id) => "host {id} isn't in the table"
    :send_failed(id) => "the message couldn't be sent to host {id}"
    :unreadable_notice => "the notice is cut short or has an unknown reason"
  }
}

test "every reason has its own words, which give its number in full" (reason: DropReason) {
  expect "{reason}" == expected_words(reason)
}
