// The header and its wire format. A message is laid out like this:
//
//   1 byte   the version, which is 1
//   1 byte   the number of segments
//   1 byte   the pointer, which is the index of the current segment
//   1 byte   the hop budget
//   1 byte   flags: 1 if the message is marked, plus 2 if it asks for a notice or 4 if it is one
//   5 bytes  for each segment: a big-endian host id of 4 bytes, and then the rule bits, which are
//            1 to mark and 2 to strip
//   the rest the payload

const version = 1
const fixed_size = 5
const segment_size = 5
const max_segments = 255

const marked_flag: u8 = 1
const asks_flag: u8 = 2
const notice_flag: u8 = 4
const mark_bit: u8 = 1
const strip_bit: u8 = 2

pub type HostId = u32

// One stop on a route, and the rule that the relay at that stop applies.
pub data Segment {
  host_id: HostId,
  marks: Bool = false,   // Marks the message.
  strips: Bool = false,  // Removes the segments after the next one.
}

pub type Route = List<Segment> where it.size <= max_segments

// A notice can't ask for a notice, or two relays could go on reporting each other's drops.
pub type Kind =
  | plain
  | asks_for_notice  // The sender wants to hear if it's dropped.
  | notice           // It reports that another message was dropped.

pub data Header {
  segments: Route,
  budget: u8,
  pointer: u8 = 0,
  is_marked: Bool = false,
  kind: Kind = :plain,
}

// Why bytes aren't a message. Unknown bits are refused because a Header has no place for them, so
// they would be lost when it's encoded again.
pub type Malformed =
  | truncated
  | unknown_version(u8)
  | unknown_flags(u8)
  | unknown_rule(segment: Size)

Malformed is Shown {
  fn text(self) -> Text {
    match self {
      :truncated => "the header is cut short"
      :unknown_version(number) => "the header has the unknown version {number}"
      :unknown_flags(flags) => "the header has the unknown flags {flags}"
      :unknown_rule(segment) => "segment {segment} has unknown rule bits"
    }
  }
}

// Splits a message into its header and its payload. It accepts any pointer and any budget, since
// those only matter to a relay.
pub fn Header.decode(message: [u8]) -> (Header, [u8]) fails Malformed {
  claim succeeds == is_well_formed(message)
  claim if succeeds { is_encoding(message, result.0, result.1) }
  claim if fails problem { is_first_problem(message, problem) }

  // Another version may have another layout, so the version comes before the size.
  first = message.first() else fail :truncated
  if first != version { fail :unknown_version(first) }

  [_, count, pointer, budget, flags, ..] = message else fail :truncated
  kind = kind_of(flags) else fail :unknown_flags(flags)
  end = fixed_size + segment_size * Int(count)
  if message.size < end { fail :truncated }

  var segments = List<Segment>()
  segments.reserve(count)
  for index in 0..Int(count) {
    at = fixed_size + segment_size * index
    rule = message[at + 4]
    if rule > mark_bit | strip_bit { fail :unknown_rule(index) }
    segments.push(Segment {
      host_id: message.load_be32(at),
      marks: rule & mark_bit != 0,
      strips: rule & strip_bit != 0,
    })
  }

  (Header { segments, budget, pointer, is_marked: flags & marked_flag != 0, kind }, message[end..])
}

// The kind that a message's flags give, without the cost of decoding or checking the rest.
pub fn peek_kind(message: [u8]) -> Kind? { kind_of(try message.get(4)) }

fn kind_of(flags: u8) -> Kind? {
  match flags & ~marked_flag {
    0 => :plain
    header.asks_flag => :asks_for_notice
    header.notice_flag => :notice
    else => none
  }
}

// Returns the message that has this header and this payload.
pub fn Header.encode(self, payload: [u8]) -> List<u8> {
  claim is_encoding(result, self, payload)

  var message = List<u8>()
  message.reserve(fixed_size + segment_size * @segments.size + payload.size)
  message.extend([version, u8(@segments.size), @pointer, @budget, @flags()])
  for segment in @segments {
    message.put_be32(segment.host_id)
    message.push(segment.rule_bits())
  }

  message.extend(payload)
  message
}

fn Header.flags(self) -> u8 {
  kind_flag: u8 = match @kind {
    :plain => 0
    :asks_for_notice => asks_flag
    :notice => notice_flag
  }

  kind_flag | (if @is_marked { marked_flag } else { 0 })
}

fn Segment.rule_bits(self) -> u8 {
  (if @marks { mark_bit } else { 0 }) | (if @strips { strip_bit } else { 0 })
}

// The header that leads from the current segment back to the first. To reply to a delivered
// message, encode this with a payload, and pass that to `forward`. The rules are left out, since a
// strip would have the wrong host read the reply. It's none if the pointer is at or past the end.
pub fn Header.way_back(self) -> Header? {
  claim (result is none) == (@pointer >= @segments.size)
  claim if result is some(back) {
    back.segments.size == Int(@pointer) + 1
      and (every i, segment in back.segments {
        segment == Segment { host_id: @segments[Int(@pointer) - i].host_id }
      })
      and back.pointer == 0
      and back.budget == back.segments.size
      and not back.is_marked
      and back.kind is :plain
  }

  if @pointer >= @segments.size { return none }
  count = @pointer + 1
  segments = List.filled_by(count, i => Segment { host_id: @segments[@pointer - i].host_id })
  Header { segments, budget: count }
}

// The format again, for claims. Its numbers are written out, so that it shares none with the code.

pub spec fn is_well_formed(message: [u8]) -> Bool {
  message.size >= 5
    and message[0] == 1
    and message[4] <= 5
    and message.size >= 5 + 5 * Int(message[1])
    and every i in 0..Int(message[1]) { message[9 + 5 * i] <= 3 }
}

pub spec fn count_of(message: [u8]) -> Int {
  require message.size >= 5

  Int(message[1])
}

pub spec fn pointer_of(message: [u8]) -> Int {
  require message.size >= 5

  Int(message[2])
}

pub spec fn budget_of(message: [u8]) -> Int {
  require message.size >= 5

  Int(message[3])
}

pub spec fn asks_for_notice(message: [u8]) -> Bool {
  is_well_formed(message) and message[4] is 2 | 3
}

pub spec fn is_notice(message: [u8]) -> Bool { is_well_formed(message) and message[4] is 4 | 5 }

pub spec fn host_at(message: [u8], index: Int) -> HostId {
  require is_well_formed(message), 0 <= index < count_of(message)

  message.load_be32(5 + 5 * index)
}

pub spec fn payload_of(message: [u8]) -> [u8] {
  require is_well_formed(message)

  message[5 + 5 * count_of(message)..]
}

// Each message that isn't well formed has just one problem for which this is true.
pub spec fn is_first_problem(message: [u8], problem: Malformed) -> Bool {
  if message.size == 0 { return problem is :truncated }
  if message[0] != 1 {
    return problem is :unknown_version(number) and number == message[0]
  }

  if message.size < 5 { return problem is :truncated }
  if message[4] > 5 {
    return problem is :unknown_flags(flags) and flags == message[4]
  }

  if message.size < 5 + 5 * Int(message[1]) { return problem is :truncated }
  problem is :unknown_rule(segment)
    and segment < message[1]
    and message[9 + 5 * segment] > 3
    and every i in 0..segment { message[9 + 5 * i] <= 3 }
}

pub spec fn is_encoding(message: [u8], header: Header, payload: [u8]) -> Bool {
  message.size == 5 + 5 * header.segments.size + payload.size
    and message[0] == 1
    and message[1] == header.segments.size
    and message[2] == header.pointer
    and message[3] == header.budget
    and message[4]
      == (if header.is_marked { 1 } else { 0 })
        + (if header.kind is :asks_for_notice { 2 } else { 0 })
        + (if header.kind is :notice { 4 } else { 0 })
    and (every i, segment in header.segments { has_segment(message, i, segment) })
    and message[5 + 5 * header.segments.size..] == payload
}

spec fn has_segment(message: [u8], index: Int, segment: Segment) -> Bool {
  message.be32(5 + 5 * index) == segment.host_id
    and message.get(9 + 5 * index) is some(rule)
    and rule == (if segment.marks { 1 } else { 0 }) + (if segment.strips { 2 } else { 0 })
}
