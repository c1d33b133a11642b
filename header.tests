const sample: [u8] = [1, 2, 1, 9, 1, 0, 0, 0, 7, 1, 0xa, 0xb, 0xc, 0xd, 2, 'h', 'i']

fn sample_with(at: Int, byte: u8) -> List<u8> {
  var message = copy sample
  message[at] = byte
  message
}

test "the format, worked by hand" {
  header = Header {
    segments: [Segment { host_id: 7, marks: true }, Segment { host_id: 0x0a0b0c0d, strips: true }],
    budget: 9,
    pointer: 1,
    is_marked: true,
  }

  expect header.encode("hi") == sample
  (decoded, payload) = Header.decode(sample)
  expect decoded == header and payload == "hi".bytes
  expect Header { segments: [], budget: 0 }.encode([]) == [1, 0, 0, 0, 0]
}

test "a message may ask for a notice or be one, marked or not, but not both" {
  (flags, kind, is_marked) = each(
    (u8(0), Kind.plain, false),
    (u8(1), Kind.plain, true),
    (u8(2), Kind.asks_for_notice, false),
    (u8(3), Kind.asks_for_notice, true),
    (u8(4), Kind.notice, false),
    (u8(5), Kind.notice, true),
  )

  header = Header { segments: [], budget: 0, is_marked, kind }
  expect header.encode([]) == [1, 0, 0, 0, flags]
  expect Header.decode([1, 0, 0, 0, flags]).0 == header
  expect Header.decode([1, 0, 0, 0, flags | 6]) fails :unknown_flags(both) and both == flags | 6
}

test "a header that's cut short anywhere is refused" {
  expect Header.decode(sample[..each(0..15)]) fails :truncated
}

test "an unknown version, flag or rule bit is refused" {
  expect Header.decode(sample_with(0, 0)) fails :unknown_version(0)
  expect Header.decode([2]) fails :unknown_version(2)
  expect Header.decode(sample_with(4, 8)) fails :unknown_flags(8)
  expect Header.decode(sample_with(9, 4)) fails :unknown_rule(0)
  expect Header.decode(sample_with(14, 0x81)) fails :unknown_rule(1)
}

test "an unknown version or flag is reported as the whole byte" {
  for byte in 2..=255 {
    expect Header.decode(sample_with(0, u8(byte))) fails :unknown_version(number) and number == byte
  }

  for byte in 6..=255 {
    expect Header.decode(sample_with(4, u8(byte))) fails :unknown_flags(flags) and flags == byte
  }
}

test "the first segment with an unknown rule is the one that's reported" {
  var message = Header { segments: List.filled(255, Segment { host_id: 1 }), budget: 1 }.encode([])
  for index in reverse 0..255 {
    message[9 + 5 * index] = 4
    expect Header.decode(message) fails :unknown_rule(segment) and segment == index
  }
}

test "the version is checked first, then the flags, then the list's size, then the rules" {
  expect Header.decode([7, 2, 0, 0, 6, 0, 0, 0, 1, 4]) fails :unknown_version(7)
  expect Header.decode([1, 2, 0, 0, 6, 0, 0, 0, 1, 4]) fails :unknown_flags(6)
  expect Header.decode([1, 2, 0, 0, 0, 0, 0, 0, 1, 4]) fails :truncated
  expect Header.decode([1, 1, 0, 0, 0, 0, 0, 0, 1, 4]) fails :unknown_rule(0)
}

test "decoding undoes encoding" (header: Header, payload: List<u8>) {
  message = header.encode(payload)
  (decoded, rest) = Header.decode(message)
  expect decoded == header and rest == payload
}

test "a message with any one byte changed is refused, or else encodes to the same bytes" {
  for at in 0..sample.size {
    for byte in 0..=255 {
      message = sample_with(at, u8(byte))
      (header, payload) = Header.decode(message) catch _ { continue }
      expect header.encode(payload) == message
    }
  }
}

test "a route has at most 255 segments" {
  expect Route.of(List.filled(256, Segment { host_id: 1 })) is none

  header = Header { segments: List.filled(255, Segment { host_id: 1 }), budget: 1 }
  expect Header.decode(header.encode([])).0 == header
}

test "the way back starts at the current segment, and keeps nothing but the hosts" {
  header = Header {
    segments: [7, 8, 9].map(id => Segment { host_id: HostId(id), marks: true, strips: true }),
    budget: 0,
    pointer: 1,
    is_marked: true,
    kind: each(Kind.all),
  }

  expect header.way_back()
    == Header { segments: [Segment { host_id: 8 }, Segment { host_id: 7 }], budget: 2 }
}

test "there's a way back from each segment of a route, and none from past its end" {
  size = each(0, 1, 3, 255)
  segments = List.filled_by(size, i => Segment { host_id: HostId(i) })
  for pointer in 0..=255 {
    back = Header { segments, budget: 8, pointer: u8(pointer) }.way_back()
    if pointer < size {
      expect back
        == Header { segments: segments[..pointer + 1].reversed(), budget: u8(pointer + 1) }
    } else {
      expect back is none
    }
  }
}
