// Laws that span several calls. This file has no "pub module" line, so users can't import it.
import ./header { Header }

pub fn reencodes_to_same_bytes(message: [u8]) -> Bool {
  claim result

  (decoded, payload) = Header.decode(message) catch _ { return true }
  decoded.encode(payload) == message
}

pub fn decodes_to_same_header(original: Header, payload: [u8]) -> Bool {
  claim result

  message = original.encode(payload)
  (decoded, rest) = Header.decode(message) catch _ { return false }
  decoded == original and rest == payload
}
