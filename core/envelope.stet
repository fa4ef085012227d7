// What's around everything that the package writes as bytes:
//
//     format (1 byte, which is 1), kind (1 byte), body, CRC-32 of all that (4 bytes, lowest first)
//
// A damaged edit could make replicas differ for good, which is why there's a checksum.

must not panic

import crc

const current_format: u8 = 1

pub table Kind | code: u8 {
  update       | 'U'
  version      | 'V'
  cursor       | 'C'
}

pub table DecodeError | description: Str {
  damaged             | "the bytes are damaged or cut short"
  unknown_format      | "the bytes are in a format that this release doesn't know"
  wrong_kind          | "the bytes hold something else, such as a version in place of an update"
  malformed           | "the bytes are intact but don't follow the format"
  wrong_elements      | "the update's elements can't be read as this type"
}

DecodeError is Shown {
  fn text(self) -> Text { @description }
}

pub fn seal(kind: Kind, body: [u8]) -> List<u8> {
  var sealed: List<u8> = [current_format, kind.code]
  sealed.extend(body)
  sealed.put_le32(crc.crc32(0, sealed))
  sealed
}

// Returns the body that was sealed.
pub fn open(kind: Kind, sealed: [u8]) -> [u8] fails DecodeError {
  from sealed

  end = sealed.size - 4
  if end < 2 or sealed.le32(end) != crc.crc32(0, sealed[..end]) { fail :damaged }
  if sealed[0] != current_format { fail :unknown_format }
  if sealed[1] != kind.code { fail :wrong_kind }
  sealed[2..end]
}
