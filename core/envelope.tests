test "a body comes back as it was sealed, but only as its own kind" (body: List<u8>) {
  expect open(:update, seal(:update, body)) == body
  expect open(:cursor, seal(:update, body)) fails :wrong_kind
}

test "a flipped bit or a lost end is noticed" {
  sealed = seal(:update, "some edits")
  for index in 0..sealed.size {
    expect open(:update, sealed[..index]) fails :damaged
    for bit in 0..8 {
      var damaged = copy sealed
      damaged[index] ^= u8(1 << bit)
      expect open(:update, damaged) fails :damaged
    }
  }
}

test "a later format is told from damage" {
  var later: List<u8> = [2, 'U']
  later.put_le32(crc.crc32(0, later))
  expect open(:update, later) fails :unknown_format
  expect "{DecodeError.unknown_format}".contains("format")
}
