const sample = "PRINT R-1 p1 1 X1:1 10µF"

// The checksum comes from Python's zlib.crc32.
expect encode(Frame { sequence: 1, message: "ASK *" }) == "1a0f2a4e 1 ASK *\n"

fn line_of(frame: Frame) -> List<u8> {
  line = encode(frame)
  copy line.bytes[..line.size - 1]
}

test "a frame reads back as it was written" (frame: Frame) {
  expect decode(line_of(frame)) == frame
}

test "a line with the right checksum has its number, whatever follows" (
  number: Int,
  rest: List<u8>,
) {
  body = each(concat(["{number} ", rest]), concat(["{number}"]))
  expect check(concat([checksum(body), " ", body]))?.sequence == number
}

test "a frame with any one byte changed is refused" {
  line = line_of(Frame { sequence: 7, message: sample })
  for at in 0..line.size {
    for flipped_bits in 1..=255 {
      var damaged = copy line
      damaged[at] ^= u8(flipped_bits)
      expect decode(damaged) is none and check(damaged) is none
    }
  }
}

test "a frame that's cut, short of a byte or joined to another is refused" {
  line = line_of(Frame { sequence: 7, message: sample })
  for at in 0..line.size {
    expect decode(line[..at]) is none
    expect decode(line[at + 1..]) is none
    expect decode(concat([line[..at], line[at + 1..]])) is none
    expect decode(concat([line[..at + 1], line])) is none
  }
}
