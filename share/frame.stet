// The printer link's frames. Each is one line, "CHECKSUM SEQUENCE MESSAGE", whose checksum is the
// CRC-32 of all that follows its first space, as eight lower-case hex digits.
import codec
import crc

// This counts the newline, and is more than the longest message needs.
pub const max_line_size = 512

// A reply carries the sequence number of the frame that it answers.
pub data Frame { sequence: Int, message: Text }

// Returns the line, with its newline.
pub fn encode(frame: Frame) -> Text {
  claim result == line_for(body_for(frame.sequence, frame.message)) + "\n"

  body = "{frame.sequence} {frame.message}"
  "{checksum(body)} {body}\n"
}

// Takes a line without its newline, and returns none if it's damaged.
pub fn decode(line: [u8]) -> Frame? {
  // **A wrong checksum is refused,** and the frame that's returned is what the checksum covers.
  claim if result is some(frame) {
    line.cut(' ').1 is some(body)
      and line == line_for(body)
      and parsed_int(body.cut(' ').0) == frame.sequence
      and body.cut(' ').1 == some(frame.message.bytes)
  }

  Checked { sequence, message } = try check(line)
  Frame { sequence, message: try message }
}

// A line whose checksum is right. It has no message if that's missing or isn't UTF-8.
pub data Checked { sequence: Int, message: Str? }

// Takes a line without its newline, and returns none unless it has the right checksum and a number.
pub fn check(line: [u8]) -> Checked? {
  claim every sequence: Int {
    (result?.sequence == sequence) == is_numbered(line, sequence)
  }

  (stated, rest) = line.cut(' ')
  body = try rest
  if stated != checksum(body).bytes { return none }
  (number, message) = body.cut(' ')
  Checked { sequence: try number.to_int(), message: message?.utf8() }
}

fn checksum(body: [u8]) -> Text {
  claim result == checksum_of(body)

  codec.hex(crc.crc32(0, body).be_bytes())
}

// ## What's proved

spec fn checksum_of(body: [u8]) -> [u8] { codec.hex_of(big_endian_bytes(crc.crc32_of(0, body), 4)) }

pub spec fn body_for(sequence: Int, message: [u8]) -> [u8] {
  signed_decimal(sequence) + " " + message
}

// The line that has this body and the right checksum, without its newline.
pub spec fn line_for(body: [u8]) -> [u8] { checksum_of(body) + " " + body }

// Whether the line has the right checksum and this number, whatever follows that.
pub spec fn is_numbered(line: [u8], sequence: Int) -> Bool {
  line.cut(' ').1 is some(body)
    and line == line_for(body)
    and parsed_int(body.cut(' ').0) == sequence
}

// A frame that arrives intact is read as it was written.
pub proof fn intact_frame_is_read(frame: Frame, line: [u8]) {
  require line == line_for(body_for(frame.sequence, frame.message))

  claim decode(line) == frame

  body = body_for(frame.sequence, frame.message)
  number = signed_decimal(frame.sequence)
  prove not checksum_of(body).has(' ')
  prove not number.has(' ')
}

// If any one byte of a line is changed, it's refused.
pub proof fn changed_byte_is_caught(body: [u8], at: Int, byte: u8, damaged: [u8]) {
  require 0 <= at < line_for(body).size, byte != line_for(body)[at]
  require damaged == line_for(body).with_item_at(at, byte)

  claim decode(damaged) is none

  if damaged.cut(' ').1 is some(other) { one_byte_never_fits(body, at, byte, other) }
}

// No two good lines differ in just one byte.
proof fn one_byte_never_fits(body: [u8], at: Int, byte: u8, other: [u8]) {
  require 0 <= at < line_for(body).size, byte != line_for(body)[at]

  claim line_for(other) != line_for(body).with_item_at(at, byte)

  // The body starts at 9. A change before that leaves it, and so its checksum, as it was.
  if line_for(other) == line_for(body).with_item_at(at, byte) and at >= 9 {
    prove other == body.with_item_at(at - 9, byte)

    // A CRC-32 always shows one changed byte, and different ones have different digits.
    crc.crc32_shows_change(0, body, at - 9, byte)
    codec.hex_round_trip(big_endian_bytes(crc.crc32_of(0, body), 4))
  }
}
