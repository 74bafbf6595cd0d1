// The printer link's frames. Each is one line, "CHECKSUM SEQUENCE MESSAGE", whose checksum is the
// CRC-32 of all that follows its first space, as eight lower-case hex digits.
import crc

// This is more than the longest message needs.
pub const max_line_size = 512

// A reply carries the sequence number of the frame that it answers.
pub data Frame { sequence: Int, message: Text }

// Returns the line, with its newline.
pub fn encode(frame: Frame) -> Text {
  body = "{frame.sequence} {frame.message}"
  "{checksum(body)} {body}\n"
}

// Takes a line without its newline, and returns none if it's damaged.
pub fn decode(line: [u8]) -> Frame? {
  (stated, rest) = line.cut(' ')
  body = try rest
  if stated != checksum(body).bytes { return none }
  (sequence, message) = (try body.utf8()).cut(' ')
  Frame { sequence: try sequence.to_int(), message: try message }
}

fn checksum(body: [u8]) -> Text { crc.crc32(0, body).hex(8) }
