// The names and texts that both protocols carry. Each is checked once, where it's read.

pub const max_batch_size = 10_000
pub const max_text_size = 200
const max_word_size = 64

pub type BatchName = Text where is_word(it)

// A label's place in its batch.
pub type LabelNumber = Int where 1 <= it <= max_batch_size

// What a label says. It has no control characters or marks of direction, so it can't break a line
// or a frame, or reorder how one is shown.
pub type LabelText = Text where is_label_text(it)

// The identifier of one physical label. No two have the same.
pub type BlankId = Text where is_word(it)

// One label to print. Two labels may have the same text, so the batch and number tell them apart.
pub data Job { batch: BatchName, number: LabelNumber, text: LabelText }

fn is_word(text: Str) -> Bool {
  1 <= text.size <= max_word_size
    and text.bytes.all(c => c is 'a'..='z' | 'A'..='Z' | '0'..='9' | '-' | '_' | '.')
}

fn is_label_text(text: Str) -> Bool {
  text.size <= max_text_size
    and not text.is_blank()
    and not text.char_list().any(c => c.is_unsafe_to_print())
}
