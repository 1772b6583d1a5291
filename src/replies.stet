// Tells a terminal's replies to a program, such as the cursor's position or a color, from keys.
// Nobody typed a reply, so it doesn't take the keyboard. Whatever could be either counts as a key.

const escape: u8 = 0x1b
const bell: u8 = 0x07
const parameter_bytes = ascii_set("0123456789;?>")

// The size of the reply that the input begins with, or none if it begins with anything else.
pub fn reply_size(input: [u8]) -> Size? {
  claim if result is some(size) {
    0 < size <= input.size and size == sequence_size(input) and not begins_with_key(input)
  }

  if input.starts_with("\u{1b}[") { return numeric_reply_size(input) }
  if input.starts_with("\u{1b}]") { return text_reply_size(input) }
  none
}

expect reply_size("") is none

fn numeric_reply_size(input: [u8]) -> Size? {
  end = input.skip(2, parameter_bytes)
  parameters = input[2..end]
  match input[end..] {
    ['R', ..] if is_position(parameters) => end + 1
    ['c' | 'n' | 't', ..] if not parameters.is_empty() => end + 1
    ['$', 'y', ..] if parameters.has(';') => end + 2
    else => none
  }
}

// With Shift, Alt or Ctrl, F3 sends the same bytes as a position in the top row.
fn is_position(parameters: [u8]) -> Bool {
  may_be_f3 = parameters is ['1', ';', ..] and parameters is not ['1', ';', '1']
  parameters is ['1'..='9' | '?', ..] and parameters.has(';') and not may_be_f3
}

fn text_reply_size(input: [u8]) -> Size? {
  if input.get(2) is not some('0'..='9') { return none }
  end = 2 + try input[2..].find_where(byte => byte < ' ')
  if input[end] == bell { return end + 1 }
  if input[end] == escape and input.get(end + 1) == '\\' { end + 2 } else { none }
}

// How far into a text reply the bytes that were taken for keys would be. One that's split between
// reads can't be told from keys, but the bell that ends it mustn't count as a Ctrl-G.
pub type SplitReply = outside | after_escape | after_bracket | in_text

pub fn SplitReply.followed_by(self, byte: u8) -> SplitReply {
  match self {
    _ if byte == escape => :after_escape
    :after_escape if byte == ']' => :after_bracket
    :after_bracket if byte.is_digit() => :in_text
    :in_text if byte >= ' ' => :in_text
    else => :outside
  }
}

pub fn SplitReply.is_closing_bell(self, byte: u8) -> Bool { self is :in_text and byte == bell }

// Whether there's a key anywhere in the input, even behind replies. This and the two below go by
// what keyboards send, and not by what the code above accepts.
pub spec fn has_key(input: [u8]) -> Bool {
  decreases input.size

  input.size > 0 and (begins_with_key(input) or has_key(input[sequence_size(input)..]))
}

spec fn begins_with_key(input: [u8]) -> Bool {
  match input {
    [0x1b, ']', '0'..='9', ..] => false
    [0x1b, '[', _, ..] => match input[2..sequence_size(input)] {
      [_] | [_, 'R'] | ['1', ';', '2'..='9', 'R'] | ['1', ';', _, _, 'R'] => true  // arrows, or F3
      sequence => sequence.last() is not some('R' | 'c' | 'n' | 't' | 'y')  // other function keys
    }
    else => true  // a character, a control key or Escape, with or without Alt
  }
}

// Where the escape sequence that the input begins with ends.
spec fn sequence_size(input: [u8]) -> Int {
  claim min(input.size, 1) <= result <= input.size

  if input.size < 3 { return input.size }
  is_text = input[1] == ']'
  offset =
    input[2..].find_where(byte => byte < ' ' or (byte > '?' and not is_text)) else return input.size
  last = 2 + offset
  if is_text and input[last..] is [0x1b, '\\', ..] { last + 2 } else { last + 1 }
}
