// The spaces and dashes that a word processor puts in place of plain ones, in UTF-8.

// Returns the plain byte that the start of the text counts as, and how many bytes stand for it.
// Dashes count as hyphens only in a code.
pub fn first_byte(text: [u8], is_code: Bool) -> (u8, Size) {
  proved require not text.is_empty()

  if text[0] < 0x80 { return (text[0], 1) }
  if text.starts_with("\u{a0}") { return (' ', 2) }
  if text.starts_with("\u{2009}") or text.starts_with("\u{202f}") { return (' ', 3) }
  if is_code and text is [0xe2, 0x80, 0x90..=0x94, ..] { ('-', 3) } else { (text[0], 1) }
}

// Returns the text with a plain space for each of those spaces. All other bytes stay as they are.
pub fn with_plain_spaces(text: [u8]) -> List<u8> {
  claim result == plain(text, is_code: false)

  var changed = List<u8>(), at = 0
  while at < text.size {
    decreases text.size - at
    invariant changed + plain(text[at..], is_code: false) == plain(text, is_code: false)

    (byte, size) = first_byte(text[at..], is_code: false)
    changed.push(byte)
    at += size
  }

  changed
}

// True of the no-break space, the thin space and the narrow no-break space.
pub spec fn is_space(bytes: [u8]) -> Bool { bytes is [0xc2, 0xa0] | [0xe2, 0x80, 0x89 | 0xaf] }

// True of the dashes from U+2010 to U+2014.
pub spec fn is_dash(bytes: [u8]) -> Bool { bytes is [0xe2, 0x80, 0x90..=0x94] }

// The text with a plain space for each of those spaces. A code also gets a hyphen for each dash.
pub spec fn plain(text: [u8], is_code: Bool) -> [u8] {
  if text.is_empty() { return [] }
  if text.size >= 2 and is_space(text[..2]) { return [' '] + plain(text[2..], is_code) }
  if text.size >= 3 and is_space(text[..3]) { return [' '] + plain(text[3..], is_code) }
  if text.size >= 3 and is_dash(text[..3]) and is_code { return ['-'] + plain(text[3..], is_code) }
  [text[0]] + plain(text[1..], is_code)
}

// True if `fancy` is one of those spaces or dashes, and `byte` is what it counts as.
pub spec fn counts_as(fancy: [u8], byte: u8, is_code: Bool) -> Bool {
  (is_space(fancy) and byte == ' ') or (is_dash(fancy) and byte == '-' and is_code)
}

// It makes no difference what stands around one, even if that isn't UTF-8.
pub proof fn counts_anywhere(before: [u8], fancy: [u8], byte: u8, after: [u8], is_code: Bool) {
  require counts_as(fancy, byte, is_code)
  claim plain(before + fancy + after, is_code) == plain(before + [byte] + after, is_code)

  if before.size >= 1 { counts_anywhere(before[1..], fancy, byte, after, is_code) }
  if before.size >= 2 { counts_anywhere(before[2..], fancy, byte, after, is_code) }
  if before.size >= 3 { counts_anywhere(before[3..], fancy, byte, after, is_code) }
}
