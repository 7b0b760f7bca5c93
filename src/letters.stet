// Writes a number in base 26, with A for 0, and with three letters' worth of protection from typos.

import big { Nat }
import ./number { Choice, put_digit, take_digit }

// What's written is 1 more than a multiple of this, the largest prime below 26^3. A wrong letter or
// a swap of neighbors changes the number by a product of small factors, so it's always noticed.
const check_prime = 17_573

// No deal needs this many letters, and reading takes time in proportion to the square of the count.
pub const max_letters = 100

pub type BadCode =
  | not_a_letter(Int)  // This is the position of the byte, counting from 1.
  | too_long
  | mistyped

pub BadCode is Shown {
  fn text(self) -> Text {
    match self {
      :not_a_letter(position) => "character {position} of the code isn't a letter from A to Z"
      :too_long => "the code is too long to be a deal"
      :mistyped => "the code has a wrong, missing or extra letter"
    }
  }
}

// Returns the number's code, in capitals.
pub fn write(take value: Nat) -> Text {
  var rest = value, code = List<u8>()
  put_digit(edit rest, Choice { index: 1, count: check_prime })
  while not rest.is_zero() { code.insert(0, 'A' + u8(take_digit(edit rest, 26))) }
  code.into_text() else panic("capitals are text")
}

// Returns the number that a code stands for. Case, white space and hyphens don't matter.
pub fn read(code: [u8]) -> Nat fails BadCode {
  var value = Nat.zero(), count = 0
  for at, byte in code {
    if byte.is_space() or byte == '-' { continue }
    if not byte.is_letter() { fail :not_a_letter(at + 1) }
    if count == max_letters { fail :too_long }
    count += 1
    put_digit(edit value, Choice { index: byte.lower_ascii() - 'a', count: 26 })
  }

  if take_digit(edit value, check_prime) != 1 { fail :mistyped }
  value
}
