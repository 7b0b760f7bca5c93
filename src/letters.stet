// Writes a number in base 26, with A for 0, and with three letters' worth of protection from typos.

import big { Nat }
import ./number { Choice, put_digit, take_digit }

// What's written is 1 more than a multiple of this, the largest prime below 26^3. A wrong letter or
// a swap of neighbors changes the number by a product of small factors, so it's always noticed.
pub const check_prime = 17_573

// No deal needs this many letters, and reading takes time in proportion to the square of the count.
pub const max_letters = 100

pub type BadCode =
  | not_a_letter(Int)  // This is the position of the byte, counting from 1.
  | too_long
  | mistyped

pub BadCode is Shown {
  fn text(self) -> Text {
    match self {
      :not_a_letter(position) => "character {position} of the code isn't a letter from A to Z"
      :too_long => "the code is too long to be a deal"
      :mistyped => "the code has a wrong, missing or extra letter"
    }
  }
}

// Returns the number's code, in capitals.
pub fn write(take value: Nat) -> Text {
  claim is_code_for(result, old value.value())

  var rest = value, code = List<u8>()
  put_digit(edit rest, Choice { index: 1, count: check_prime })
  spec whole = rest.value()
  while not rest.is_zero() {
    invariant capitals(rest.value()) + code == capitals(whole)

    code.insert(0, 'A' + u8(take_digit(edit rest, 26)))
  }

  if code.size > max_letters { panic("no deal needs this many letters") }
  code.into_text() else panic("capitals are text")
}

// Returns the number that a code stands for. Case, white space and hyphens don't matter.
pub fn read(code: [u8]) -> Nat fails BadCode {
  claim if is_tidy(code) { succeeds == (base_26(code) % check_prime == 1) }
  claim if is_tidy(code) and succeeds { result.value() == base_26(code) / check_prime }

  var value = Nat.zero(), count = 0
  for at, byte in code {
    invariant if is_tidy(code) { count == at and value.value() == base_26(code[..at]) }

    if byte.is_space() or byte == '-' { continue }
    if not byte.is_letter() { fail :not_a_letter(at + 1) }
    if count == max_letters { fail :too_long }
    count += 1
    put_digit(edit value, Choice { index: byte.lower_ascii() - 'a', count: 26 })
  }

  if take_digit(edit value, check_prime) != 1 { fail :mistyped }
  value
}

// True if the code is all capitals, and not too long, as those from `write` are.
pub spec fn is_tidy(code: [u8]) -> Bool {
  code.size <= max_letters and every letter in code { 'A' <= letter <= 'Z' }
}

pub spec fn is_code_for(code: [u8], value: Int) -> Bool {
  is_tidy(code) and base_26(code) == value * check_prime + 1
}

pub spec fn base_26(code: [u8]) -> Int {
  last = code.last() else return 0
  base_26(code[..code.size - 1]) * 26 + Int(last) - Int('A')
}

spec fn capitals(value: Int) -> [u8] {
  claim every letter in result { 'A' <= letter <= 'Z' }
  claim if value >= 0 { base_26(result) == value }

  if value <= 0 { [] } else { capitals(value / 26) + ['A' + u8(value % 26)] }
}

// If one letter of a code that reads is replaced, it no longer reads.
pub proof fn wrong_letter_is_noticed(code: [u8], typed: [u8], at: Size) {
  require is_tidy(code), is_tidy(typed), at < code.size, typed.size == code.size
  require typed[..at] == code[..at], typed[at] != code[at], typed[at + 1..] == code[at + 1..]
  claim if read(code) succeeds { read(typed) fails }

  stay_apart(code, typed, at + 1)
}

// The same goes for two different neighbors that are swapped.
pub proof fn swap_is_noticed(code: [u8], typed: [u8], at: Size) {
  require is_tidy(code), is_tidy(typed), at + 1 < code.size, typed.size == code.size
  require typed[..at] == code[..at], typed[at + 2..] == code[at + 2..]
  require typed[at] == code[at + 1], typed[at + 1] == code[at], code[at] != code[at + 1]
  claim if read(code) succeeds { read(typed) fails }

  stay_apart(code, typed, at + 2)
}

// Once two codes leave different remainders, the same further letters can't make them agree.
proof fn stay_apart(a: [u8], b: [u8], at: Size) {
  require at <= a.size, a.size == b.size, a[at..] == b[at..]
  require (base_26(a[..at]) - base_26(b[..at])) % check_prime != 0
  decreases a.size - at
  claim (base_26(a) - base_26(b)) % check_prime != 0

  if at < a.size { stay_apart(a, b, at + 1) }
}
