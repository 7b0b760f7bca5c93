// Writes a number in base 26, with A for 0, and with three letters' worth of protection from typos.

import big { Nat }
import ./number { Choice, put_digit, take_digit }
import ./spacing

// What's written is 1 more than a multiple of this, the largest prime below 26^3. A wrong letter or
// a swap of neighbors changes the number by a product of small factors, so it's always noticed.
pub const check_prime = 17_573

// No deal needs this many letters, and reading takes time in proportion to the square of the count.
pub const max_letters = 100

pub type BadCode =
  | not_a_letter(Int)  // This is the position of the character, counting from 1.
  | too_long
  | mistyped

pub BadCode is Shown {
  fn text(self) -> Text {
    match self {
      :not_a_letter(position) => "character {position} of the code isn't a letter from A to Z"
      :too_long => "the code is too long to be a deal"
      :mistyped => "the code has a wrong, missing or extra letter"
    }
  }
}

// Returns the number's code, in capitals.
pub fn write(take value: Nat) -> Text {
  proved require value.value() * check_prime + 1 < 26.power(max_letters)
  claim writes_number(result, old value.value())
  claim is_shortest(result)
  claim result.size <= max_letters

  var rest = value, code = List<u8>()
  put_digit(edit rest, Choice { index: 1, count: check_prime })
  spec whole = rest.value()
  while not rest.is_zero() {
    decreases rest.value()
    invariant capitals(rest.value()) + code == capitals(whole)

    code.insert(0, 'A' + u8(take_digit(edit rest, 26)))
  }

  proof few_capitals(whole, max_letters)
  if code.size > max_letters { panic("no deal needs this many letters") }
  proof capitals_are_bare(code)
  code.into_text() else panic("capitals are text")
}

// Returns the number that a code stands for. Case, white space, hyphens and dashes don't matter.
pub fn read(code: [u8]) -> Nat fails BadCode {
  claim succeeds == (is_readable(code) and passes_the_check(code))
  claim if succeeds { result.value() == base_26(bare(code)) / check_prime }
  claim if fails :not_a_letter(position) { is_first_stray(code, position) }
  claim (fails :mistyped) == (is_readable(code) and not passes_the_check(code))

  // A code may be of any length, so it's read where it lies, and not copied with plain spacing.
  var value = Nat.zero(), count = 0, at = 0, position = 0
  spec var seen: [u8] = []
  while at < code.size {
    decreases code.size - at
    invariant 0 <= position <= at <= code.size and position == seen.size and are_allowed(seen)
    invariant seen + spacing.plain(code[at..], is_code: true) == spacing.plain(code, is_code: true)
    invariant count == bare(code[..at]).size <= max_letters
    invariant value.value() == base_26(bare(code[..at]))

    (byte, size) = spacing.first_byte(code[at..], is_code: true)
    prove bare(code[..at + size]) == bare(code[..at]) + bare([byte]) by {
      unfold bare(code[..at + size]) 3
    }

    prove bare(code[..at + size]).size <= bare(code).size
    spec seen = seen + [byte]
    at += size
    position += 1
    if byte.is_space() or byte == '-' { continue }
    if not byte.is_letter() { fail :not_a_letter(position) }
    if count == max_letters { fail :too_long }
    count += 1
    put_digit(edit value, Choice { index: byte.lower_ascii() - 'a', count: 26 })
  }

  if take_digit(edit value, check_prime) != 1 { fail :mistyped }
  value
}

// Returns just the code's letters, as capitals.
pub fn only_letters(code: [u8]) -> List<u8> {
  claim result == bare(code)

  code.filter(byte => byte.is_letter()).upper_ascii()
}

// The code's letters in capitals, without anything that's between them.
pub spec fn bare(code: [u8]) -> [u8] {
  claim every letter in result { 'A' <= letter <= 'Z' }

  last = code.last() else return []
  bare(code[..code.size - 1]) + match last {
    'A'..='Z' => [last]
    'a'..='z' => [last - 'a' + 'A']
    else => []
  }
}

pub spec fn are_capitals(code: [u8]) -> Bool {
  every letter in code { 'A' <= letter <= 'Z' }
}

// True if the code has only letters, white space and hyphens or dashes, and not too many letters.
pub spec fn is_readable(code: [u8]) -> Bool {
  bare(code).size <= max_letters and are_allowed(spacing.plain(code, is_code: true))
}

spec fn are_allowed(bytes: [u8]) -> Bool {
  every byte in bytes { byte is 'A'..='Z' | 'a'..='z' | '-' or byte.is_space() }
}

// True if this character, counting from 1, is the first that doesn't belong in a code.
pub spec fn is_first_stray(code: [u8], position: Int) -> Bool {
  plain = spacing.plain(code, is_code: true)
  1 <= position <= plain.size
    and are_allowed(plain[..position - 1])
    and not are_allowed(plain[..position])
}

pub spec fn passes_the_check(code: [u8]) -> Bool { base_26(bare(code)) % check_prime == 1 }

// True if the code is a way to write this number, whether or not that's a deal's.
pub spec fn writes_number(code: [u8], value: Int) -> Bool {
  is_readable(code) and base_26(bare(code)) == value * check_prime + 1
}

// True if the code has only capitals, and no leading zero, so that none of it could be left out.
pub spec fn is_shortest(code: [u8]) -> Bool {
  code.first() != 'A' and every letter in code { 'A' <= letter <= 'Z' }
}

// True if `copied` is this code, in any case and with any white space and hyphens.
pub spec fn is_copy_of(copied: [u8], code: [u8]) -> Bool {
  is_readable(copied) and bare(copied) == bare(code)
}

// True if the two differ in the letter at `at`, and nowhere else.
pub spec fn differ_in_one(a: [u8], b: [u8], at: Int) -> Bool {
  0 <= at < a.size
    and a.size == b.size
    and a[..at] == b[..at]
    and a[at] != b[at]
    and a[at + 1..] == b[at + 1..]
}

// True if the two differ only in that the letter at `at` has changed places with a different one
// just after it.
pub spec fn differ_by_a_swap(a: [u8], b: [u8], at: Int) -> Bool {
  0 <= at < a.size - 1
    and a.size == b.size
    and a[..at] == b[..at]
    and a[at + 2..] == b[at + 2..]
    and a[at] == b[at + 1]
    and a[at + 1] == b[at]
    and a[at] != b[at]
}

pub spec fn base_26(code: [u8]) -> Int {
  last = code.last() else return 0
  base_26(code[..code.size - 1]) * 26 + Int(last) - Int('A')
}

spec fn capitals(value: Int) -> [u8] {
  claim is_shortest(result)
  claim if value >= 0 { base_26(result) == value }

  if value <= 0 { [] } else { capitals(value / 26) + ['A' + u8(value % 26)] }
}

proof fn few_capitals(value: Int, count: Int) {
  require count >= 0, value < 26.power(count)
  claim capitals(value).size <= count

  if value > 0 { few_capitals(value / 26, count - 1) }
}

pub proof fn capitals_are_bare(code: [u8]) {
  require are_capitals(code)
  claim bare(code) == code
}

pub proof fn capitals_are_readable(code: [u8]) {
  require are_capitals(code), code.size <= max_letters
  claim is_readable(code)

  capitals_are_bare(code)
}

pub proof fn bare_joins(a: [u8], b: [u8]) {
  claim bare(a + b) == bare(a) + bare(b)

  if not b.is_empty() { bare_joins(a, b[..b.size - 1]) }
}

// No two codes that pass the check are one wrong letter or one swap apart.
pub proof fn typo_fails_the_check(code: [u8], typed: [u8], at: Int) {
  require differ_in_one(bare(code), bare(typed), at)
    or differ_by_a_swap(bare(code), bare(typed), at)
  claim not (passes_the_check(code) and passes_the_check(typed))

  if differ_in_one(bare(code), bare(typed), at) {
    stay_apart(bare(code), bare(typed), at + 1)
  } else {
    stay_apart(bare(code), bare(typed), at + 2)
  }
}

// Once two codes leave different remainders, the same further letters can't make them agree.
pub proof fn stay_apart(a: [u8], b: [u8], at: Int) {
  require 0 <= at <= a.size, a.size == b.size, a[at..] == b[at..]
  require (base_26(a[..at]) - base_26(b[..at])) % check_prime != 0
  decreases a.size - at
  claim (base_26(a) - base_26(b)) % check_prime != 0

  if at < a.size { stay_apart(a, b, at + 1) }
}
