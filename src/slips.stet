// Slips of the pen in a code that's in capitals, with nothing between its letters.

import ./letters { base_26, check_prime, max_letters }

// Returns the code with an O for the D at `at`, or a D for the O. It's none for any other letter.
pub fn with_look_alike(code: [u8], at: Size) -> List<u8>? {
  require at < code.size
  claim (result is not none) == has_d_or_o(code, at)
  claim if result is some(changed) { changed == reread(code, at) }

  if code[at] is not 'D' | 'O' { return none }
  var changed = copy code
  changed[at] = if code[at] == 'D' { 'O' } else { 'D' }
  changed
}

// Returns the code with the letter at `at` and the next one in each other's places.
pub fn with_swap(code: [u8], at: Size) -> List<u8> {
  require at < code.size - 1
  claim result == swapped(code, at)

  var changed = copy code
  changed.swap(at, at + 1)
  changed
}

pub spec fn has_d_or_o(code: [u8], at: Int) -> Bool { code.get(at) is some('D' | 'O') }

// The code with the letter at `at` changed from D to O, or from O to D.
pub spec fn reread(code: [u8], at: Int) -> [u8] {
  match code.get(at) {
    some('D') => code.with_item_at(at, 'O')
    some('O') => code.with_item_at(at, 'D')
    else => code
  }
}

pub spec fn swapped(code: [u8], at: Int) -> [u8] {
  if not 0 <= at < code.size - 1 { return code }
  code.with_item_at(at, code[at + 1]).with_item_at(at + 1, code[at])
}

// True if one has a D where the other has an O in just these two places, and they're otherwise
// equal.
pub spec fn differ_by_two_slips(a: [u8], b: [u8], first: Int, second: Int) -> Bool {
  0 <= first < second < a.size and a.size == b.size and every at in 0..a.size {
    if at == first or at == second {
      (a[at], b[at]) is ('D', 'O') | ('O', 'D')
    } else {
      a[at] == b[at]
    }
  }
}

// No two codes that pass the check differ by just a D for an O and one wrong letter elsewhere. So
// putting a D or an O right can't turn a code with one wrong letter into another deal's.
pub proof fn wrong_letter_is_no_slip(given: [u8], at: Int, other: [u8], other_at: Int) {
  require letters.are_capitals(given), letters.are_capitals(other), given.size <= max_letters
  require has_d_or_o(given, at), letters.differ_in_one(other, given, other_at)
  require base_26(reread(given, at)) % check_prime == 1, base_26(other) % check_prime == 1
  claim other_at == at and other == reread(given, at)

  mended = reread(given, at)
  if other_at == at {
    if other[at] != mended[at] { letters.stay_apart(mended, other, at + 1) }
  } else {
    two_letters_stay_apart(mended, other, min(at, other_at), max(at, other_at))
  }
}

// No two codes that pass the check are two slips apart.
pub proof fn two_slips_fail_the_check(code: [u8], given: [u8], first: Int, second: Int) {
  require letters.are_capitals(code), letters.are_capitals(given), code.size <= max_letters
  require differ_by_two_slips(code, given, first, second), base_26(code) % check_prime == 1
  claim base_26(given) % check_prime != 1

  two_letters_stay_apart(code, given, first, second)
}

const d_to_o = Int('O') - Int('D')

proof fn two_letters_stay_apart(a: [u8], b: [u8], first: Int, second: Int) {
  require letters.are_capitals(a), letters.are_capitals(b)
  require 0 <= first < second < a.size <= max_letters, a.size == b.size
  require every at in 0..a.size { (a[at] != b[at]) == (at == first or at == second) }

  spec first_gap = Int(a[first]) - Int(b[first])
  spec second_gap = Int(a[second]) - Int(b[second])

  require first_gap.abs() == d_to_o or second_gap.abs() == d_to_o

  claim (base_26(a) - base_26(b)) % check_prime != 0

  gap_is_carried(a, b, first, second - first - 1)
  slip_is_never_canceled()
  prove not cancels(first_gap, second_gap, second - first)

  // Up to the second wrong letter, the numbers are apart by just the sum that `cancels` tests.
  prove base_26(a[..second + 1]) - base_26(b[..second + 1])
    == first_gap * 26.power(second - first) + second_gap

  // The letters after the second wrong one can't close the gap.
  letters.stay_apart(a, b, second + 1)
}

// Each equal letter that follows a wrong one multiplies the gap between the numbers by 26.
proof fn gap_is_carried(a: [u8], b: [u8], first: Int, count: Int) {
  spec end = first + count + 1

  require 0 <= first < end <= a.size, a.size == b.size
  require every at in 0..end { at == first or a[at] == b[at] }

  claim base_26(a[..end]) - base_26(b[..end]) == (Int(a[first]) - Int(b[first])) * 26.power(count)

  if count > 0 { gap_is_carried(a, b, first, count - 1) }
}

// True if the check misses two wrong letters that are this far apart, and wrong by these amounts.
spec fn cancels(first_gap: Int, second_gap: Int, distance: Size) -> Bool {
  (first_gap * 26.power(distance) + second_gap) % check_prime == 0
}

// This happens to hold for the prime, and is shown by trying every case. The like doesn't hold for
// a swap, which is why decoding has to look for one.
proof fn slip_is_never_canceled() {
  claim every gap in -25..26 {
    every distance in 1..max_letters {
      not cancels(gap, d_to_o, distance)
        and not cancels(gap, -d_to_o, distance)
        and not cancels(d_to_o, gap, distance)
        and not cancels(-d_to_o, gap, distance)
    }
  }
}
