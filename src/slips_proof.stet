// Proves that putting a slip right can't lead to the wrong deal.

part of slips

// A deal's code with a slip in it is never taken for a right code.
pub proof fn slip_fails_the_check(code: [u8]) {
  claim every deal: Deal, at: Size {
    if is_slip_for(code, at, deal) { not letters.passes_the_check(code) }
  } by {
    letters.capitals_are_bare(slipped(letters.bare(code), at))
    letters.typo_fails_the_check(code, slipped(letters.bare(code), at), at)
  }
}

// The first slip that gives a deal is the only one, so `mend` needn't look for another.
pub proof fn only_one_slip(code: [u8], at: Int, deal: Deal) {
  require is_slip_for(code, at, deal)
  claim every other: Deal, other_at: Size {
    if is_slip_for(code, other_at, other) { other_at == at and other == deal }
  } by {
    given = letters.bare(code)
    letters.capitals_are_bare(slipped(given, at))
    letters.capitals_are_bare(slipped(given, other_at))
    wrong_letter_is_no_slip(given, other_at, slipped(given, at), at)
    codes.code_has_one_deal(slipped(given, at), deal, other)
  }
}

// If a deal's code with one wrong letter can be put right, it's at that letter and to that deal.
pub proof fn wrong_letter_gives_no_other_deal(code: [u8], deal: Deal, mistyped: [u8], at: Int) {
  spec given = letters.bare(mistyped)

  require is_code_of(code, deal), letters.differ_in_one(letters.bare(code), given, at)

  claim every slip_at: Size, other: Deal {
    if is_slip_for(mistyped, slip_at, other) {
      slip_at == at and other == deal and letters.bare(code) == slipped(given, at)
    }
  } by {
    letters.capitals_are_bare(slipped(given, slip_at))
    wrong_letter_is_no_slip(given, slip_at, letters.bare(code), at)
    codes.code_has_one_deal(code, deal, other)
  }
}

pub proof fn swap_is_in_doubt(code: [u8], deal: Deal, given: [u8], at: Int) {
  require is_code_of(code, deal), letters.differ_by_a_swap(letters.bare(code), given, at)
  claim is_in_doubt(given)

  codes.capitals_are_the_code(code, deal)
  prove swapped(given, at) == letters.bare(code)  // Swapping them back gives the deal's code.
}

pub proof fn two_slips_are_in_doubt(code: [u8], deal: Deal, given: [u8], first: Int, second: Int) {
  require is_code_of(code, deal), differ_by_two_slips(letters.bare(code), given, first, second)
  claim is_in_doubt(given)

  codes.capitals_are_the_code(code, deal)
  prove slipped(slipped(given, first), second) == letters.bare(code)
}

// No two codes that pass the check differ by just a D for an O and one wrong letter elsewhere. So
// putting a D or an O right can't turn a code with one wrong letter into another deal's.
proof fn wrong_letter_is_no_slip(given: [u8], at: Int, other: [u8], other_at: Int) {
  require letters.are_capitals(given), letters.are_capitals(other), given.size <= max_letters
  require has_d_or_o(given, at), letters.differ_in_one(other, given, other_at)
  require base_26(slipped(given, at)) % check_prime == 1, base_26(other) % check_prime == 1
  claim other_at == at and other == slipped(given, at)

  mended = slipped(given, at)
  if other_at == at {
    if other[at] != mended[at] { letters.stay_apart(mended, other, at + 1) }
  } else {
    two_letters_stay_apart(mended, other, min(at, other_at), max(at, other_at))
  }
}

// No two codes that pass the check are two slips apart.
pub proof fn two_slips_fail_the_check(code: [u8], given: [u8], first: Int, second: Int) {
  require letters.are_capitals(code), letters.are_capitals(given), code.size <= max_letters
  require differ_by_two_slips(code, given, first, second), base_26(code) % check_prime == 1
  claim base_26(given) % check_prime != 1

  two_letters_stay_apart(code, given, first, second)
}

const d_to_o = Int('O') - Int('D')

proof fn two_letters_stay_apart(a: [u8], b: [u8], first: Int, second: Int) {
  require letters.are_capitals(a), letters.are_capitals(b)
  require 0 <= first < second < a.size <= max_letters, a.size == b.size
  require every at in 0..a.size { (a[at] != b[at]) == (at == first or at == second) }

  spec first_gap = Int(a[first]) - Int(b[first])
  spec second_gap = Int(a[second]) - Int(b[second])

  require first_gap.abs() == d_to_o or second_gap.abs() == d_to_o

  claim (base_26(a) - base_26(b)) % check_prime != 0

  gap_is_carried(a, b, first, second - first - 1)
  slip_is_never_canceled()
  prove not cancels(first_gap, second_gap, second - first)

  // Up to the second wrong letter, the numbers are apart by just the sum that `cancels` tests.
  prove base_26(a[..second + 1]) - base_26(b[..second + 1])
    == first_gap * 26.power(second - first) + second_gap

  // The letters after the second wrong one can't close the gap.
  letters.stay_apart(a, b, second + 1)
}

// Each equal letter that follows a wrong one multiplies the gap between the numbers by 26.
proof fn gap_is_carried(a: [u8], b: [u8], first: Int, count: Int) {
  spec end = first + count + 1

  require 0 <= first < end <= a.size, a.size == b.size
  require every at in 0..end { at == first or a[at] == b[at] }

  claim base_26(a[..end]) - base_26(b[..end]) == (Int(a[first]) - Int(b[first])) * 26.power(count)

  if count > 0 { gap_is_carried(a, b, first, count - 1) }
}

// True if the check misses two wrong letters that are this far apart, and wrong by these amounts.
spec fn cancels(first_gap: Int, second_gap: Int, distance: Size) -> Bool {
  (first_gap * 26.power(distance) + second_gap) % check_prime == 0
}

// This happens to hold for the prime, and is shown by trying every case. The like doesn't hold for
// a swap, which is why decoding has to look for one.
proof fn slip_is_never_canceled() {
  claim every gap in -25..26 {
    every distance in 1..max_letters {
      not cancels(gap, d_to_o, distance)
        and not cancels(gap, -d_to_o, distance)
        and not cancels(d_to_o, gap, distance)
        and not cancels(-d_to_o, gap, distance)
    }
  }
}
