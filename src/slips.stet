// Puts right a slip, which is a D that was copied as an O, or an O as a D. Changing that letter
// back is the same as making the slip again, so both go by that one name.

part slips_proof

import ./codes { is_code_of, is_code_of_any_deal }
import ./deals { Deal }
import ./letters { base_26, check_prime, max_letters }

// A deal's code, and the position of the letter that was changed to get it.
pub data Mended { code: List<u8>, at: Size }

// Returns the deal's code that these capitals are, but for one D copied as an O or the reverse.
pub fn mend(given: [u8]) -> Mended? {
  claim (result is not none)
    == (not is_in_doubt(given) and any at in 0..given.size {
      has_d_or_o(given, at) and is_code_of_any_deal(slipped(given, at))
    })

  claim if result is some(mended) {
    has_d_or_o(given, mended.at)
      and mended.code == slipped(given, mended.at)
      and is_code_of_any_deal(mended.code)
  }

  for at in 0..given.size {
    code = with_slip(given, at) else continue
    if not codes.can_decode(code) { continue }

    // The check can't always tell this slip from a swap or two slips in another deal's code, and
    // those must never show the wrong deal.
    if could_be_swapped(given) or could_have_two_slips(given) { return none }
    return Mended { code, at }
  }

  none
}

// True if swapping two neighbors makes these capitals a deal's code.
fn could_be_swapped(given: [u8]) -> Bool {
  claim result == is_a_swapped_code(given)

  for at in 0..given.size - 1 {
    if codes.can_decode(with_swap(given, at)) { return true }
  }

  false
}

// True if changing two of these capitals between D and O makes them a deal's code.
fn could_have_two_slips(given: [u8]) -> Bool {
  claim result == is_a_code_with_two_slips(given)

  for first in 0..given.size {
    once = with_slip(given, first) else continue
    for second in first + 1..given.size {
      twice = with_slip(once, second) else continue
      if codes.can_decode(twice) { return true }
    }
  }

  false
}

// Returns the code with a slip made, or undone, at `at`. It's none unless that's a D or an O.
fn with_slip(code: [u8], at: Size) -> List<u8>? {
  require at < code.size
  claim (result is not none) == has_d_or_o(code, at)
  claim if result is some(changed) { changed == slipped(code, at) }

  if code[at] is not 'D' | 'O' { return none }
  var changed = copy code
  changed[at] = if code[at] == 'D' { 'O' } else { 'D' }
  changed
}

// Returns the code with the letter at `at` and the next one in each other's places.
fn with_swap(code: [u8], at: Size) -> List<u8> {
  require at < code.size - 1
  claim result == swapped(code, at)

  var changed = copy code
  changed.swap(at, at + 1)
  changed
}

// The rest of this file restates slips and swaps for the claims, and shares no code with the
// functions above.

pub spec fn has_d_or_o(code: [u8], at: Int) -> Bool { code.get(at) is some('D' | 'O') }

// The code with the letter at `at` changed from D to O, or from O to D.
pub spec fn slipped(code: [u8], at: Int) -> [u8] {
  match code.get(at) {
    some('D') => code.with_item_at(at, 'O')
    some('O') => code.with_item_at(at, 'D')
    else => code
  }
}

pub spec fn swapped(code: [u8], at: Int) -> [u8] {
  if not 0 <= at < code.size - 1 { return code }
  code.with_item_at(at, code[at + 1]).with_item_at(at + 1, code[at])
}

// True if one has a D where the other has an O in just these two places, and they're otherwise
// equal.
pub spec fn differ_by_two_slips(a: [u8], b: [u8], first: Int, second: Int) -> Bool {
  0 <= first < second < a.size and a.size == b.size and every at in 0..a.size {
    if at == first or at == second {
      (a[at], b[at]) is ('D', 'O') | ('O', 'D')
    } else {
      a[at] == b[at]
    }
  }
}

// True if this would be the deal's code, but for a D for an O or the reverse. `at` counts only
// letters, from 0.
pub spec fn is_slip_for(code: [u8], at: Int, deal: Deal) -> Bool {
  letters.is_readable(code)
    and has_d_or_o(letters.bare(code), at)
    and is_code_of(slipped(letters.bare(code), at), deal)
}

// True if a swap or two slips could have made these capitals, so that no letter may be put right.
pub spec fn is_in_doubt(given: [u8]) -> Bool {
  is_a_swapped_code(given) or is_a_code_with_two_slips(given)
}

// True if these capitals are some deal's code with two neighbors swapped.
spec fn is_a_swapped_code(given: [u8]) -> Bool {
  any at in 0..given.size - 1 { is_code_of_any_deal(swapped(given, at)) }
}

// True if these capitals are some deal's code with two slips between D and O.
spec fn is_a_code_with_two_slips(given: [u8]) -> Bool {
  any first in 0..given.size {
    any second in first + 1..given.size {
      has_d_or_o(given, first)
        and has_d_or_o(given, second)
        and is_code_of_any_deal(slipped(slipped(given, first), second))
    }
  }
}
