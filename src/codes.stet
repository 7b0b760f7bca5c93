// Finds the deal that a code stands for, taking its letters just as they're given. letters.stet
// reads them as a number, and codec.stet takes the deal from that number.

import ./codec
import ./deals { Deal }
import ./letters { BadCode }
import ./play { Table }

pub fn deal_of(code: [u8]) -> Deal fails BadCode {
  claim every original: Deal {
    if is_code_of(code, original) { succeeds and result == original }
  }

  claim if succeeds { letters.passes_the_check(code) and is_code_of(code, result) }
  claim if succeeds { is_legal(result) }
  claim (fails :mistyped) == (letters.is_readable(code) and not letters.passes_the_check(code))
  claim if fails :not_a_letter(position) { letters.is_first_stray(code, position) }

  var rest = letters.read(code)
  spec whole = rest.value()
  deal = codec.take_deal(edit rest)
  prove every original: Deal {
    if codec.spells(whole, original, 0) { original == deal and rest.is_zero() }
  } by {
    codec.spells_one_deal(whole, original, 0, deal, rest.value())
  }

  if not rest.is_zero() { fail :too_long }
  deal
}

// True if `deal_of` accepts the code.
pub fn can_decode(code: [u8]) -> Bool {
  claim result == is_code_of_any_deal(code)

  _ = deal_of(code) catch _ { return false }
  true
}

// True if the setup keeps to the rules, no card breaks a duty, and the hands are played out.
pub spec fn is_legal(deal: Deal) -> Bool {
  deals.has_legal_setup(deal)
    and play.are_legal(Table(deal), deal.plays)
    and deal.plays.size + deal.dog.size == 78
}

// True if the code stands for this deal, and for nothing more.
pub spec fn is_code_of(code: [u8], deal: Deal) -> Bool {
  value = number_in(code)
  letters.writes_number(code, value) and codec.spells(value, deal, 0)
}

pub spec fn is_code_of_any_deal(code: [u8]) -> Bool {
  any deal: Deal { is_code_of(code, deal) }
}

spec fn number_in(code: [u8]) -> Int { letters.base_26(letters.bare(code)) / letters.check_prime }

// The same letters are never the code of two deals.
pub proof fn code_has_one_deal(code: [u8], deal: Deal, other: Deal) {
  claim if is_code_of(code, deal) and is_code_of(code, other) { deal == other }

  codec.spells_one_deal(number_in(code), deal, 0, other, 0)
}

// A deal's code is still its code in capitals, with nothing between its letters.
pub proof fn capitals_are_the_code(code: [u8], deal: Deal) {
  require is_code_of(code, deal)
  claim is_code_of(letters.bare(code), deal)

  letters.capitals_are_bare(letters.bare(code))
  letters.capitals_are_readable(letters.bare(code))
}
