// The promises in README.md that take more than one call to state. Those about a single call are
// the claims on that call, in tarot.stet. Nothing here is built.

part of tarot

// Decoding restores every hand, the dog, the discard, every handful and every played card.
pub proof fn decoding_restores_the_deal(deal: Deal) {
  claim if encode_deal(deal) returns code {
    decode(code).deal == deal.tidied() and deals.is_same_deal(decode(code).deal, deal)
  }
}

// Decoding restores all that a typed deal says.
pub proof fn decoding_restores_what_was_typed(text: [u8]) {
  claim if encode(text) returns code {
    typed.says(text, typed.read(text)) and deals.is_same_deal(decode(code).deal, typed.read(text))
  }
}

// If a letter was changed, the text begins by naming it. All the rest is the right code's replay.
pub proof fn a_change_is_reported(code: [u8], right: [u8], at: Size) {
  require slips.has_d_or_o(letters.bare(code), at), right == slips.slipped(letters.bare(code), at)
  claim if decode(code) returns shown and shown.changed_letter == at + 1 {
    plain = decode(right)
    shown.text == "Letter {at + 1} of the code was read as {Char(right[at])}.\n{plain.text}"
      and shown == Replay { ..plain, text: shown.text, changed_letter: at + 1 }
  }
}

// The code may be copied out in any case, and with any white space and hyphens.
pub proof fn a_copy_shows_the_same_deal(code: [u8], copied: [u8]) {
  require letters.is_copy_of(copied, code)
  claim if decode(code) returns shown {
    decode(copied).deal == shown.deal and decode(copied).changed_letter == shown.changed_letter
  }

  // The copy is the same deal's code, or has the same slip.
  prove every deal: Deal {
    if is_code_of(code, deal) { is_code_of(copied, deal) }
  }

  prove every deal: Deal, at: Size {
    if is_slip_for(code, at, deal) { is_slip_for(copied, at, deal) }
  }
}

// A word processor's space may stand for a plain one anywhere in a text that's within the limit.
pub proof fn spaces_do_not_change_a_deal(text: [u8], pasted: [u8], at: Size, space: [u8]) {
  require at < text.size, text[at] == ' ', spacing.is_space(space)
  require pasted == text[..at] + space + text[at + 1..], typed.fits(pasted)
  claim (encode(pasted) succeeds) == (encode(text) succeeds)
  claim if encode(text) returns code { encode(pasted) == code }

  prove text == text[..at] + [' '] + text[at + 1..]

  spacing.counts_anywhere(text[..at], space, ' ', text[at + 1..], is_code: false)
}

// A word processor's space or dash may stand for a plain one anywhere in a code of any length.
pub proof fn spaces_do_not_change_a_code(code: [u8], pasted: [u8], at: Size, fancy: [u8]) {
  require at < code.size, spacing.counts_as(fancy, code[at], is_code: true)
  require pasted == code[..at] + fancy + code[at + 1..]
  claim (decode(pasted) succeeds) == (decode(code) succeeds)
  claim if decode(code) returns shown {
    decode(pasted).deal == shown.deal and decode(pasted).changed_letter == shown.changed_letter
  }

  prove code == code[..at] + [code[at]] + code[at + 1..]

  spacing.counts_anywhere(code[..at], fancy, code[at], code[at + 1..], is_code: true)
  letters.bare_joins(code[..at], fancy)
  letters.bare_joins(code[..at] + fancy, code[at + 1..])
  letters.bare_joins(code[..at], [code[at]])
  letters.bare_joins(code[..at] + [code[at]], code[at + 1..])
  prove letters.bare(fancy) == [] by { unfold letters.bare(fancy) 4 }
  prove letters.bare(pasted) == letters.bare(code)
}

// If one letter of a deal's code is replaced by another, it's refused or that letter is put right,
// however either of them is spaced and whatever its case.
pub proof fn wrong_letter_is_noticed(code: [u8], deal: Deal, mistyped: [u8], at: Size) {
  require is_code_of(code, deal)
  require letters.differ_in_one(letters.bare(code), letters.bare(mistyped), at)
  claim if decode(mistyped) returns shown {
    shown.deal == deal
      and shown.changed_letter == at + 1
      and (letters.bare(code)[at], letters.bare(mistyped)[at]) is ('D', 'O') | ('O', 'D')
  }

  letters.typo_fails_the_check(code, mistyped, at)
  slips.wrong_letter_gives_no_other_deal(code, deal, mistyped, at)
}

// If two different neighbors are swapped, even across a space or a hyphen, it's always refused.
pub proof fn swap_is_noticed(code: [u8], deal: Deal, mistyped: [u8], at: Size) {
  require is_code_of(code, deal)
  require letters.differ_by_a_swap(letters.bare(code), letters.bare(mistyped), at)
  claim decode(mistyped) fails

  letters.typo_fails_the_check(code, mistyped, at)
  slips.swap_is_in_doubt(code, deal, letters.bare(mistyped), at)
}

// If two of its letters slip between D and O, a deal's code is always refused.
pub proof fn two_slips_are_noticed(
  code: [u8],
  deal: Deal,
  mistyped: [u8],
  first: Size,
  second: Size,
) {
  require is_code_of(code, deal)
  require slips.differ_by_two_slips(letters.bare(code), letters.bare(mistyped), first, second)
  claim decode(mistyped) fails
  claim if letters.is_readable(mistyped) { decode(mistyped) fails :mistyped }

  given = letters.bare(mistyped)
  slips.two_slips_fail_the_check(letters.bare(code), given, first, second)
  slips.two_slips_are_in_doubt(code, deal, given, first, second)
}
