// Packs a complete French tarot deal and its play into a short code of letters.

// A panic would end the club's scoring program. These two lines cover all that the library calls.
must not panic
must terminate

import ./src/cards { Card }
import ./src/codec
import ./src/deals { Deal, Fault }
import ./src/letters { BadCode }
import ./src/number
import ./src/play { IllegalPlay, Table }
import ./src/replay { Replay }
import ./src/scoring
import ./src/slips
import ./src/spacing
import ./src/typed { Typo }

// Why a deal was given no code.
pub type Refusal = unreadable(Typo) | bad_deal(Fault) | illegal_play(IllegalPlay)

pub Refusal is Shown {
  fn text(self) -> Text {
    match self {
      :unreadable(typo) => "{typo}"
      :bad_deal(fault) => "{fault}"
      :illegal_play(offense) => "{offense}"
    }
  }
}

// The most bytes that a typed deal may have. A longer text is refused whatever it holds, so a
// caller needs to read only one byte more than this.
export const max_typed_size = typed.max_size

// The most letters that a code may have, counting any A in front, but not spaces and dashes. Keep
// room for them all, since a code that's cut short can show another deal.
export const max_code_letters = letters.max_letters

// Reads a typed deal and its tricks, checks them, and returns their code.
export fn encode(text: [u8]) -> Text fails Refusal {
  claim (fails :unreadable(_)) == not typed.is_well_formed(text)
  claim if succeeds { result.size <= max_code_letters }

  // A text in the typed form gets the code or the refusal of the deal that it says.
  claim if typed.is_well_formed(text) {
    deal = typed.read(text)
    typed.says(text, deal)
      and (if encode_deal(deal) returns code { succeeds and result == code })
      and (if encode_deal(deal) fails refusal { fails refusal })
  }

  encode_deal(typed.read(text) catch typo { fail :unreadable(typo) })
}

// Returns the hands and the play that a code stands for, and their score. Case, ASCII white space
// and hyphens don't matter, and nor do the spaces and dashes that README.md lists. One D for an O,
// or O for a D, is put right unless the code could be another deal's, and the replay says so.
export fn decode(code: [u8]) -> Replay fails BadCode {
  claim every original: Deal {
    if is_code_of(code, original) {
      succeeds and result.deal == original and result.changed_letter is none
    }
  }

  claim every original: Deal, at: Size {
    if is_slip_for(code, at, original) and not is_in_doubt(letters.bare(code)) {
      succeeds and result.deal == original and result.changed_letter == at + 1
    }
  }

  // No letter is changed but the one that the replay names.
  claim if succeeds {
    if result.changed_letter is some(number) {
      is_slip_for(code, number - 1, result.deal) and not is_in_doubt(letters.bare(code))
    } else {
      letters.passes_the_check(code) and is_code_of(code, result.deal)
    }
  }

  // Nothing is added to the replay of a right code.
  claim if succeeds and result.changed_letter is none { result == replay_of(code) }

  // A change that gives no deal leaves the refusal as it was.
  claim if letters.is_readable(code) and not letters.passes_the_check(code) {
    succeeds or fails :mistyped
  }

  claim if fails :not_a_letter(position) { letters.is_first_stray(code, position) }

  // Not even a made-up code shows an illegal deal, or a handful that couldn't be held.
  claim if succeeds { is_legal(result.deal) }
  claim if succeeds { replay.retells(result.tricks, result.deal) }

  // The score rests on the partner and the winners.
  claim if succeeds { replay.names_the_partner(result.partner, result.deal) }
  claim if succeeds { replay.names_the_winners(result.tricks, result.deal) }
  claim if succeeds {
    scoring.is_score_of(result.score, result.tricks, result.deal)
  }

  // No card point is lost or made up, neither side owes any, and the club's results stay balanced.
  claim if succeeds {
    result.score.taker_half_points + result.score.defense_half_points == 2 * 91
      and 0 <= result.score.taker_half_points <= 2 * 91
      and result.score.players.sum() == 0
  }

  prove every original: Deal, at: Size {
    if is_slip_for(code, at, original) { not letters.passes_the_check(code) }
  } by {
    letters.capitals_are_bare(slips.reread(letters.bare(code), at))
    letters.typo_fails_the_check(code, slips.reread(letters.bare(code), at), at)
  }

  replay_of(code) catch :mistyped {
    mended = mend(letters.only_letters(code)) else fail :mistyped
    var shown = replay_of(mended.code)
    prove every original: Deal, at: Size {
      if is_slip_for(code, at, original) { at == mended.at and original == shown.deal }
    } by {
      only_one_slip(code, at, original, mended.at, shown.deal)
    }

    shown.report_change(mended.at + 1, mended.code[mended.at])
    shown
  }
}

fn replay_of(code: [u8]) -> Replay fails BadCode {
  shown = replay.of(decode_deal(code))
  proof scoring.points_total_91(shown.score, shown.tricks, shown.deal)
  shown
}

// A deal's code, and the position of the letter that was changed to get it.
data Mended { code: List<u8>, at: Size }

// Returns the deal's code that these capitals are, but for one D copied as an O or the reverse.
fn mend(given: [u8]) -> Mended? {
  claim (result is not none)
    == (not is_in_doubt(given) and any at in 0..given.size {
      slips.has_d_or_o(given, at) and has_a_deal(slips.reread(given, at))
    })

  claim if result is some(mended) {
    slips.has_d_or_o(given, mended.at)
      and mended.code == slips.reread(given, mended.at)
      and has_a_deal(mended.code)
  }

  for at in 0..given.size {
    code = slips.with_look_alike(given, at) else continue
    if not is_a_code(code) { continue }

    // The check can't always tell this slip from a swap or two slips in another deal's code, and
    // those must never show the wrong deal.
    if could_be_swapped(given) or could_have_two_slips(given) { return none }
    return Mended { code, at }
  }

  none
}

// True if swapping two neighbors makes these capitals a deal's code.
fn could_be_swapped(given: [u8]) -> Bool {
  claim result == is_a_swapped_code(given)

  for at in 0..given.size - 1 {
    if is_a_code(slips.with_swap(given, at)) { return true }
  }

  false
}

// True if changing two of these capitals between D and O makes them a deal's code.
fn could_have_two_slips(given: [u8]) -> Bool {
  claim result == is_a_code_with_two_slips(given)

  for first in 0..given.size {
    once = slips.with_look_alike(given, first) else continue
    for second in first + 1..given.size {
      twice = slips.with_look_alike(once, second) else continue
      if is_a_code(twice) { return true }
    }
  }

  false
}

fn is_a_code(code: [u8]) -> Bool {
  claim result == has_a_deal(code)

  _ = decode_deal(code) catch _ { return false }
  true
}

// Checks a deal and returns its code, in capitals. The order of the cards in a hand, the dog or the
// discard doesn't matter, and nor does that of the handfuls.
export fn encode_deal(deal: Deal) -> Text fails Refusal {
  claim succeeds == is_legal(deal)
  claim if succeeds { is_code_of(result, deal.tidied()) }
  claim if succeeds { letters.is_shortest(result) }
  claim if succeeds { result.size <= max_code_letters }

  // A fault in the setup comes first, then an illegal card, and then a play that stops early.
  claim if not deals.has_legal_setup(deal) {
    fails :bad_deal(_)
  } else if not play.are_legal(Table(deal), deal.plays) {
    fails :illegal_play(_)
  } else {
    succeeds or fails :bad_deal(:unfinished(_))
  }

  claim if fails :illegal_play(offense) {
    any at in 0..deal.plays.size { play.is_first_offense(Table(deal), deal.plays, at, offense) }
  }

  tidy = deal.tidied()
  tidy.check_setup() catch fault { fail :bad_deal(fault) }
  proof play.order_is_ignored(Table(tidy), tidy, Table(deal), deal, deal.plays)
  play.check(Table(tidy), tidy.plays) catch offense { fail :illegal_play(offense) }

  // There can't be too many plays, since one from an empty hand is illegal.
  proof play.legal_play_stays_even(Table(tidy), 78 - tidy.dog.size, tidy.plays)
  players = tidy.hands.size
  if tidy.plays.size < deals.play_count(players) {
    fail :bad_deal(:unfinished(tidy.plays.size / players + 1))
  }

  letters.write(number.pack(codec.choices_of(tidy)))
}

fn decode_deal(code: [u8]) -> Deal fails BadCode {
  claim every original: Deal {
    if is_code_of(code, original) { succeeds and result == original }
  }

  claim if succeeds { letters.passes_the_check(code) and is_code_of(code, result) }
  claim if succeeds { is_legal(result) }
  claim (fails :mistyped) == (letters.is_readable(code) and not letters.passes_the_check(code))
  claim if fails :not_a_letter(position) { letters.is_first_stray(code, position) }

  var rest = letters.read(code)
  spec whole = rest.value()
  deal = codec.take_deal(edit rest)
  prove every original: Deal {
    if codec.spells(whole, original, 0) { original == deal and rest.is_zero() }
  } by {
    codec.spells_one_deal(whole, original, 0, deal, rest.value())
  }

  if not rest.is_zero() { fail :too_long }
  deal
}

// Returns the reason in words, such as "trick 3: player 2 played 9D, but had to follow suit".
export fn refusal_message(refusal: Refusal) -> Text { "{refusal}" }

// Returns the reason in words, such as "the code has a wrong, missing or extra letter".
export fn bad_code_message(problem: BadCode) -> Text { "{problem}" }

// Returns a card's name as it is typed, such as "10H", "KS", "T21" or "EX".
export fn card_name(card: Card) -> Text { "{card}" }

// True if the setup keeps to the rules, no card breaks a duty, and the hands are played out.
spec fn is_legal(deal: Deal) -> Bool {
  deals.has_legal_setup(deal)
    and play.are_legal(Table(deal), deal.plays)
    and deal.plays.size + deal.dog.size == 78
}

spec fn is_code_of(code: [u8], deal: Deal) -> Bool {
  value = letters.base_26(letters.bare(code)) / letters.check_prime
  letters.is_code_for(code, value) and codec.spells(value, deal, 0)
}

spec fn has_a_deal(code: [u8]) -> Bool {
  any deal: Deal { is_code_of(code, deal) }
}

// True if this would be the deal's code, but for a D for an O or the reverse. `at` counts only
// letters, from 0.
spec fn is_slip_for(code: [u8], at: Int, deal: Deal) -> Bool {
  letters.is_readable(code)
    and slips.has_d_or_o(letters.bare(code), at)
    and is_code_of(slips.reread(letters.bare(code), at), deal)
}

// True if a swap or two slips could have made these capitals, so that no letter may be put right.
spec fn is_in_doubt(given: [u8]) -> Bool {
  is_a_swapped_code(given) or is_a_code_with_two_slips(given)
}

// True if these capitals are some deal's code with two neighbors swapped.
spec fn is_a_swapped_code(given: [u8]) -> Bool {
  any at in 0..given.size - 1 { has_a_deal(slips.swapped(given, at)) }
}

// True if these capitals are some deal's code with two slips between D and O.
spec fn is_a_code_with_two_slips(given: [u8]) -> Bool {
  any first in 0..given.size {
    any second in first + 1..given.size {
      slips.has_d_or_o(given, first)
        and slips.has_d_or_o(given, second)
        and has_a_deal(slips.reread(slips.reread(given, first), second))
    }
  }
}

proof fn only_one_slip(code: [u8], at: Int, deal: Deal, other_at: Int, other: Deal) {
  require is_slip_for(code, at, deal), is_slip_for(code, other_at, other)
  claim at == other_at and deal == other

  given = letters.bare(code)
  letters.capitals_are_bare(slips.reread(given, at))
  letters.capitals_are_bare(slips.reread(given, other_at))
  slips.wrong_letter_is_no_slip(given, at, slips.reread(given, other_at), other_at)
  codec.spells_one_deal(
    letters.base_26(slips.reread(given, at)) / letters.check_prime,
    deal,
    0,
    other,
    0,
  )
}

// Decoding restores every hand, the dog, the discard, every handful and every played card.
pub proof fn decoding_restores_the_deal(deal: Deal) {
  claim if encode_deal(deal) returns code {
    decode(code).deal == deal.tidied() and deals.is_same_deal(decode(code).deal, deal)
  }
}

// The same goes for a deal that was typed.
pub proof fn decoding_restores_what_was_typed(text: [u8]) {
  claim if encode(text) returns code {
    typed.says(text, typed.read(text)) and deals.is_same_deal(decode(code).deal, typed.read(text))
  }
}

// If a letter was changed, the text begins by naming it. All the rest is the right code's replay.
pub proof fn a_change_is_reported(code: [u8], right: [u8], at: Size) {
  require slips.has_d_or_o(letters.bare(code), at), right == slips.reread(letters.bare(code), at)
  claim if decode(code) returns shown and shown.changed_letter == at + 1 {
    plain = decode(right)
    shown.text == "Letter {at + 1} of the code was read as {Char(right[at])}.\n{plain.text}"
      and shown == Replay { ..plain, text: shown.text, changed_letter: at + 1 }
  }
}

// The code may be copied out in any case, and with any white space and hyphens.
pub proof fn a_copy_shows_the_same_deal(code: [u8], copied: [u8]) {
  require letters.is_copy_of(copied, code)
  claim if decode(code) returns shown {
    decode(copied).deal == shown.deal and decode(copied).changed_letter == shown.changed_letter
  }
}

// A word processor's space may stand for a plain one anywhere in a text that's within the limit.
pub proof fn spaces_do_not_change_a_deal(text: [u8], pasted: [u8], at: Size, space: [u8]) {
  require at < text.size, text[at] == ' ', spacing.is_space(space)
  require pasted == text[..at] + space + text[at + 1..], typed.fits(pasted)
  claim (encode(pasted) succeeds) == (encode(text) succeeds)
  claim if encode(text) returns code { encode(pasted) == code }

  prove text == text[..at] + [' '] + text[at + 1..]

  spacing.counts_anywhere(text[..at], space, ' ', text[at + 1..], is_code: false)
}

// The same goes for its spaces and dashes in a code of any length.
pub proof fn spaces_do_not_change_a_code(code: [u8], pasted: [u8], at: Size, fancy: [u8]) {
  require at < code.size, spacing.counts_as(fancy, code[at], is_code: true)
  require pasted == code[..at] + fancy + code[at + 1..]
  claim (decode(pasted) succeeds) == (decode(code) succeeds)
  claim if decode(code) returns shown {
    decode(pasted).deal == shown.deal and decode(pasted).changed_letter == shown.changed_letter
  }

  prove code == code[..at] + [code[at]] + code[at + 1..]

  spacing.counts_anywhere(code[..at], fancy, code[at], code[at + 1..], is_code: true)
  letters.bare_joins(code[..at], fancy)
  letters.bare_joins(code[..at] + fancy, code[at + 1..])
  letters.bare_joins(code[..at], [code[at]])
  letters.bare_joins(code[..at] + [code[at]], code[at + 1..])
  prove letters.bare(fancy) == [] by { unfold letters.bare(fancy) 4 }
  prove letters.bare(pasted) == letters.bare(code)
}

// If one letter of a deal's code is replaced by another, it's refused or that letter is put right,
// however either of them is spaced and whatever its case.
pub proof fn wrong_letter_is_noticed(code: [u8], deal: Deal, mistyped: [u8], at: Size) {
  require is_code_of(code, deal)
  require letters.differ_in_one(letters.bare(code), letters.bare(mistyped), at)
  claim if decode(mistyped) returns shown {
    shown.deal == deal
      and shown.changed_letter == at + 1
      and (letters.bare(code)[at], letters.bare(mistyped)[at]) is ('D', 'O') | ('O', 'D')
  }

  letters.typo_fails_the_check(code, mistyped, at)
  prove every slip_at: Size, other: Deal {
    if is_slip_for(mistyped, slip_at, other) {
      slip_at == at
        and other == deal
        and letters.bare(code) == slips.reread(letters.bare(mistyped), at)
    }
  } by {
    letters.capitals_are_bare(slips.reread(letters.bare(mistyped), slip_at))
    slips.wrong_letter_is_no_slip(letters.bare(mistyped), slip_at, letters.bare(code), at)
    codec.spells_one_deal(
      letters.base_26(letters.bare(code)) / letters.check_prime,
      deal,
      0,
      other,
      0,
    )
  }
}

// If two different neighbors are swapped, even across a space or a hyphen, it's always refused.
pub proof fn swap_is_noticed(code: [u8], deal: Deal, mistyped: [u8], at: Size) {
  require is_code_of(code, deal)
  require letters.differ_by_a_swap(letters.bare(code), letters.bare(mistyped), at)
  claim decode(mistyped) fails

  letters.typo_fails_the_check(code, mistyped, at)
  letters.capitals_are_bare(letters.bare(code))
  letters.capitals_are_readable(letters.bare(code))
  prove slips.swapped(letters.bare(mistyped), at) == letters.bare(code)
  prove is_code_of(letters.bare(code), deal)
  prove is_a_swapped_code(letters.bare(mistyped))
}

// If two of its letters slip between D and O, a deal's code is always refused.
pub proof fn two_slips_are_noticed(
  code: [u8],
  deal: Deal,
  mistyped: [u8],
  first: Size,
  second: Size,
) {
  require is_code_of(code, deal)
  require slips.differ_by_two_slips(letters.bare(code), letters.bare(mistyped), first, second)
  claim decode(mistyped) fails
  claim if letters.is_readable(mistyped) { decode(mistyped) fails :mistyped }

  given = letters.bare(mistyped)
  slips.two_slips_fail_the_check(letters.bare(code), given, first, second)
  letters.capitals_are_bare(letters.bare(code))
  letters.capitals_are_readable(letters.bare(code))
  prove slips.reread(slips.reread(given, first), second) == letters.bare(code)
  prove is_code_of(letters.bare(code), deal)
  prove is_a_code_with_two_slips(given)
}
