// Packs a complete French tarot deal and its play into a short code of letters.
//
// This file has all that C can call, and what's proved of each call. promises.stet has what's
// proved of several calls together.

// A panic would end the club's scoring program. These two lines cover all that the library calls.
must not panic
must terminate

part promises

import ./src/cards { Card }
import ./src/codec
import ./src/codes { is_code_of, is_legal }
import ./src/deals { Deal, Fault }
import ./src/letters { BadCode }
import ./src/number
import ./src/play { IllegalPlay, Table }
import ./src/replay { Replay }
import ./src/scoring
import ./src/sides
import ./src/slips { is_in_doubt, is_slip_for }
import ./src/spacing
import ./src/tricks
import ./src/typed { Typo }

// Why a deal was given no code.
pub type Refusal = unreadable(Typo) | bad_deal(Fault) | illegal_play(IllegalPlay)

pub Refusal is Shown {
  fn text(self) -> Text {
    match self {
      :unreadable(typo) => "{typo}"
      :bad_deal(fault) => "{fault}"
      :illegal_play(offense) => "{offense}"
    }
  }
}

// The most bytes that a typed deal may have. A longer text is refused whatever it holds, so a
// caller needs to read only one byte more than this.
export const max_typed_size = typed.max_size

// The most letters that a code may have, counting any A in front, but not spaces and dashes. Keep
// room for them all, since a code that's cut short can show another deal.
export const max_code_letters = letters.max_letters

// Reads a typed deal and its tricks, checks them, and returns their code.
export fn encode(text: [u8]) -> Text fails Refusal {
  claim (fails :unreadable(_)) == not typed.is_well_formed(text)
  claim if succeeds { result.size <= max_code_letters }

  // A text in the typed form gets the code or the refusal of the deal that it says.
  claim if typed.is_well_formed(text) {
    deal = typed.read(text)
    typed.says(text, deal)
      and (if encode_deal(deal) returns code { succeeds and result == code })
      and (if encode_deal(deal) fails refusal { fails refusal })
  }

  encode_deal(typed.read(text) catch typo { fail :unreadable(typo) })
}

// Returns the hands and the play that a code stands for, and their score. Case, ASCII white space
// and hyphens don't matter, and nor do the spaces and dashes that README.md lists. One D for an O,
// or O for a D, is put right unless the code could be another deal's, and the replay says so.
export fn decode(code: [u8]) -> Replay fails BadCode {
  claim every original: Deal {
    if is_code_of(code, original) {
      succeeds and result.deal == original and result.changed_letter is none
    }
  }

  claim every original: Deal, at: Size {
    if is_slip_for(code, at, original) and not is_in_doubt(letters.bare(code)) {
      succeeds and result.deal == original and result.changed_letter == at + 1
    }
  }

  // No letter is changed but the one that the replay names.
  claim if succeeds {
    if result.changed_letter is some(number) {
      is_slip_for(code, number - 1, result.deal) and not is_in_doubt(letters.bare(code))
    } else {
      letters.passes_the_check(code) and is_code_of(code, result.deal)
    }
  }

  // Nothing is added to the replay of a right code.
  claim if succeeds and result.changed_letter is none { result == replay_of(code) }

  // A change that gives no deal leaves the refusal as it was.
  claim if letters.is_readable(code) and not letters.passes_the_check(code) {
    succeeds or fails :mistyped
  }

  claim if fails :not_a_letter(position) { letters.is_first_stray(code, position) }

  // Not even a made-up code shows an illegal deal, or a handful that couldn't be held.
  claim if succeeds { is_legal(result.deal) }
  claim if succeeds { tricks.retells(result.tricks, result.deal) }

  // The score rests on the partner and the winners.
  claim if succeeds { sides.names_the_partner(result.partner, result.deal) }
  claim if succeeds { tricks.names_the_winners(result.tricks, result.deal) }
  claim if succeeds {
    scoring.is_score_of(result.score, result.tricks, result.deal)
  }

  // No card point is lost or made up, neither side owes any, and the club's results stay balanced.
  claim if succeeds {
    result.score.taker_half_points + result.score.defense_half_points == 2 * 91
      and 0 <= result.score.taker_half_points <= 2 * 91
      and result.score.players.sum() == 0
  }

  proof slips.slip_fails_the_check(code)
  replay_of(code) catch :mistyped {
    mended = slips.mend(letters.only_letters(code)) else fail :mistyped
    var shown = replay_of(mended.code)
    proof slips.only_one_slip(code, mended.at, shown.deal)
    shown.report_change(mended.at + 1, mended.code[mended.at])
    shown
  }
}

// Checks a deal and returns its code, in capitals. The order of the cards in a hand, the dog or the
// discard doesn't matter, and nor does that of the handfuls.
export fn encode_deal(deal: Deal) -> Text fails Refusal {
  claim succeeds == is_legal(deal)
  claim if succeeds { is_code_of(result, deal.tidied()) }
  claim if succeeds { letters.is_shortest(result) }
  claim if succeeds { result.size <= max_code_letters }

  // A fault in the setup comes first, then an illegal card, and then a play that stops early.
  claim if not deals.has_legal_setup(deal) {
    fails :bad_deal(_)
  } else if not play.are_legal(Table(deal), deal.plays) {
    fails :illegal_play(_)
  } else {
    succeeds or fails :bad_deal(:unfinished(_))
  }

  claim if fails :illegal_play(offense) {
    any at in 0..deal.plays.size { play.is_first_offense(Table(deal), deal.plays, at, offense) }
  }

  tidy = deal.tidied()
  tidy.check_setup() catch fault { fail :bad_deal(fault) }
  proof play.order_is_ignored(Table(tidy), tidy, Table(deal), deal, deal.plays)
  play.check(Table(tidy), tidy.plays) catch offense { fail :illegal_play(offense) }

  // There can't be too many plays, since one from an empty hand is illegal.
  proof play.legal_play_stays_even(Table(tidy), 78 - tidy.dog.size, tidy.plays)
  players = tidy.hands.size
  if tidy.plays.size < deals.play_count(players) {
    fail :bad_deal(:unfinished(tidy.plays.size / players + 1))
  }

  letters.write(number.pack(codec.choices_of(tidy)))
}

// Returns the reason in words, such as "trick 3: player 2 played 9D, but had to follow suit".
export fn refusal_message(refusal: Refusal) -> Text { "{refusal}" }

// Returns the reason in words, such as "the code has a wrong, missing or extra letter".
export fn bad_code_message(problem: BadCode) -> Text { "{problem}" }

// Returns a card's name as it is typed, such as "10H", "KS", "T21" or "EX".
export fn card_name(card: Card) -> Text { "{card}" }

// Returns the replay of a code just as it's given, with no letter put right.
fn replay_of(code: [u8]) -> Replay fails BadCode {
  shown = replay.of(codes.deal_of(code))
  proof scoring.points_total_91(shown.score, shown.tricks, shown.deal)
  shown
}
