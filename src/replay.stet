// Puts together all that decoding returns for a legal deal.

import ./deals { Deal }
import ./layout
import ./scoring { Score }
import ./sides { Sides, names_the_partner }
import ./tricks { Trick, names_the_winners, retells, tricks_of }
import ./typed

pub data Replay {
  // The hands, the dog and the discard are in the deck's order, and the handfuls in the players'.
  deal: Deal,
  // The player who held the called card, or none if the taker played alone.
  partner: Int?,
  tricks: List<Trick>,
  // The hands, the play and the score, laid out for a person to read.
  text: Text,
  // The deal as it would be typed, which encodes to the same code.
  typed: Text,
  score: Score,
  // The number of the code's letter that was read as a D for an O, or as an O for a D, or none if
  // no letter was changed. It counts from 1, and skips spaces and dashes.
  changed_letter: Int?,
}

pub fn of(take deal: Deal) -> Replay {
  require deal.is_seated()
  proved require deal.is_complete() and deals.has_legal_setup(deal)
  claim result.deal == old deal
  claim retells(result.tricks, old deal)
  claim names_the_partner(result.partner, old deal) and names_the_winners(result.tricks, old deal)
  claim scoring.is_score_of(result.score, result.tricks, old deal)
  claim result.score.taker_half_points >= 0 and result.score.defense_half_points >= 0

  sides = Sides(deal)
  partner = sides.partner
  tricks = tricks_of(deal, sides)
  score = scoring.of(deal, sides, tricks)
  text = layout.text_of(deal, partner, tricks, score)
  as_typed = typed.write(deal)
  Replay { deal, partner, tricks, text, typed: as_typed, score, changed_letter: none }
}

// Records that the code's letter with this number was read as `letter`, and says so in the text.
pub fn Replay.report_change(edit self, number: Int, letter: u8) {
  @changed_letter = number
  @text = "Letter {number} of the code was read as {Char(letter)}.\n{@text}"
}
