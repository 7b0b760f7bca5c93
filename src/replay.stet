// Retells a legal deal, trick by trick.

import ./cards { Card }
import ./deals { Deal }
import ./layout
import ./play { Table }
import ./scoring { Score }
import ./typed

// One card of a trick. It was forced if no other card was legal.
pub data Play { player: Int, card: Card, was_forced: Bool }

// The plays are in order, so the first is the lead.
pub data Trick { plays: List<Play>, winner: Int }

pub data Replay {
  // The hands, the dog and the discard are in the deck's order, and the handfuls in the players'.
  deal: Deal,
  // The player who held the called card, or none if the taker played alone.
  partner: Int?,
  tricks: List<Trick>,
  // The hands, the play and the score, laid out for a person to read.
  text: Text,
  // The deal as it would be typed, which encodes to the same code.
  typed: Text,
  score: Score,
  // The number of the code's letter that was read as a D for an O, or as an O for a D, or none if
  // no letter was changed. It counts from 1, and skips spaces and dashes.
  changed_letter: Int?,
}

pub fn of(take deal: Deal) -> Replay {
  require deal.is_seated()
  proved require deal.is_complete() and deals.has_legal_setup(deal)
  claim result.deal == old deal
  claim retells(result.tricks, old deal)
  claim names_the_partner(result.partner, old deal) and names_the_winners(result.tricks, old deal)
  claim scoring.is_score_of(result.score, result.tricks, old deal)
  claim result.score.taker_half_points >= 0 and result.score.defense_half_points >= 0

  partner = partner_of(deal)
  tricks = tricks_of(deal, partner)
  score = scoring.of(deal, partner, tricks)
  text = layout.text_of(deal, partner, tricks, score)
  as_typed = typed.write(deal)
  Replay { deal, partner, tricks, text, typed: as_typed, score, changed_letter: none }
}

// Records that the code's letter with this number was read as `letter`, and says so in the text.
pub fn Replay.report_change(edit self, number: Int, letter: u8) {
  @changed_letter = number
  @text = "Letter {number} of the code was read as {Char(letter)}.\n{@text}"
}

fn partner_of(deal: Deal) -> Int? {
  claim if deals.has_legal_setup(deal) { names_the_partner(result, deal) }

  called = try deal.called
  holder = 1 + try deal.hands.find_where(hand => hand.has(called))
  if holder == deal.taker { none } else { holder }
}

fn tricks_of(deal: Deal, partner: Int?) -> List<Trick> {
  require deal.is_seated()
  proved require deal.is_complete()

  claim retells(result, deal)
  claim if names_the_partner(partner, deal) { names_the_winners(result, deal) }

  spec players = deal.hands.size
  spec start = Table(deal)
  var tricks = List<Trick>(), table = Table(deal)
  for trick in deal.plays.chunks(deal.hands.size) {
    invariant _rest.remaining() == deal.plays[tricks.size * players..].chunks(players).remaining()
    invariant table == play.table_after(start, deal.plays[..tricks.size * players])
    invariant table.hands.size == players and table.trick.is_empty()

    // Each trick so far has its own plays.
    invariant every at, told in tricks { tells_trick(told.plays, start, deal.plays, at * players) }
    invariant every at, told in tricks { told.winner == best_player(deal, at) }

    spec first = tricks.size * players
    prove first + players <= deal.plays.size and trick == deal.plays[first..first + players]
    var plays = List<Play>()
    for at, card in trick {
      invariant table == play.table_after(start, deal.plays[..first + at])
      invariant table.hands.size == players
        and table.trick.size == if at < players { at } else { 0 }
      invariant plays.size == at
        and every earlier, told in plays { tells(told, start, deal.plays, first + earlier) }

      plays.push(Play { player: table.seat() + 1, card, was_forced: table.legal_cards().size == 1 })
      table = table.after(card)
    }

    tricks.push(Trick { plays, winner: table.leader + 1 })
  }

  award_excuse(edit tricks, deal.taker, partner)
  tricks
}

// The Excuse wins the last trick if it's led by a side that has won all the others.
fn award_excuse(edit tricks: [Trick], taker: Int, partner: Int?) {
  require not tricks.is_empty(), not tricks[tricks.size - 1].plays.is_empty()
  claim tricks.size == (old tricks).size
    and every at, trick in tricks { trick.plays == (old tricks)[at].plays }

  last = tricks.size - 1
  lead = tricks[last].plays[0]
  leads_for_taker = lead.player == taker or lead.player == partner
  is_slam = tricks[..last].all(
    trick => (trick.winner == taker or trick.winner == partner) == leads_for_taker
  )
  if lead.card.is_excuse() and is_slam { tricks[last].winner = lead.player }
}

// True if the tricks have all of the deal's plays, in order, and each trick has one for each
// player.
pub spec fn retells(tricks: [Trick], deal: Deal) -> Bool {
  players = deal.hands.size
  deal.is_seated() and tricks.size * players == deal.plays.size and every at, trick in tricks {
    tells_trick(trick.plays, Table(deal), deal.plays, at * players)
  }
}

spec fn tells_trick(trick: [Play], start: Table, plays: [Card], first: Int) -> Bool {
  trick.size == start.hands.size
    and every at, told in trick { tells(told, start, plays, first + at) }
}

// True if it has the card at `at`, the player whose turn that was, and whether they had a choice.
spec fn tells(told: Play, start: Table, plays: [Card], at: Int) -> Bool {
  if not 0 <= at < plays.size { return false }

  table = play.table_after(start, plays[..at])
  told.card == plays[at]
    and told.player == table.seat() + 1
    and told.was_forced == (table.legal_cards().size == 1)
}

// True if the partner is the player, other than the taker, who was dealt the called card, and is
// none if there's no such player.
pub spec fn names_the_partner(partner: Int?, deal: Deal) -> Bool {
  every player: Int {
    (partner == player) == (player != deal.taker and was_called(player, deal))
  }
}

spec fn was_called(player: Int, deal: Deal) -> Bool {
  called = deal.called else return false
  1 <= player <= deal.hands.size and deal.hands[player - 1].has(called)
}

// True if each trick goes to the player of its best card, except that the Excuse wins the last one
// when it's led by a side that has won all the others.
pub spec fn names_the_winners(tricks: [Trick], deal: Deal) -> Bool {
  every at, trick in tricks {
    if at == tricks.size - 1 and trick.plays.first() is some(lead) and ends_a_slam(lead, at, deal) {
      trick.winner == lead.player
    } else {
      trick.winner == best_player(deal, at)
    }
  }
}

spec fn ends_a_slam(lead: Play, tricks_before: Int, deal: Deal) -> Bool {
  lead.card.suit == :excuse and every at in 0..tricks_before {
    best_player(deal, at) is some(winner) and are_allies(winner, lead.player, deal)
  }
}

// The player of a trick's best card is the one whose turn comes after that trick.
spec fn best_player(deal: Deal, trick: Int) -> Int? {
  played = (trick + 1) * deal.hands.size
  if not (deal.is_seated() and 0 <= played <= deal.plays.size) { return none }
  play.table_after(Table(deal), deal.plays[..played]).seat() + 1
}

pub spec fn are_allies(a: Int, b: Int, deal: Deal) -> Bool {
  (a == deal.taker or was_called(a, deal)) == (b == deal.taker or was_called(b, deal))
}
