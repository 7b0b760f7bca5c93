// Divides a legal deal's play into tricks, and decides who won each.

import ./cards { Card }
import ./deals { Deal }
import ./play { Table }
import ./sides { Sides, are_allies, are_sides_of }

// One card of a trick. It was forced if no other card was legal.
pub data Play { player: Int, card: Card, was_forced: Bool }

// The plays are in order, so the first is the lead.
pub data Trick { plays: List<Play>, winner: Int }

pub fn tricks_of(deal: Deal, sides: Sides) -> List<Trick> {
  require deal.is_seated()
  proved require deal.is_complete()

  claim retells(result, deal)
  claim if are_sides_of(sides, deal) { names_the_winners(result, deal) }

  spec players = deal.hands.size
  spec start = Table(deal)
  var tricks = List<Trick>(), table = Table(deal)
  for trick in deal.plays.chunks(deal.hands.size) {
    invariant _rest.remaining() == deal.plays[tricks.size * players..].chunks(players).remaining()
    invariant table == play.table_after(start, deal.plays[..tricks.size * players])
    invariant table.hands.size == players and table.trick.is_empty()

    // Each trick so far has its own plays.
    invariant every at, told in tricks { tells_trick(told.plays, start, deal.plays, at * players) }
    invariant every at, told in tricks { told.winner == best_player(deal, at) }

    spec first = tricks.size * players
    prove first + players <= deal.plays.size and trick == deal.plays[first..first + players]
    var plays = List<Play>()
    for at, card in trick {
      invariant table == play.table_after(start, deal.plays[..first + at])
      invariant table.hands.size == players
        and table.trick.size == if at < players { at } else { 0 }
      invariant plays.size == at
        and every earlier, told in plays { tells(told, start, deal.plays, first + earlier) }

      plays.push(Play { player: table.seat() + 1, card, was_forced: table.legal_cards().size == 1 })
      table = table.after(card)
    }

    tricks.push(Trick { plays, winner: table.leader + 1 })
  }

  award_excuse(edit tricks, sides)
  tricks
}

// The Excuse wins the last trick if it's led by a side that has won all the others.
fn award_excuse(edit tricks: [Trick], sides: Sides) {
  require not tricks.is_empty(), not tricks[tricks.size - 1].plays.is_empty()
  claim tricks.size == (old tricks).size
    and every at, trick in tricks { trick.plays == (old tricks)[at].plays }

  last = tricks.size - 1
  lead = tricks[last].plays[0]
  is_slam = tricks[..last].all(trick => sides.of(trick.winner) == sides.of(lead.player))
  if lead.card.is_excuse() and is_slam { tricks[last].winner = lead.player }
}

// The rest of this file restates the tricks and their winners for the claims, and shares no code
// with the functions above.

// True if the tricks have all of the deal's plays, in order, and each trick has one for each
// player.
pub spec fn retells(tricks: [Trick], deal: Deal) -> Bool {
  players = deal.hands.size
  deal.is_seated() and tricks.size * players == deal.plays.size and every at, trick in tricks {
    tells_trick(trick.plays, Table(deal), deal.plays, at * players)
  }
}

spec fn tells_trick(trick: [Play], start: Table, plays: [Card], first: Int) -> Bool {
  trick.size == start.hands.size
    and every at, told in trick { tells(told, start, plays, first + at) }
}

// True if it has the card at `at`, the player whose turn that was, and whether they had a choice.
spec fn tells(told: Play, start: Table, plays: [Card], at: Int) -> Bool {
  if not 0 <= at < plays.size { return false }

  table = play.table_after(start, plays[..at])
  told.card == plays[at]
    and told.player == table.seat() + 1
    and told.was_forced == (table.legal_cards().size == 1)
}

// True if each trick goes to the player of its best card, except that the Excuse wins the last one
// when it's led by a side that has won all the others.
pub spec fn names_the_winners(tricks: [Trick], deal: Deal) -> Bool {
  every at, trick in tricks {
    if at == tricks.size - 1 and trick.plays.first() is some(lead) and ends_a_slam(lead, at, deal) {
      trick.winner == lead.player
    } else {
      trick.winner == best_player(deal, at)
    }
  }
}

spec fn ends_a_slam(lead: Play, tricks_before: Int, deal: Deal) -> Bool {
  lead.card.suit == :excuse and every at in 0..tricks_before {
    best_player(deal, at) is some(winner) and are_allies(winner, lead.player, deal)
  }
}

// The player of a trick's best card is the one whose turn comes after that trick.
spec fn best_player(deal: Deal, trick: Int) -> Int? {
  played = (trick + 1) * deal.hands.size
  if not (deal.is_seated() and 0 <= played <= deal.plays.size) { return none }
  play.table_after(Table(deal), deal.plays[..played]).seat() + 1
}
