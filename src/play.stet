// Follows the play of a deal, one card at a time.

part play_proof

import ./cards { Card }
import ./deals { Deal }
import ./duties { Duty }
import ./piles { has_no_repeats }

// The state of play between two cards. A seat is a player's number less one.
pub type Table {
  pub readonly hands: List<List<Card>>,
  pub readonly leader: Size,
  pub readonly trick: List<Card> = [],
  // This limits the first lead, and is none after it.
  pub readonly called: Card?,
} where hands.size <= deals.max_players and leader < hands.size and trick.size < hands.size

// Returns the table before the first lead, which is the taker's after an announced slam, and
// otherwise belongs to the player after the dealer.
pub fn Table.new(deal: Deal) -> Table {
  require deal.is_seated()
  claim opens(result, deal)
  claim if deals.has_legal_setup(deal) { is_even(result, 78 - deal.dog.size) } by {
    opens_even(result, deal)
  }

  var hands = deal.hands
  if deal.contract.takes_dog {
    held = deals.with_dog(hands[deal.taker - 1], deal.dog)
    hands[deal.taker - 1] = held.filter(card => not deal.discard.has(card))
  }

  leader = if deal.slam { deal.taker - 1 } else { deal.dealer % hands.size }
  Table { hands, leader, called: deal.called }
}

// Returns the seat of the player whose turn it is.
pub fn Table.seat(self) -> Size {
  // Each card of the trick has moved the turn on by one seat, and the first comes after the last.
  claim result < @hands.size
  claim result == @leader + @trick.size or result + @hands.size == @leader + @trick.size

  (@leader + @trick.size) % @hands.size
}

pub fn Table.broken_duty(self, card: Card) -> Duty? {
  duties.broken_duty(@hands[@seat()], @trick, @called, card)
}

// Returns the cards that may be played now, in the order that the hand has them.
pub fn Table.legal_cards(self) -> List<Card> {
  spec hand = @hands[@seat()]
  claim result == hand.filter(card => duties.duty_by_the_book(hand, @trick, @called, card) is none)

  @hands[@seat()].filter(card => @broken_duty(card) is none)
}

// Returns the table once the player whose turn it is has played this card.
pub fn Table.after(take self, card: Card) -> Table {
  spec before = old self
  spec whole = before.trick + [card]

  // That player no longer has the card, and no other card moves.
  claim result.hands == before.hands.with_item_at(
    before.seat(),
    before.hands[before.seat()].filter(held => held != card),
  )

  // The turn passes to the next player, or to the winner once everyone has played.
  claim if whole.size < before.hands.size {
    result.trick == whole and result.seat() == (before.seat() + 1) % before.hands.size
  } else {
    result.trick.is_empty()
      and result.seat() == (before.leader + duties.winning_position(whole)) % before.hands.size
  }

  claim result.called is none

  seat = @seat()
  Table { hands, leader, trick, .. } = take self
  var left = hands, played = trick
  left[seat].retain(held => held != card)
  played.push(card)
  if played.size < left.size {
    return Table { hands: left, leader, trick: played, called: none }
  }

  winner = (leader + duties.winning_position(played)) % left.size
  Table { hands: left, leader: winner, called: none }
}

pub data IllegalPlay { trick: Int, player: Int, card: Card, duty: Duty }

pub IllegalPlay is Shown {
  fn text(self) -> Text {
    "trick {@trick}: player {@player} played {@card}, but had to {@duty.wording}"
  }
}

// Fails at the first of these cards that breaks a duty, when they're played from `start`.
pub fn check(take start: Table, plays: [Card]) fails IllegalPlay {
  claim succeeds == are_legal(old start, plays)
  claim if fails refusal {
    any at in 0..plays.size { is_first_offense(old start, plays, at, refusal) }
  }

  players = start.hands.size
  var table = start
  for at, card in plays {
    invariant table == table_after(old start, plays[..at]) and are_legal(old start, plays[..at])

    if table.broken_duty(card) is some(duty) {
      fail IllegalPlay { trick: at / players + 1, player: table.seat() + 1, card, duty }
    }

    table = table.after(card)
  }
}

// True if this is the table before the deal's first lead, by the federation's rules.
pub spec fn opens(table: Table, deal: Deal) -> Bool {
  after_dealer = if deal.dealer == deal.hands.size { 1 } else { deal.dealer + 1 }
  table.hands.size == deal.hands.size
    and table.leader + 1 == (if deal.slam { deal.taker } else { after_dealer })
    and table.trick.is_empty()
    and table.called == deal.called
    and every seat in 0..deal.hands.size {
      every card: Card { table.hands[seat].has(card) == starts_with(deal, seat, card) }
    }
}

// Players start with the cards that they were dealt, except that in a petite or a garde the taker
// adds the dog and puts the discard aside.
spec fn starts_with(deal: Deal, seat: Int, card: Card) -> Bool {
  require 0 <= seat < deal.hands.size

  if seat + 1 == deal.taker and deal.contract is :petite | :garde {
    (deal.hands[seat].has(card) or deal.dog.has(card)) and not deal.discard.has(card)
  } else {
    deal.hands[seat].has(card)
  }
}

pub spec fn table_after(start: Table, plays: [Card]) -> Table {
  last = plays.last() else return start
  table_after(start, plays[..plays.size - 1]).after(last)
}

spec fn duty_broken_at(start: Table, plays: [Card], at: Int) -> Duty? {
  require 0 <= at < plays.size

  table = table_after(start, plays[..at])
  duties.duty_by_the_book(table.hands[table.seat()], table.trick, table.called, plays[at])
}

pub spec fn are_legal(start: Table, plays: [Card]) -> Bool {
  every at in 0..plays.size { duty_broken_at(start, plays, at) is none }
}

// True if `refusal` describes the card at `at`, and all the cards before it were legal.
pub spec fn is_first_offense(start: Table, plays: [Card], at: Int, refusal: IllegalPlay) -> Bool {
  require 0 <= at < plays.size

  are_legal(start, plays[..at])
    and refusal.duty == duty_broken_at(start, plays, at)
    and refusal.card == plays[at]
    and refusal.player == table_after(start, plays[..at]).seat() + 1
    and (refusal.trick - 1) * start.hands.size <= at < refusal.trick * start.hands.size
}
