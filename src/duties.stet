// The rules of one trick: which cards a player may add to it, and which card wins it.
// A trick is the cards that have been played to it so far, in order.

import ./cards { Card, Suit }
import ./piles

pub table Duty      | wording: Str {
  hold_the_card     | "play a card from their own hand"
  follow_suit       | "follow suit"
  play_a_trump      | "play a trump"
  overtrump         | "play a higher trump"
  avoid_called_suit | "keep out of the called suit on the first lead"
}

// Returns the suit that a trick asks for. After a lead of the Excuse, the next card sets it.
fn suit_led(trick: [Card]) -> Suit? { trick.first_where(card => not card.is_excuse())?.suit }

// Returns the rank of the highest trump, or 0 if there's none.
fn top_trump(among: [Card]) -> Int {
  claim every card in among {
    if card.suit == :trumps { card.rank <= result }
  }

  claim result == 0 or any card in among { card.suit == :trumps and card.rank == result }

  var top = 0
  for card in among {
    if card.is_trump() { top = max(top, card.rank) }
  }

  top
}

// Returns the duty that playing `card` would break, or none if the play is legal. `called` is the
// card that the taker called, and is given only for the first lead of a five-player deal.
pub fn broken_duty(hand: [Card], trick: [Card], called: Card?, card: Card) -> Duty? {
  claim result == duty_by_the_book(hand, trick, called, card)

  if not hand.has(card) { return :hold_the_card }
  if called is some(partner) and card.suit == partner.suit and card != partner {
    return :avoid_called_suit
  }

  if card.is_excuse() { return none }
  led = try suit_led(trick)
  if led != :trumps and hand.any(held => held.suit == led) {
    return if card.suit == led { none } else { :follow_suit }
  }

  best = top_trump(hand)
  if best == 0 { return none }
  if not card.is_trump() { return :play_a_trump }
  if card.rank <= top_trump(trick) < best { :overtrump } else { none }
}

// Returns the position of the winning card. The Excuse never wins here.
pub fn winning_position(trick: [Card]) -> Size {
  require not trick.is_empty()
  claim result < trick.size
  claim every card in trick { not outranks(trick, card, trick[result]) }

  led = suit_led(trick)
  trick.find_max_by(card => strength(card, led)) else panic("the trick has a card")
}

fn strength(card: Card, led: Suit?) -> Int {
  if card.is_trump() { cards.king + card.rank } else if card.suit == led { card.rank } else { 0 }
}

// The rest of this file restates the federation's rules for the claims, and shares no code with
// the functions above.

spec fn asked_suit(trick: [Card]) -> Suit? {
  trick[try trick.find_where(card => card.suit != :excuse)].suit
}

spec fn holds(hand: [Card], suit: Suit) -> Bool {
  any held in hand { held.suit == suit }
}

spec fn tops_the_trumps(card: Card, trick: [Card]) -> Bool {
  card.suit == :trumps
    and every played in trick { played.suit != :trumps or played.rank < card.rank }
}

pub spec fn duty_by_the_book(hand: [Card], trick: [Card], called: Card?, card: Card) -> Duty? {
  if not hand.has(card) { return :hold_the_card }
  if called is some(partner) and card.suit == partner.suit and card.rank != partner.rank {
    return :avoid_called_suit
  }

  // Any card may be led, and the Excuse may be played at any time.
  asked = try asked_suit(trick)
  if card.suit == :excuse { return none }

  // A trump has to beat those in the trick if it can, once the player is free to play one.
  can_follow = asked != :trumps and holds(hand, asked)
  if can_follow and card.suit != asked { return :follow_suit }
  if not can_follow and holds(hand, :trumps) and card.suit != :trumps { return :play_a_trump }
  can_overtrump = any held in hand { tops_the_trumps(held, trick) }
  if card.suit == :trumps and can_overtrump and not tops_the_trumps(card, trick) {
    return :overtrump
  }

  none
}

// A trump beats any other suit, the suit that was asked for beats the rest, and within either the
// higher card wins.
spec fn outranks(trick: [Card], card: Card, other: Card) -> Bool {
  if card.suit != :trumps and card.suit != asked_suit(trick) { return false }
  if card.suit == other.suit { card.rank > other.rank } else { other.suit != :trumps }
}

// The duties never leave a player without a card to play.
pub proof fn some_card_is_legal(hand: [Card], trick: [Card]) {
  require not hand.is_empty()
  claim any card in hand { broken_duty(hand, trick, none, card) is none }
}

// A hand of five-player tarot has more cards than the called suit, so one of them can be led.
pub proof fn some_first_lead_is_legal(hand: [Card], called: Card) {
  require piles.has_no_repeats(hand), hand.size > called.suit.size
  claim any card in hand { duty_by_the_book(hand, [], called, card) is none }

  if every card in hand { card.suit == called.suit } {
    pigeonhole_in_range(hand, card => card.rank, 1, called.suit.size + 1)
  }
}

// A player's duties don't depend on the order of their cards.
pub proof fn order_is_ignored(a: [Card], b: [Card], trick: [Card], called: Card?, card: Card) {
  require piles.have_same_cards(a, b)
  claim duty_by_the_book(a, trick, called, card) == duty_by_the_book(b, trick, called, card)

  prove piles.is_within(a, b) and piles.is_within(b, a)
}
