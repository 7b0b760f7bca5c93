// The 78 cards of the French tarot deck, and how each is typed.

import ./piles

// The trumps count as a suit, and the Excuse as a suit of one card.
pub table Suit | size: Int | letter: Str {
  spades       | 14        | "S"
  hearts       | 14        | "H"
  diamonds     | 14        | "D"
  clubs        | 14        | "C"
  trumps       | 21        | "T"
  excuse       | 1         | "EX"
}

// Ranks begin at 1. In the four plain suits, 11 to 14 are the jack, knight, queen and king.
pub data Card { suit: Suit, rank: Int } where 1 <= rank <= suit.size

pub const jack = 11
pub const knight = 12
pub const queen = 13
pub const king = 14

// Every card, by suit and then by rank. Codes number the cards in this order, so it must never
// change.
pub const deck: List<Card> =
  Suit.all.flat_map(suit => List.filled_by(suit.size, at => Card { suit, rank: at + 1 }))

// The card's position in the deck.
pub spec fn place(card: Card) -> Int {
  if card.suit == :excuse { 77 } else { 14 * Int(card.suit) + card.rank - 1 }
}

pub proof fn deck_has_each_card_once() {
  claim deck.size == 78 and every at in 0..78 { place(deck[at]) == at }
  claim every card: Card { deck.has(card) }

  prove every card: Card { deck[place(card)] == card }
}

// Returns the cards in the deck's order.
pub fn in_order(cards: [Card]) -> List<Card> {
  claim is_permutation(result, cards)
  claim if piles.has_no_repeats(cards) { piles.is_in_order(result) }

  cards.sorted_by(card => (Int(card.suit), card.rank))
}

pub fn Card.is_trump(self) -> Bool { @suit == :trumps }

pub fn Card.is_excuse(self) -> Bool { @suit == :excuse }

// Returns true for a spade, a heart, a diamond or a club.
pub fn Card.is_plain(self) -> Bool { not @is_trump() and not @is_excuse() }

// Returns true for the 1 of trumps, the 21 of trumps and the Excuse.
pub fn Card.is_oudler(self) -> Bool { @is_excuse() or (@is_trump() and @rank is 1 | 21) }

table plain_rank_name(rank: Int) -> Text {
  cards.jack   => "J"
  cards.knight => "N"
  cards.queen  => "Q"
  cards.king   => "K"
  else         => "{rank}"
}

pub Card is Shown {
  fn text(self) -> Text {
    match @suit {
      :spades | :hearts | :diamonds | :clubs => "{plain_rank_name(@rank)}{@suit.letter}"
      :trumps => "{@suit.letter}{@rank}"
      :excuse => @suit.letter
    }
  }
}

const names: List<Text> = deck.map(card => "{card}")

// Returns the card with this name, such as "10H", "KS", "T21" or "EX", in either case.
pub fn parse(word: [u8]) -> Card? {
  claim every card: Card { (result == card) == is_name_of(word, card) }

  proof deck_has_each_card_once()
  proof names_are_right()
  deck[try names.find_where(name => name.bytes.equals_no_case_ascii(word))]
}

// Returns the cards' names, with spaces between them.
pub fn listed(cards: [Card]) -> Text { cards.map(card => "{card}").join(" ") }

// True if the word is this card's name, in either case.
pub spec fn is_name_of(word: [u8], card: Card) -> Bool {
  word.lower_ascii() == name_in_lower_case(card)
}

spec fn name_in_lower_case(card: Card) -> [u8] {
  number = signed_decimal(card.rank)
  rank = if card.rank <= 10 {
    number
  } else if card.rank == 11 {
    ['j']
  } else if card.rank == 12 {
    ['n']
  } else if card.rank == 13 {
    ['q']
  } else {
    ['k']
  }

  match card.suit {
    :spades => rank + ['s']
    :hearts => rank + ['h']
    :diamonds => rank + ['d']
    :clubs => rank + ['c']
    :trumps => ['t'] + number
    :excuse => ['e', 'x']
  }
}

proof fn names_are_right() {
  claim names.size == 78
  claim every at in 0..78 {
    names[at].bytes.lower_ascii() == name_in_lower_case(deck[at])
  }

  claim every a: Card {
    every b: Card {
      if name_in_lower_case(a) == name_in_lower_case(b) { a == b }
    }
  }
}
