// Terms and lemmas about piles of cards, for the claims in other modules. Nothing here is built.

import ./cards { Card }

pub spec fn has_no_repeats(pile: [Card]) -> Bool { pile.all_distinct(card => card) }

// True if the cards are in the deck's order, with no repeats.
pub spec fn is_in_order(pile: [Card]) -> Bool {
  every at in 0..pile.size {
    every earlier in 0..at { cards.place(pile[earlier]) < cards.place(pile[at]) }
  }
}

pub spec fn is_within(pile: [Card], pool: [Card]) -> Bool {
  every card in pile { pool.has(card) }
}

pub spec fn are_apart(a: [Card], b: [Card]) -> Bool {
  every card in a { not b.has(card) }
}

// True if no card is in two of the piles, or twice in one.
pub spec fn are_separate(piles: [List<Card>]) -> Bool {
  every at in 0..piles.size {
    has_no_repeats(piles[at]) and every earlier in 0..at { are_apart(piles[at], piles[earlier]) }
  }
}

pub spec fn have_same_cards(a: [Card], b: [Card]) -> Bool {
  every card: Card { a.has(card) == b.has(card) }
}

pub proof fn reordered(a: [Card], b: [Card]) {
  require is_permutation(a, b)
  claim a.size == b.size and have_same_cards(a, b) and has_no_repeats(a) == has_no_repeats(b)
}

pub proof fn repeats_in_two(a: [Card], b: [Card]) {
  claim has_no_repeats(a + b) == (has_no_repeats(a) and has_no_repeats(b) and are_apart(b, a))
}

pub proof fn repeats_in_all(piles: [List<Card>]) {
  claim has_no_repeats(piles.flat_map(pile => pile)) == are_separate(piles)

  if piles.last() is some(last) {
    earlier = piles[..piles.size - 1]
    repeats_in_all(earlier)
  }
}

pub proof fn filter_adds_no_repeats(pile: [Card], keep: fn(Card) -> Bool) {
  require has_no_repeats(pile)
  claim has_no_repeats(pile.filter(keep))
}

// A pile from a pool is no larger than the pool, and is as large only if it has all of its cards.
pub proof fn fits_in(pile: [Card], pool: [Card]) {
  require has_no_repeats(pile), is_within(pile, pool)
  claim pile.size <= pool.size
  claim if pile.size == pool.size { is_within(pool, pile) }

  pigeonhole(pile, card => card, pool)
}

pub proof fn same_size(a: [Card], b: [Card]) {
  require has_no_repeats(a), has_no_repeats(b), have_same_cards(a, b)
  claim a.size == b.size

  fits_in(a, b)
  fits_in(b, a)
}

pub proof fn one_fewer(pile: [Card], card: Card) {
  require has_no_repeats(pile), pile.has(card)
  claim pile.filter(other => other != card).size == pile.size - 1
}

pub proof fn filter_keeps_order(pile: [Card], keep: fn(Card) -> Bool) {
  require is_in_order(pile)
  claim is_in_order(pile.filter(keep))
}

// Taking a pile out of a pool leaves the pool smaller by just that pile's size.
pub proof fn taken_out(pool: [Card], pile: [Card]) {
  require has_no_repeats(pool), has_no_repeats(pile), is_within(pile, pool)
  claim pool.filter(card => not pile.has(card)).size == pool.size - pile.size

  left = pool.filter(card => not pile.has(card))
  same_size(left + pile, pool)
}

// Any 78 different cards are the deck in some order.
pub proof fn is_the_deck(pile: [Card]) {
  require has_no_repeats(pile), pile.size == 78
  claim is_permutation(pile, cards.deck)

  cards.deck_has_each_card_once()
  fits_in(pile, cards.deck)
  prove every card: Card { pile.count_of(card) == 1 and cards.deck.count_of(card) == 1 }
}
