// Proves that the checks in deals.stet agree with the rules at the end of that file.

part of deals

// A hand with no repeats has four plain cards of a rank only if it has the one of each suit.
proof fn four_of_a_rank(hand: [Card], rank: Int) {
  require has_no_repeats(hand), 1 <= rank <= 14
  claim (hand.count(card => card.is_plain() and card.rank == rank) == 4)
    == holds_all_four(hand, rank)

  held = hand.filter(card => card.is_plain() and card.rank == rank)
  four = [
    Card { suit: :spades, rank },
    Card { suit: :hearts, rank },
    Card { suit: :diamonds, rank },
    Card { suit: :clubs, rank },
  ]
  piles.filter_adds_no_repeats(hand, card => card.is_plain() and card.rank == rank)
  piles.fits_in(held, four)
  if holds_all_four(hand, rank) { piles.fits_in(four, held) }
}

// Counting the discard's trumps tells whether any plain card was kept in place of one.
proof fn trumps_are_counted(held: [Card], discard: [Card]) {
  require has_no_repeats(held), has_no_repeats(discard), is_within(discard, held)
  require every card in discard { is_small(card) }

  plain = held.filter(card => card.is_plain() and card.rank != cards.king)
  claim (discard.count(card => card.is_trump()) <= discard.size - min(discard.size, plain.size))
    == has_no_needless_trump(held, discard)

  put_aside = discard.filter(card => not card.is_trump())
  prove put_aside.size + discard.count(card => card.is_trump()) == discard.size
  piles.filter_adds_no_repeats(discard, card => not card.is_trump())
  piles.filter_adds_no_repeats(held, card => card.is_plain() and card.rank != cards.king)
  piles.fits_in(put_aside, plain)
  if is_within(plain, put_aside) { piles.fits_in(plain, put_aside) }
}

// The order of the cards within a pile makes no setup legal or illegal.
pub proof fn order_keeps_setup_legal(a: Deal, b: Deal) {
  require is_same_deal(a, b), has_legal_setup(a)
  claim has_legal_setup(b)

  order_keeps_dealing_fair(a.hands, a.dog, b.hands, b.dog)
  seat = a.taker - 1
  piles.reordered(a.hands[seat], b.hands[seat])
  piles.reordered(a.dog, b.dog)
  piles.reordered(a.discard, b.discard)
  prove is_legal_call(b.hands.size, b.hands[seat], b.called)
  prove piles.have_same_cards(a.hands[seat] + a.dog, b.hands[seat] + b.dog)
  prove is_legal_discard(b.hands[seat] + b.dog, b.discard)
}

proof fn order_keeps_dealing_fair(a: [List<Card>], a_dog: [Card], b: [List<Card>], b_dog: [Card]) {
  require is_dealt_fairly(a, a_dog), is_permutation(a_dog, b_dog)
  require a.size == b.size, every seat in 0..a.size { is_permutation(a[seat], b[seat]) }
  claim is_dealt_fairly(b, b_dog)

  piles.reordered(a_dog, b_dog)
  prove every seat in 0..a.size {
    a[seat].size == b[seat].size
      and piles.have_same_cards(a[seat], b[seat])
      and has_no_repeats(b[seat])
  } by {
    piles.reordered(a[seat], b[seat])
  }
}
