// Proves that the checks in deals.stet agree with the rules at the end of that file.

part of deals

// A hand with no repeats has four plain cards of a rank only if it has the one of each suit.
proof fn four_of_a_rank(hand: [Card], rank: Int) {
  require has_no_repeats(hand), 1 <= rank <= 14
  claim (hand.count(card => card.is_plain() and card.rank == rank) == 4)
    == holds_all_four(hand, rank)

  held = hand.filter(card => card.is_plain() and card.rank == rank)
  four = [
    Card { suit: :spades, rank },
    Card { suit: :hearts, rank },
    Card { suit: :diamonds, rank },
    Card { suit: :clubs, rank },
  ]
  piles.fits_in(held, four)
}

// Counting the discard's trumps tells whether any plain card was kept in place of one.
proof fn trumps_are_counted(held: [Card], discard: [Card]) {
  require has_no_repeats(held), has_no_repeats(discard), is_within(discard, held)
  require every card in discard { is_small(card) }

  plain = held.filter(card => card.is_plain() and card.rank != cards.king)
  claim (discard.count(card => card.is_trump()) <= discard.size - min(discard.size, plain.size))
    == has_no_needless_trump(held, discard)

  put_aside = discard.filter(card => not card.is_trump())
  piles.fits_in(put_aside, plain)
  if is_within(plain, put_aside) { piles.fits_in(plain, put_aside) }
}

// The order of the cards within a pile makes no setup legal or illegal.
pub proof fn order_keeps_setup_legal(a: Deal, b: Deal) {
  require is_same_deal(a, b), has_legal_setup(a)
  claim has_legal_setup(b)

  order_keeps_dealing_fair(a.hands, a.dog, b.hands, b.dog)
  seat = a.taker - 1
  piles.reordered(a.hands[seat], b.hands[seat])
  piles.reordered(a.dog, b.dog)
  prove piles.have_same_cards(a.hands[seat] + a.dog, b.hands[seat] + b.dog)
  order_keeps_handfuls_legal(a, b)
}

proof fn order_keeps_handfuls_legal(a: Deal, b: Deal) {
  require is_same_deal(a, b), has_legal_handfuls(a)
  claim has_legal_handfuls(b)

  prove every seat in 0..a.hands.size { trumps_in(a.hands[seat]) == trumps_in(b.hands[seat]) } by {
    order_keeps_trumps(a.hands[seat], b.hands[seat])
  }
}

proof fn order_keeps_trumps(a: [Card], b: [Card]) {
  require is_permutation(a, b)
  claim trumps_in(a) == trumps_in(b)
}

proof fn order_keeps_dealing_fair(a: [List<Card>], a_dog: [Card], b: [List<Card>], b_dog: [Card]) {
  require is_dealt_fairly(a, a_dog), is_permutation(a_dog, b_dog)
  require a.size == b.size, every seat in 0..a.size { is_permutation(a[seat], b[seat]) }
  claim is_dealt_fairly(b, b_dog)
}

// True if these are the options for a discard of `size` from the cards that are held.
pub spec fn are_options(options: DiscardOptions, held: [Card], size: Int) -> Bool {
  options.plain == held.filter(card => card.is_plain() and card.rank != cards.king)
    and options.trumps == held.filter(card => card.is_trump() and not card.is_oudler())
    and options.plain_count == min(size, options.plain.size)
    and options.trump_count == size - options.plain_count
}

// Only seven cards are kings or oudlers, so a taker always has enough others to discard.
pub proof fn enough_to_discard(options: DiscardOptions, held: [Card], size: Int) {
  require are_options(options, held, size), has_no_repeats(held), size + 7 <= held.size
  claim options.trump_count <= options.trumps.size

  // Each of those has its own number below 7: the kings 0 to 3, and the oudlers 4 to 6.
  kept = held.filter(card => not is_small(card))
  pigeonhole_in_range(
    kept,
    card => if card.suit != :trumps { Int(card.suit) } else if card.rank == 1 { 4 } else { 6 },
    0,
    7,
  )
  prove kept.size + options.plain.size + options.trumps.size == held.size
}

// Any discard that's made from the options is legal.
pub proof fn options_are_legal(
  options: DiscardOptions,
  held: [Card],
  size: Int,
  plain: [Card],
  trumps: [Card],
) {
  require are_options(options, held, size), has_no_repeats(held)
  require has_no_repeats(plain), is_within(plain, options.plain), plain.size == options.plain_count
  require has_no_repeats(trumps),
    is_within(trumps, options.trumps),
    trumps.size == options.trump_count
  claim is_legal_discard(held, plain + trumps)

  piles.fits_in(plain, options.plain)
}

// Any legal discard that's in the deck's order is made from the options, with its trumps last.
pub proof fn legal_is_an_option(options: DiscardOptions, held: [Card], discard: [Card]) {
  require are_options(options, held, discard.size), has_no_repeats(held)
  require is_legal_discard(held, discard), is_in_order(discard)
  claim is_within(discard[..options.plain_count], options.plain)
  claim is_within(discard[options.plain_count..], options.trumps)

  end = discard.find_where(card => card.suit == :trumps) else discard.size
  prove is_within(discard[..end], options.plain)
  prove is_within(discard[end..], options.trumps)
  piles.fits_in(discard[..end], options.plain)
  piles.filter_adds_no_repeats(held, card => card.is_plain() and card.rank != cards.king)
  if end < discard.size { piles.fits_in(options.plain, discard[..end]) }
  prove end == options.plain_count
}
