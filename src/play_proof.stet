// Lemmas about the play of a whole deal.

part of play

// True if two tables differ only in the order of the cards in their hands.
spec fn are_alike(a: Table, b: Table) -> Bool {
  a.hands.size == b.hands.size
    and a.leader == b.leader
    and a.trick == b.trick
    and a.called == b.called
    and every seat in 0..a.hands.size { piles.have_same_cards(a.hands[seat], b.hands[seat]) }
}

proof fn stay_alike(a: Table, b: Table, plays: [Card]) {
  require are_alike(a, b)
  claim are_alike(table_after(a, plays), table_after(b, plays))

  if not plays.is_empty() { stay_alike(a, b, plays[..plays.size - 1]) }
}

proof fn alike_have_same_duty(a: Table, b: Table, plays: [Card], at: Int) {
  require are_alike(a, b), 0 <= at < plays.size
  claim duty_broken_at(a, plays, at) == duty_broken_at(b, plays, at)
  claim table_after(a, plays[..at]).seat() == table_after(b, plays[..at]).seat()

  stay_alike(a, b, plays[..at])
  (left, right) = (table_after(a, plays[..at]), table_after(b, plays[..at]))
  duties.order_is_ignored(
    left.hands[left.seat()],
    right.hands[right.seat()],
    left.trick,
    left.called,
    plays[at],
  )
}

proof fn open_alike(a: Table, a_deal: Deal, b: Table, b_deal: Deal) {
  require deals.is_same_deal(a_deal, b_deal), opens(a, a_deal), opens(b, b_deal)
  claim are_alike(a, b)
}

// The order of the cards within a pile changes nothing about which plays are refused, or why.
pub proof fn order_is_ignored(a: Table, a_deal: Deal, b: Table, b_deal: Deal, plays: [Card]) {
  require deals.is_same_deal(a_deal, b_deal), opens(a, a_deal), opens(b, b_deal)
  claim are_legal(a, plays) == are_legal(b, plays)
  claim every refusal: IllegalPlay {
    every at in 0..plays.size {
      is_first_offense(a, plays, at, refusal) == is_first_offense(b, plays, at, refusal)
    }
  }

  open_alike(a, a_deal, b, b_deal)
  prove every at in 0..plays.size {
    duty_broken_at(a, plays, at) == duty_broken_at(b, plays, at)
      and table_after(a, plays[..at]).seat() == table_after(b, plays[..at]).seat()
  } by {
    alike_have_same_duty(a, b, plays, at)
  }

  prove every end in 0..=plays.size { are_legal(a, plays[..end]) == are_legal(b, plays[..end]) }
}

// True if `left` cards are still to be played, and each player has one for each of their turns.
pub spec fn is_even(table: Table, left: Int) -> Bool {
  players = table.hands.size
  tricks = (left + table.trick.size) / players
  left >= 0
    and 3 <= players
    and tricks * players == left + table.trick.size
    and every seat in 0..players {
      has_no_repeats(table.hands[seat])
        and table.hands[seat].size == tricks - Int(has_played(table, seat))
    }
    and if table.called is some(card) { table.trick.is_empty() and tricks > card.suit.size }
}

spec fn has_played(table: Table, seat: Int) -> Bool {
  end = table.leader + table.trick.size
  table.leader <= seat < end or seat + table.hands.size < end
}

// The player whose turn it is has a card for this trick and each later one.
pub proof fn hand_to_play(table: Table, left: Int) {
  require is_even(table, left)
  claim table.hands[table.seat()].size == (left + table.hands.size - 1) / table.hands.size
}

pub proof fn stays_even(table: Table, left: Int, card: Card) {
  require is_even(table, left), table.hands[table.seat()].has(card)
  claim left > 0 and is_even(table.after(card), left - 1)

  piles.one_fewer(table.hands[table.seat()], card)
}

// Until the cards run out, there's always one that may be played.
pub proof fn play_can_go_on(table: Table, left: Int) {
  require is_even(table, left), left > 0
  claim any card in table.hands[table.seat()] {
    duties.duty_by_the_book(table.hands[table.seat()], table.trick, table.called, card) is none
  }

  hand = table.hands[table.seat()]
  if table.called is some(called) {
    duties.some_first_lead_is_legal(hand, called)
  } else {
    duties.some_card_is_legal(hand, table.trick)  // With no call to avoid, one card is enough.
  }
}

// After a legal setup, every player starts with a card for each trick.
pub proof fn opens_even(table: Table, deal: Deal) {
  require deals.has_legal_setup(deal), opens(table, deal)
  require every hand in table.hands { has_no_repeats(hand) }
  claim is_even(table, 78 - deal.dog.size)

  prove every seat in 0..deal.hands.size { table.hands[seat].size == deal.hands[seat].size } by {
    if seat + 1 == deal.taker and deal.contract is :petite | :garde {
      piles.same_size(table.hands[seat] + deal.discard, deal.hands[seat] + deal.dog)
    } else {
      piles.same_size(table.hands[seat], deal.hands[seat])
    }
  }
}

pub proof fn legal_so_far(start: Table, plays: [Card], end: Int) {
  require are_legal(start, plays), 0 <= end <= plays.size
  claim are_legal(start, plays[..end])
}

pub proof fn legal_play_stays_even(start: Table, left: Int, plays: [Card]) {
  require is_even(start, left), are_legal(start, plays)
  claim is_even(table_after(start, plays), left - plays.size)

  if plays.last() is some(last) {
    earlier = plays[..plays.size - 1]
    legal_play_stays_even(start, left, earlier)
    stays_even(table_after(start, earlier), left - earlier.size, last)
  }
}

// No card is played twice, and none that was set aside is played at all.
pub proof fn each_card_is_played_once(start: Table, deal: Deal, plays: [Card]) {
  require deals.has_legal_setup(deal), opens(start, deal), are_legal(start, plays)
  claim has_no_repeats(plays) and piles.are_apart(plays, deal.set_aside())
  claim table_after(start, plays).hands.size == deal.hands.size
  claim every seat, hand in table_after(start, plays).hands {
    every card in hand { starts_with(deal, seat, card) and not plays.has(card) }
  }

  if plays.last() is some(last) {
    earlier = plays[..plays.size - 1]
    legal_so_far(start, plays, plays.size - 1)
    each_card_is_played_once(start, deal, earlier)
    table = table_after(start, earlier)
    prove duty_broken_at(start, plays, plays.size - 1) is none
    prove table.hands[table.seat()].has(last)
    starts_in_one_place(deal, table.seat(), last)
    piles.repeats_in_two(earlier, [last])
    prove plays == earlier + [last]
  }
}

proof fn starts_in_one_place(deal: Deal, seat: Int, card: Card) {
  require deals.has_legal_setup(deal), 0 <= seat < deal.hands.size, starts_with(deal, seat, card)
  claim not deal.set_aside().has(card)
  claim every other in 0..deal.hands.size { other == seat or not starts_with(deal, other, card) }
}
