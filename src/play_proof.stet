// Lemmas about the play of a whole deal.

part of play

// True if two tables differ only in the order of the cards in their hands.
spec fn are_alike(a: Table, b: Table) -> Bool {
  a.hands.size == b.hands.size
    and a.leader == b.leader
    and a.trick == b.trick
    and a.called == b.called
    and every seat in 0..a.hands.size { piles.have_same_cards(a.hands[seat], b.hands[seat]) }
}

proof fn stay_alike(a: Table, b: Table, plays: [Card]) {
  require are_alike(a, b)
  claim are_alike(table_after(a, plays), table_after(b, plays))

  if not plays.is_empty() { stay_alike(a, b, plays[..plays.size - 1]) }
}

proof fn alike_have_same_duty(a: Table, b: Table, plays: [Card], at: Int) {
  require are_alike(a, b), 0 <= at < plays.size
  claim duty_broken_at(a, plays, at) == duty_broken_at(b, plays, at)
  claim table_after(a, plays[..at]).seat() == table_after(b, plays[..at]).seat()

  stay_alike(a, b, plays[..at])
  (left, right) = (table_after(a, plays[..at]), table_after(b, plays[..at]))
  duties.order_is_ignored(
    left.hands[left.seat()],
    right.hands[right.seat()],
    left.trick,
    left.called,
    plays[at],
  )
}

proof fn open_alike(a: Table, a_deal: Deal, b: Table, b_deal: Deal) {
  require deals.is_same_deal(a_deal, b_deal), opens(a, a_deal), opens(b, b_deal)
  claim are_alike(a, b)

  piles.reordered(a_deal.dog, b_deal.dog)
  piles.reordered(a_deal.discard, b_deal.discard)
  prove every seat in 0..a.hands.size { piles.have_same_cards(a.hands[seat], b.hands[seat]) } by {
    piles.reordered(a_deal.hands[seat], b_deal.hands[seat])
  }
}

// The order of the cards within a pile changes nothing about which plays are refused, or why.
pub proof fn order_is_ignored(a: Table, a_deal: Deal, b: Table, b_deal: Deal, plays: [Card]) {
  require deals.is_same_deal(a_deal, b_deal), opens(a, a_deal), opens(b, b_deal)
  claim are_legal(a, plays) == are_legal(b, plays)
  claim every refusal: IllegalPlay {
    every at in 0..plays.size {
      is_first_offense(a, plays, at, refusal) == is_first_offense(b, plays, at, refusal)
    }
  }

  open_alike(a, a_deal, b, b_deal)
  prove every at in 0..plays.size {
    duty_broken_at(a, plays, at) == duty_broken_at(b, plays, at)
      and table_after(a, plays[..at]).seat() == table_after(b, plays[..at]).seat()
  } by {
    alike_have_same_duty(a, b, plays, at)
  }

  prove every end in 0..=plays.size {
    are_legal(a, plays[..end]) == are_legal(b, plays[..end])
  } by {
    alike_allow_same_plays(a, b, plays[..end])
  }
}

proof fn alike_allow_same_plays(a: Table, b: Table, plays: [Card]) {
  require are_alike(a, b)
  claim are_legal(a, plays) == are_legal(b, plays)

  prove every at in 0..plays.size {
    duty_broken_at(a, plays, at) == duty_broken_at(b, plays, at)
  } by {
    alike_have_same_duty(a, b, plays, at)
  }
}
