// Proves that counting the cards neither loses a point nor makes one up, and can't overflow.

part of scoring

// True if that many cards could give these takings, as none is worth more than 9 half points. This
// is what shows that the sums fit in an Int.
spec fn Takings.could_be_from(self, card_count: Int) -> Bool {
  0 <= @half_points <= 9 * card_count and 0 <= @oudlers <= card_count
}

pub proof fn points_total_91(score: Score, tricks: [Trick], deal: Deal) {
  require deals.has_legal_setup(deal),
    deal.is_complete(),
    play.are_legal(play.Table(deal), deal.plays)
  require retells(tricks, deal), is_score_of(score, tricks, deal)
  claim score.taker_half_points + score.defense_half_points == 2 * 91

  tricks_are_shared(tricks.size, tricks, deal)
  play.each_card_is_played_once(play.Table(deal), deal, deal.plays)
  piles.repeats_in_two(deal.set_aside(), deal.plays)
  piles.is_the_deck(deal.set_aside() + deal.plays)
  permutation_sum(deal.set_aside() + deal.plays, cards.deck, card => worth(card))

  // So the two sides have the whole deck between them.
  prove cards.deck.sum(card => worth(card)) == 2 * 91
}

// Between them, the two sides have just what the cards of the first `count` tricks are worth.
proof fn tricks_are_shared(count: Int, tricks: [Trick], deal: Deal) {
  require retells(tricks, deal), 0 <= count <= tricks.size
  claim half_points_by(count, true, tricks, deal) + half_points_by(count, false, tricks, deal)
    == deal.plays[..count * deal.hands.size].sum(card => worth(card))

  if count > 0 {
    tricks_are_shared(count - 1, tricks, deal)
    trick = tricks[count - 1]
    first = (count - 1) * deal.hands.size
    played = deal.plays[first..first + deal.hands.size]
    trick_is_shared(trick.plays, played, trick.winner, count == tricks.size, deal)
  }
}

proof fn trick_is_shared(plays: [Play], played: [Card], winner: Int, is_last: Bool, deal: Deal) {
  require plays.size == played.size, every at, each in plays { each.card == played[at] }
  claim plays.sum(each => half_points_from(each, winner, is_last, true, deal))
      + plays.sum(each => half_points_from(each, winner, is_last, false, deal))
    == played.sum(card => worth(card))

  if not plays.is_empty() {
    last = plays.size - 1
    trick_is_shared(plays[..last], played[..last], winner, is_last, deal)
  }
}
