// Restates README.md's scoring for the claims, and shares no code with scoring.stet. Card points
// are in halves here too.

part of scoring

// True if every number in the score is the one that these tricks of this deal give.
pub spec fn is_score_of(score: Score, tricks: [Trick], deal: Deal) -> Bool {
  counts_the_cards(score, tricks, deal)
    and values_the_deal(score, tricks, deal)
    and shares_the_value(score, deal)
}

// The card points.

// True if the score has each side's points, and the right outcome for them.
spec fn counts_the_cards(score: Score, tricks: [Trick], deal: Deal) -> Bool {
  over = score.taker_half_points - 2 * score.target
  score.taker_half_points == half_points_for(true, tricks, deal)
    and score.defense_half_points == half_points_for(false, tricks, deal)
    and score.oudlers == oudlers_for(true, tricks, deal)
    and score.target == points_needed(score.oudlers)
    and score.is_made == (over >= 0)
    and 2 * score.margin - max(over, -over) is 0 | 1
}

spec fn points_needed(oudlers: Int) -> Int {
  if oudlers >= 3 { 36 } else if oudlers == 2 { 41 } else if oudlers == 1 { 51 } else { 56 }
}

// An oudler is also called a bout.
spec fn is_bout(card: Card) -> Bool {
  card.suit == :excuse or (card.suit == :trumps and (card.rank == 1 or card.rank == 21))
}

spec fn worth(card: Card) -> Int {
  if is_bout(card) { return 9 }
  if card.suit == :trumps or card.rank <= 10 { 1 } else { 2 * (card.rank - 10) + 1 }
}

spec fn half_points_for(for_taker: Bool, tricks: [Trick], deal: Deal) -> Int {
  unplayed_for(for_taker, deal).sum(card => worth(card))
    + half_points_by(tricks.size, for_taker, tricks, deal)
}

spec fn oudlers_for(for_taker: Bool, tricks: [Trick], deal: Deal) -> Int {
  unplayed_for(for_taker, deal).count(card => is_bout(card))
    + oudlers_by(tricks.size, for_taker, tricks, deal)
}

spec fn unplayed_for(for_taker: Bool, deal: Deal) -> [Card] {
  match deal.contract {
    :petite | :garde => if for_taker { deal.discard } else { [] }
    :garde_sans => if for_taker { deal.dog } else { [] }
    :garde_contre => if for_taker { [] } else { deal.dog }
  }
}

// What a side has from the first `count` tricks.
spec fn half_points_by(count: Int, for_taker: Bool, tricks: [Trick], deal: Deal) -> Int {
  if not 1 <= count <= tricks.size { return 0 }

  trick = tricks[count - 1]
  half_points_by(count - 1, for_taker, tricks, deal) + trick.plays.sum(
    played => half_points_from(played, trick.winner, count == tricks.size, for_taker, deal)
  )
}

spec fn oudlers_by(count: Int, for_taker: Bool, tricks: [Trick], deal: Deal) -> Int {
  if not 1 <= count <= tricks.size { return 0 }

  trick = tricks[count - 1]
  oudlers_by(count - 1, for_taker, tricks, deal) + trick.plays.count(
    played => brings_a_bout(played, trick.winner, count == tricks.size, for_taker, deal)
  )
}

// A card goes to the side that won its trick, but before the last one, the Excuse stays.
spec fn goes_to_taker(played: Play, winner: Int, is_last: Bool, deal: Deal) -> Bool {
  stays = played.card.suit == :excuse and not is_last
  is_with_taker(if stays { played.player } else { winner }, deal)
}

// A side that keeps a card from a trick that it lost gives half a point for it.
spec fn half_points_from(
  played: Play,
  winner: Int,
  is_last: Bool,
  for_taker: Bool,
  deal: Deal,
) -> Int {
  has_card = goes_to_taker(played, winner, is_last, deal) == for_taker
  has_won = is_with_taker(winner, deal) == for_taker
  if has_card { worth(played.card) - Int(not has_won) } else { Int(has_won) }
}

spec fn brings_a_bout(
  played: Play,
  winner: Int,
  is_last: Bool,
  for_taker: Bool,
  deal: Deal,
) -> Bool {
  is_bout(played.card) and goes_to_taker(played, winner, is_last, deal) == for_taker
}

// The value.

// True if the score has the right four parts for its outcome and margin, and their sum.
spec fn values_the_deal(score: Score, tricks: [Trick], deal: Deal) -> Bool {
  times = match deal.contract {
    :petite => 1
    :garde => 2
    :garde_sans => 4
    :garde_contre => 6
  }

  contract = (25 + score.margin) * times
  handfuls = deal.handfuls.sum(handful => handful_bonus(handful))
  score.contract == (if score.is_made { contract } else { -contract })
    and score.petit_au_bout == petit_bonus(tricks, deal) * times
    and score.handfuls == (if score.is_made { handfuls } else { -handfuls })
    and score.slam == slam_bonus(tricks, deal)
    and score.value == score.contract + score.petit_au_bout + score.handfuls + score.slam
}

spec fn handful_bonus(handful: deals.Handful) -> Int {
  match handful.size {
    :single => 20
    :double => 30
    :triple => 40
  }
}

spec fn petit_bonus(tricks: [Trick], deal: Deal) -> Int {
  last = tricks.last() else return 0
  has_excuse_won = any played in last.plays {
    played.player == last.winner and played.card.suit == :excuse
  }

  is_in_last = holds_the_petit(last)
  is_in_one_before = tricks.size >= 2 and holds_the_petit(tricks[tricks.size - 2])
  if not (is_in_last or (has_excuse_won and is_in_one_before)) { return 0 }
  if is_with_taker(last.winner, deal) { 10 } else { -10 }
}

spec fn holds_the_petit(trick: Trick) -> Bool {
  any played in trick.plays { played.card.suit == :trumps and played.card.rank == 1 }
}

spec fn slam_bonus(tricks: [Trick], deal: Deal) -> Int {
  won_all = every trick in tricks { is_with_taker(trick.winner, deal) }
  lost_all = every trick in tricks { not is_with_taker(trick.winner, deal) }
  own = if won_all and deal.slam {
    400
  } else if won_all {
    200
  } else if deal.slam {
    -200
  } else {
    0
  }

  if lost_all and not won_all { own - 200 } else { own }
}

// True if each defender loses the value, a partner gains it, and the taker gets the balance.
spec fn shares_the_value(score: Score, deal: Deal) -> Bool {
  score.players.size == deal.hands.size
    and score.players.sum() == 0
    and every seat, share in score.players {
      seat + 1 == deal.taker
        or share == if is_with_taker(seat + 1, deal) { score.value } else { -score.value }
    }
}
