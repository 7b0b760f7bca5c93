import ./samples { card, unshuffled }

// Plays the deal out with each player's first legal card, which keeps the Excuse for last.
fn played_out(take deal: Deal) -> Deal {
  var table = Table(deal), plays = List<Card>()
  while table.legal_cards().first() is some(first) {
    next = copy first
    plays.push(next)
    table = table.after(next)
  }

  Deal { ..deal, plays }
}

// Player 4 has the Excuse and the 17 highest trumps.
fn slam_hand() -> Deal {
  var deal = unshuffled(4)
  deal.dog = cards.deck[54..60]
  deal.hands[3] = cards.deck[60..]
  deal
}

test "the Excuse wins the last trick of a slam, by the taker or by the defense" {
  taker = each(1, 4)
  tricks = of(played_out(Deal { ..slam_hand(), taker })).tricks
  expect tricks[17].plays[0] == Play { player: 4, card: card("EX"), was_forced: true }
  expect tricks.all(trick => trick.winner == 4)
}

// Returns two tricks, of which player 2 wins the second before the Excuse is awarded.
fn last_winner(first_winner: Int, lead: Str, partner: Int?) -> Int {
  plays = [Play { player: 1, card: card(lead), was_forced: true }]
  var tricks = [Trick { plays, winner: first_winner }, Trick { plays, winner: 2 }]
  award_excuse(edit tricks, 1, partner)
  tricks[1].winner
}

test last_winner {
  1, "EX", none => 1
  1, "2S", none => 2
  3, "EX", none => 2
  3, "EX", 3    => 1
  4, "EX", 3    => 2
}

fn calling(name: Str) -> Text {
  var deal = Deal { ..unshuffled(5), called: card(name) }
  swap(edit deal.hands[3][10], edit deal.dog[0])  // This puts KC in the dog.
  opening(deal, partner_of(deal)).lines()[1]
}

test calling {
  "KD" => "The taker called KD, and played with player 3."
  "KS" => "The taker called KS, and played alone."
  "KC" => "The taker called KC, and played alone."
}
