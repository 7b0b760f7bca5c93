import ./cards { Card }
import ./play { Table }
import ./samples { card, pile, unshuffled }
import ./tricks { Play }

// Plays the deal out with each player's first legal card, which keeps the Excuse for last.
fn played_out(take deal: Deal) -> Deal {
  var table = Table(deal), plays = List<Card>()
  while table.legal_cards().first() is some(first) {
    next = copy first
    plays.push(next)
    table = table.after(next)
  }

  Deal { ..deal, plays }
}

// Player 4 has the Excuse and the 17 highest trumps.
fn slam_hand() -> Deal {
  var deal = unshuffled(4)
  deal.dog = cards.deck[54..60]
  deal.hands[3] = cards.deck[60..]
  deal
}

test "the Excuse wins the last trick of a slam, by the taker or by the defense" {
  taker = each(1, 4)
  tricks = of(played_out(Deal { ..slam_hand(), taker })).tricks
  expect tricks[17].plays[0] == Play { player: 4, card: card("EX"), was_forced: true }
  expect tricks.all(trick => trick.winner == 4)
}

test "the Excuse wins the last trick of a slam that the taker and the partner shared" {
  // Player 5 takes, and has the Excuse and the 13 highest trumps. Player 1 leads the called king.
  deal = Deal {
    ..unshuffled(5),
    taker: 5,
    called: card("KS"),
    hands: [
      pile("KS 1H 2H 3H 4H 5H 6H 7H 8H 9H 10H JH NH QH KH"),
      pile("1S 1D 2D 3D 4D 5D 6D 7D 8D 9D 10D JD ND QD KD"),
      pile("2S 1C 2C 3C 4C 5C 6C 7C 8C 9C 10C JC NC QC KC"),
      pile("3S 5S 6S 7S 8S 9S 10S JS NS QS T1 T2 T3 T4 T5"),
      pile("4S T9 T10 T11 T12 T13 T14 T15 T16 T17 T18 T19 T20 T21 EX"),
    ],
    dog: pile("T6 T7 T8"),
  }

  tricks = of(played_out(deal)).tricks
  expect tricks[14].plays[0].card == card("EX")
  expect tricks.map(trick => trick.winner) == [1] + List.filled(14, 5)
}

fn calling(name: Str) -> Text {
  var deal = Deal { ..unshuffled(5), called: card(name) }
  swap(edit deal.hands[3][10], edit deal.dog[0])  // This puts KC in the dog.
  of(played_out(deal)).text.lines()[1]
}

test calling {
  "KD" => "The taker called KD, and played with player 3."
  "KS" => "The taker called KS, and played alone."
  "KC" => "The taker called KC, and played alone."
}
