import ./samples { card, pile, unshuffled }

test "the player after the dealer leads, unless the taker announced a slam" {
  deal = Deal { ..unshuffled(4), taker: 2 }
  expect Table(Deal { ..deal, dealer: 4 }).seat() == 0
  expect Table(Deal { ..deal, dealer: 2 }).seat() == 2
  expect Table(Deal { ..deal, dealer: 2, slam: true }).seat() == 1
}

test "a taker who picks up the dog plays its cards, but not the discard" {
  deal = Deal { ..unshuffled(4), contract: :petite, discard: pile("1S 2S 3S 4S 5S 6S") }
  expect cards.listed(Table(deal).legal_cards())
    == "7S 8S 9S 10S JS NS QS KS 1H 2H 3H 4H T17 T18 T19 T20 T21 EX"
}

fn verdict(players: deals.PlayerCount, plays: Str) -> Text {
  check(Table(unshuffled(players)), pile(plays)) catch refusal { return "{refusal}" }
  "fine"
}

// Of four players, the first has the spades and 1H to 4H, the second 5H to 8D, the third 9D to NC,
// and the last QC, KC and T1 to T16.
test verdict {
  4, "1H KH 1C T1  KC 1S 5H 2C" => "fine"
  4, "1H 1D"                    => "trick 1: player 2 played 1D, but had to follow suit"
  4, "1H KH 1C KC"              => "trick 1: player 4 played KC, but had to play a trump"
  4, "1H KH 1C T1  2H"          => "trick 2: player 4 played 2H, but had to play a card from their own hand"
  4, "1H KH 1C T1  T1"          => "trick 2: player 4 played T1, but had to play a card from their own hand"
  4, "1H KH 1C T1  KC 1S 5H 9D" => "trick 2: player 3 played 9D, but had to follow suit"
  5, "1H"                       => "trick 1: player 1 played 1H, but had to keep out of the called suit on the first lead"
  5, "1S 2H 3D T1 T5"           => "fine"
}

test "a trump has to go higher if it can" {
  var deal = unshuffled(5)
  swap(edit deal.hands[3][14], edit deal.hands[4][5])  // Player 4 gets T10, and player 5 T4.
  expect check(Table(deal), pile("1S 2H 3D T10 T9")) fails IllegalPlay {
    trick: 1,
    player: 5,
    duty: :overtrump,
    ..,
  }
}

test "only the first lead has to keep out of the called suit" {
  table = Table(Deal { ..unshuffled(5), called: card("KC") })
  expect check(table, pile("1S 2H 3D T1 T5  T6 2S 3H 1C T2")) succeeds
  expect table.after(card("1S")).called is none
}
