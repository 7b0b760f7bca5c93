import ./samples { unshuffled }

// Returns a garde sans in which player 2 has this many trumps. The Excuse is one of them.
fn with_trumps(players: PlayerCount, trumps: Size) -> Deal {
  size = hand_size(players)
  others = deck[size - trumps..78 - trumps]
  var hands = List.filled_by(players - 1, at => copy others[at * size..(at + 1) * size])
  hands.insert(1, deck[..size - trumps] + deck[78 - trumps..])
  Deal { ..unshuffled(players), hands, dog: copy others[(players - 1) * size..] }
}

fn fewest_trumps(players: PlayerCount, size: HandfulSize) -> Int? {
  List.filled_by(min(hand_size(players), 22) + 1, trumps => trumps).first_where(trumps => {
    deal = Deal { ..with_trumps(players, trumps), handfuls: [Handful { player: 2, size }] }
    verdict(deal) == "fine"
  })
}

test fewest_trumps {
  3, :single => 13
  3, :double => 15
  3, :triple => 18
  4, :single => 10
  4, :double => 13
  4, :triple => 15
  5, :single => 8
  5, :double => 10
  5, :triple => 13
}

// Player 2 has 9 trumps, and the dog has 6 more.
fn showing_with_dog(taker: Int, contract: Contract, size: HandfulSize) -> Text {
  deal = with_trumps(4, 9)
  small = deal.hands[taker - 1].filter(card => card.is_plain() and card.rank != cards.king)
  discard = copy small[..discard_size(4, contract)]
  verdict(Deal { ..deal, taker, contract, discard, handfuls: [Handful { player: 2, size }] })
}

test showing_with_dog {
  2, :petite, :triple       => "fine"
  2, :garde, :triple        => "fine"
  2, :garde, :single        => "fine"
  2, :garde_sans, :single   => "player 2 has too few trumps for a single handful"
  2, :garde_contre, :double => "player 2 has too few trumps for a double handful"
  3, :garde, :single        => "player 2 has too few trumps for a single handful"
}

// Only player 2 has the trumps for a handful.
fn showing(first: Int, second: Int) -> Text {
  handfuls = [first, second].map(player => Handful { player, size: :single })
  verdict(Deal { ..with_trumps(4, 15), handfuls })
}

test showing {
  2, 5  => "there's no player 5 to show a handful"
  6, 5  => "there's no player 5 to show a handful"
  5, 5  => "there's no player 5 to show a handful"
  1, 0  => "there's no player 0 to show a handful"
  2, -1 => "there's no player -1 to show a handful"
  5, 3  => "player 3 has too few trumps for a single handful"
  4, 1  => "player 1 has too few trumps for a single handful"
  2, 2  => "player 2 has more than one handful"
}

test "a fault in the discard comes before one in a handful" {
  deal = Deal {
    ..unshuffled(4),
    contract: :garde,
    handfuls: [Handful { player: 5, size: :single }],
  }

  expect verdict(deal) == "the discard has 0 cards, and should have 6"
}
