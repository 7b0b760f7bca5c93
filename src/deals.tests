import ./samples { card, pile, unshuffled }

fn verdict(deal: Deal) -> Text {
  deal.check_setup() catch fault { return "{fault}" }
  "fine"
}

test "three, four or five may play" {
  expect verdict(unshuffled(each(3, 4, 5))) == "fine"
  count = each(0, 2, 6)
  expect Deal {
    ..unshuffled(4),
    hands: List.filled(count, pile("1S")),
  }.check_setup() fails :player_count(_)
}

test "the dealer and the taker are at the table" {
  player = each(Int.min_value(), 0, 5, Int.max_value())
  expect verdict(Deal { ..unshuffled(4), dealer: player }) == "there's no player {player}"
  expect verdict(Deal { ..unshuffled(4), taker: player }) == "there's no player {player}"
}

test "each card is dealt once" {
  var deal = unshuffled(4)
  deal.dog[0] = card("KS")
  expect verdict(deal) == "KS was dealt twice"
  deal.dog.truncate(1)
  expect verdict(deal) == "the dog has 1 card, and should have 6"
  deal.hands[2].push(card("EX"))
  expect verdict(deal) == "hand 3 has 19 cards, and should have 18"
}

test "a card is called only if five play" {
  expect Deal { ..unshuffled(5), called: none }.check_setup() fails :missing_call
  expect verdict(Deal { ..unshuffled(5), called: card("QS") }) == "the taker may not call QS"
  expect verdict(Deal { ..unshuffled(4), called: card("KS") }) == "the taker may not call KS"
}

fn calls(hand: Str) -> Text {
  cards.listed(possible_calls(5, pile(hand)).filter_map(call => call))
}

test calls {
  "KS KH KD T14"                        => "KS KH KD KC"
  "QS QH QD QC"                         => "KS KH KD KC"
  "KS KH KD KC"                         => "QS KS QH KH QD KD QC KC"
  "KS KH KD KC QS QH QD QC"             => "NS QS KS NH QH KH ND QD KD NC QC KC"
  "KS KH KD KC QS QH QD QC NS NH ND NC" => "JS NS QS KS JH NH QH KH JD ND QD KD JC NC QC KC"
}

// Player 1 has the spades and 1H to 4H, player 4 has QC, KC and T1 to T16, and the dog the rest.
fn discarding(taker: Int, discard: Str) -> Text {
  verdict(Deal { ..unshuffled(4), taker, contract: :garde, discard: pile(discard) })
}

test discarding {
  1, "1S 2S 3S QS 1H 4H"  => "fine"
  1, "1S 2S 3S QS 1H"     => "the discard has 5 cards, and should have 6"
  1, "1S 2S 3S QS 1H 1H"  => "1H was discarded twice"
  1, "1S 2S 3S QS 1H 5H"  => "5H was discarded, but isn't in the taker's hand or the dog"
  1, "1S 2S 3S QS 1H KS"  => "KS was discarded, but a king or an oudler may not be"
  1, "1S 2S 3S QS 1H EX"  => "EX was discarded, but a king or an oudler may not be"
  1, "1S 2S 3S QS 1H T17" => "T17 was discarded while a plain card could have been"
  4, "QC T2 T3 T4 T5 T20" => "fine"
  4, "T2 T3 T4 T5 T6 T20" => "T20 was discarded while a plain card could have been"
  4, "QC T1 T3 T4 T5 T20" => "T1 was discarded, but a king or an oudler may not be"
  4, "QC T2 T3 T4 T5 T21" => "T21 was discarded, but a king or an oudler may not be"
}

test "nothing is discarded in a garde sans or a garde contre" {
  contract = each(Contract.garde_sans, :garde_contre)
  deal = Deal { ..unshuffled(4), contract, discard: pile("1S 2S 3S 4S 5S 6S") }
  expect verdict(deal) == "the discard has 6 cards, and should have 0"
}
