test "the deck has 78 different cards, in order" {
  expect deck.size == 78
  expect Set.of(deck).size == 78
  expect in_order(deck.reversed()) == deck
}

test "every card is in the deck, and reads back from its name" (card: Card) {
  expect deck.has(card)
  expect parse("{card}") == card
  expect parse("{card}".lower_ascii()) == card
}

test "the cards have their usual names" {
  expect listed(deck[..15]) == "1S 2S 3S 4S 5S 6S 7S 8S 9S 10S JS NS QS KS 1H"
  expect listed(deck.filter(card => card.is_oudler())) == "T1 T21 EX"
  expect listed(deck.filter(card => card.is_plain() and card.rank == king)) == "KS KH KD KC"
}

test "a word that names no card is refused" {
  expect parse(each("", "S", "0S", "11S", "T0", "T22", "KT", "1EX", "KS ", "01S")) is none
}
