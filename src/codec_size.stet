// Proves that a deal's number is small enough to be written in letters. It's less than the product
// of its choices' counts, and each stage of the game has a limit on its share of that product.

part of codec

// No deal's number reaches this, and any number below it fits in 100 letters.
pub spec fn number_limit() -> Int { 1 << 455 }

// The ways to deal the first `hands` hands from a pool.
spec fn dealings(pool: Int, size: Int, hands: Int) -> Int {
  if hands <= 0 { return 1 }
  dealings(pool, size, hands - 1) * subsets.choose(pool - (hands - 1) * size, size)
}

// The ways to play the last `left` cards if a player could play any card of their hand.
spec fn playings(players: Int, left: Int) -> Int {
  require players > 0
  claim result >= 1

  if left <= 0 { 1 } else { (left + players - 1) / players * playings(players, left - 1) }
}

spec fn counts_hands(choices: [Choice], pool: Int, size: Int) -> Bool {
  every at, choice in choices { choice.count == subsets.choose(pool - at * size, size) }
}

// True if no card had more options than its player had cards, when `left` were still to be played.
spec fn counts_plays(choices: [Choice], left: Int, players: Int) -> Bool {
  players > 0
    and every at, choice in choices { choice.count <= (left - at + players - 1) / players }
}

// A player shows no handful, or one of the three sizes.
spec fn counts_handfuls(choices: [Choice]) -> Bool {
  every choice in choices { choice.count <= 4 }
}

proof fn hands_are_limited(choices: [Choice], pool: Int, size: Int) {
  require counts_hands(choices, pool, size)
  claim combinations(choices) == dealings(pool, size, choices.size)

  if not choices.is_empty() {
    last = choices.size - 1
    hands_are_limited(choices[..last], pool, size)
    number.combinations_multiply(choices[..last], [choices[last]])
  }
}

proof fn plays_are_limited(choices: [Choice], players: Int) {
  require counts_plays(choices, choices.size, players)
  claim combinations(choices) <= playings(players, choices.size)

  if not choices.is_empty() { plays_are_limited(choices[1..], players) }
}

proof fn handfuls_are_limited(choices: [Choice]) {
  require counts_handfuls(choices)
  claim combinations(choices) <= 4.power(choices.size)

  if not choices.is_empty() { handfuls_are_limited(choices[1..]) }
}

// The cards can be dealt and played in at most 78! ways, since each is another order of the deck.
proof fn cards_are_limited(players: PlayerCount) {
  spec count = deals.play_count(players)
  claim subsets.choose(78, deals.dog_size(players))
      * dealings(count, deals.hand_size(players), players) * playings(players, count)
    < 1 << 380
}

// The bidding takes at most 10 bits, the call and the discard 35, the cards 380, and the handfuls
// 10.
proof fn deal_is_limited(
  deal: Deal,
  bidding: [Choice],
  dealing: [Choice],
  taking: [Choice],
  playing: [Choice],
  showing: [Choice],
) {
  require deal.is_seated()

  spec players = deal.hands.size

  require combinations(bidding) < 1 << 10, combinations(taking) < 1 << 35
  require dealing.size == players + 1,
    dealing[0].count == subsets.choose(78, deals.dog_size(players))
  require counts_hands(dealing[1..], deals.play_count(players), deals.hand_size(players))
  require playing.size == deals.play_count(players), counts_plays(playing, playing.size, players)
  require showing.size == players, counts_handfuls(showing)

  claim number.packed(bidding + (dealing + (taking + (playing + showing)))) < number_limit()

  hands_are_limited(dealing[1..], deals.play_count(players), deals.hand_size(players))
  plays_are_limited(playing, players)
  cards_are_limited(players)
  prove combinations(dealing) * combinations(playing) < 1 << 380
  handfuls_are_limited(showing)
  prove combinations(showing) <= 1 << 10
  prove combinations(dealing) * combinations(playing) * combinations(showing) < 1 << 390
  prove combinations(dealing) * combinations(playing) * combinations(showing) * combinations(taking)
    < 1 << 425
  number.combinations_multiply(playing, showing)
  number.combinations_multiply(taking, playing + showing)
  number.combinations_multiply(dealing, taking + (playing + showing))
  number.combinations_multiply(bidding, dealing + (taking + (playing + showing)))
}
