// A plain tarot player for the tests. It's written from the rules, and calls none of the library's.

import random { Rng }
import ./src/cards { Card, Suit }
import ./src/deals { Contract, Deal, Handful, HandfulSize }
import ./src/duties { Duty }

// One turn of a game, with each card that the player held and the duty that it would have broken.
pub data Turn { player: Int, options: List<(Card, Duty?)> }

pub data Game { deal: Deal, turns: List<Turn>, winners: List<Int> }

// Plays a game at random, in which a player who holds a handful usually shows one.
pub fn random_game(edit rng: Rng) -> Game {
  var game = game_without_handfuls(edit rng)
  for player in 1..=game.deal.hands.size {
    held = HandfulSize.all.filter(size => holds(game.deal, Handful { player, size }))
    if rng.choice(held) is some(size) and rng.below(4) > 0 {
      game.deal.handfuls.push(Handful { player, size })
    }
  }

  game
}

pub fn holds(deal: Deal, handful: Handful) -> Bool {
  var held = copy deal.hands[handful.player - 1]
  if handful.player == deal.taker and not deal.discard.is_empty() { held.extend(deal.dog) }
  needed = match handful.size {
    :single => [13, 10, 8]
    :double => [15, 13, 10]
    :triple => [18, 15, 13]
  }

  held.count(card => card.suit is :trumps | :excuse) >= needed[deal.hands.size - 3]
}

// Deals and plays a game at random. Some decks are barely shuffled, and some have their court
// cards together, which brings out long suits, trumps in the discard and the rarer calls.
pub fn game_without_handfuls(edit rng: Rng) -> Game {
  players = 3 + rng.below(3)
  dog_size = if players == 5 { 3 } else { 6 }
  size = (78 - dog_size) / players
  pack = shuffled_pack(edit rng)
  hands = List.filled_by(players, at => copy pack[at * size..(at + 1) * size])
  dog = copy pack[players * size..]

  dealer = 1 + rng.below(players)
  taker = 1 + rng.below(players)
  contract = Contract.all[rng.below(4)]
  slam = rng.below(4) == 0
  called = if players == 5 { rng.choice(callable(hands[taker - 1])) } else { none }

  var held = copy hands, discard = List<Card>()
  if contract is :petite | :garde {
    edit own = held[taker - 1]
    own.extend(dog)
    rng.shuffle(edit own)
    plain = own.filter(card => card.suit is not :trumps | :excuse and card.rank < 14)
    trumps = own.filter(card => card.suit == :trumps and 1 < card.rank < 21)
    discard = copy (plain + trumps)[..dog_size]
    own.retain(card => not discard.has(card))
  }

  var player = if slam { taker } else if dealer == players { 1 } else { dealer + 1 }
  var plays = List<Card>(), turns = List<Turn>(), winners = List<Int>()
  for _ in 0..size {
    var asked: Suit? = none, best: Card? = none, winner = 0
    for _ in 0..players {
      barred = if plays.is_empty() { called } else { none }
      hand = copy held[player - 1]
      options = hand.map(card => (card, offense(hand, asked, best, barred, card)))
      (card, _) = rng.choice(options.filter(option => option.1 is none)) else panic("no legal card")
      turns.push(Turn { player, options })
      plays.push(card)
      held[player - 1].retain(other => other != card)

      if card.suit != :excuse {
        if asked is none { asked = card.suit }
        if beats(card, best) { (best, winner) = (card, player) }
      }

      player = if player == players { 1 } else { player + 1 }
    }

    winners.push(winner)
    player = winner
  }

  // A side that has won every trick keeps the last one by leading the Excuse.
  with_taker = winners[..size - 1].count(
    winner => winner == taker or hands[winner - 1].any(card => card == called)
  )
  if plays[plays.size - players].suit == :excuse and (with_taker == 0 or with_taker == size - 1) {
    winners[size - 1] = winners[size - 2]
  }

  deal = Deal { dealer, taker, contract, slam, called, hands, dog, discard, plays, handfuls: [] }
  Game { deal, turns, winners }
}

fn shuffled_pack(edit rng: Rng) -> List<Card> {
  var pack = [Card { suit: :excuse, rank: 1 }]
    + List.filled_by(21, at => Card { suit: :trumps, rank: at + 1 })
  for suit in [Suit.spades, :hearts, :diamonds, :clubs] {
    for rank in 1..=14 { pack.push(Card { suit, rank }) }
  }

  style = rng.below(3)
  if style == 1 { pack.sort_by(card => (card.suit == :trumps, -card.rank)) }
  swaps = if style == 2 { 1000 } else { [0, 2, 20][rng.below(3)] }
  for _ in 0..swaps { pack.swap(rng.below(78), rng.below(78)) }
  cut = if rng.below(2) == 0 { 0 } else { rng.below(78) }
  pack[cut..] + pack[..cut]
}

fn callable(hand: [Card]) -> List<Card> {
  var calls = List<Card>()
  for rank in [14, 13, 12, 11] {
    four = [Suit.spades, :hearts, :diamonds, :clubs].map(suit => Card { suit, rank })
    calls.extend(four)
    if not four.all(card => hand.has(card)) { break }
  }

  calls
}

fn beats(card: Card, best: Card?) -> Bool {
  other = best else return true
  if card.suit == other.suit { card.rank > other.rank } else { card.suit == :trumps }
}

fn offense(hand: [Card], asked: Suit?, best: Card?, barred: Card?, card: Card) -> Duty? {
  if barred?.suit == card.suit and barred != card { return :avoid_called_suit }
  if asked is none or card.suit == :excuse { return none }

  following = hand.filter(held => held.suit == asked)
  trumps = hand.filter(held => held.suit == :trumps)
  if asked != :trumps and not following.is_empty() {
    return if following.has(card) { none } else { :follow_suit }
  }

  if not trumps.is_empty() and not trumps.has(card) { return :play_a_trump }
  higher = trumps.filter(trump => beats(trump, best))
  if not higher.is_empty() and not higher.has(card) { :overtrump } else { none }
}

// What a side has at the end. Halves are exact in a float.
pub data Count { points: F64, oudlers: Int }

fn is_with_taker(deal: Deal, player: Int) -> Bool {
  player == deal.taker or deal.hands[player - 1].any(card => card == deal.called)
}

fn is_oudler(card: Card) -> Bool { "{card}" is "T1" | "T21" | "EX" }

fn points_of(card: Card) -> F64 {
  if is_oudler(card) { return 4.5 }
  if card.suit == :trumps or card.rank <= 10 { 0.5 } else { F64(card.rank) - 9.5 }
}

// Gathers a side's cards as they'd be gathered at the table. A card of half a point is swapped for
// an Excuse that stays behind.
pub fn count(game: Game, for_taker: Bool) -> Count {
  deal = game.deal
  players = deal.hands.size
  var pile = List<Card>()
  if for_taker { pile.extend(deal.discard) }
  if deal.contract == (if for_taker { Contract.garde_sans } else { :garde_contre }) {
    pile.extend(deal.dog)
  }

  for at, winner in game.winners {
    if is_with_taker(deal, winner) == for_taker {
      pile.extend(deal.plays[at * players..(at + 1) * players])
    }
  }

  var change = 0.0
  if deal.plays[..deal.plays.size - players].find_where(card => card.suit == :excuse) is some(at) {
    is_ours = is_with_taker(deal, game.turns[at].player) == for_taker
    if is_ours and not pile.has(deal.plays[at]) {
      pile.push(deal.plays[at])
      change = -0.5
    } else if not is_ours and pile.has(deal.plays[at]) {
      pile.retain(card => card.suit != :excuse)
      change = 0.5
    }
  }

  var points = change
  for card in pile { points += points_of(card) }
  Count { points, oudlers: pile.count(card => is_oudler(card)) }
}

// Returns what the contract, the petit au bout, the handfuls and the slam are worth to the taker.
pub fn parts(game: Game) -> [Int; 4] {
  deal = game.deal
  times = [1, 2, 4, 6][Int(deal.contract)]
  taken = count(game, for_taker: true)
  over = taken.points - [56.0, 51.0, 41.0, 36.0][taken.oudlers]
  sign = if over >= 0.0 { 1 } else { -1 }
  contract = sign * (25 + (over.abs().ceil().to_int() else panic("it's small"))) * times

  // A player who led the Excuse can have won the trick only with it.
  players = deal.hands.size
  last_lead = deal.plays.size - players
  won = game.winners.map(winner => is_with_taker(deal, winner))
  is_excuse_slam =
    deal.plays[last_lead].suit == :excuse and game.turns[last_lead].player == game.winners.last()
  end = deal.plays.last_items(if is_excuse_slam { 2 * players } else { players })
  var petit = 0
  if end.any(card => "{card}" == "T1") {
    petit = if won.last() == true { 10 } else { -10 }
  }

  var slam = 0
  if not won.has(false) { slam += 200 }
  if not won.has(true) { slam -= 200 }
  if deal.slam {
    slam += if won.has(false) { -200 } else { 200 }
  }

  [contract, petit * times, sign * deal.handfuls.sum(handful => 20 + 10 * Int(handful.size)), slam]
}

// Each defender pays the value to the taker, who passes one such payment on to a partner.
pub fn scores(game: Game) -> List<Int> {
  deal = game.deal
  value = parts(game).sum()
  var totals = List.filled(deal.hands.size, 0)
  for player in 1..=deal.hands.size {
    paid = if is_with_taker(deal, player) { -value } else { value }
    totals[player - 1] -= paid
    totals[deal.taker - 1] += paid
  }

  totals
}
