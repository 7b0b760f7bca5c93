// What a replay says of the deal and its play.

import random
import ../model
import ../src/cards { Card }
import ../src/samples
import ../tarot { card_name, decode, encode, encode_deal }
import ./helpers { five_code, same_cards }

const five_replay: [u8] = embed "golden/five.replay"

test "the replay is laid out for reading" {
  shown = decode(five_code)
  expect shown.text.bytes == five_replay
}

test "the replay says who dealt, who took what, the partner and the handfuls" (seed: Int) {
  var rng = random.new(seed)
  deal = model.random_game(edit rng).deal
  shown = decode(encode_deal(deal))
  lines = shown.text.lines()
  contract = deal.contract.name.replace("_", " ")
  ending = if deal.slam { ", and announced a slam." } else { "." }
  expect lines[0] == "Player {deal.dealer} dealt. Player {deal.taker} took a {contract}{ending}"

  var partner: Int? = none
  for at, hand in deal.hands {
    if at + 1 != deal.taker and hand.any(card => card == deal.called) { partner = at + 1 }
  }

  expect shown.partner == partner
  call: List<Text> = match (deal.called, partner) {
    (none, _) => []
    (some(card), none) => ["The taker called {card}, and played alone."]
    (some(card), some(player)) => ["The taker called {card}, and played with player {player}."]
  }

  handfuls = deal.handfuls.map(each => "Player {each.player} showed a {each.size.name} handful.")
  expect shown.text.cut_text("\n\n").0 == ([Text(lines[0])] + call + handfuls).join("\n")
}

test "the replay says who played each card, and whether it was forced" (seed: Int) {
  var rng = random.new(seed)
  game = model.random_game(edit rng)
  code = encode_deal(game.deal)
  shown = decode(code)
  expect encode(shown.typed) == code

  plays = shown.tricks.flat_map(trick => trick.plays)
  expect plays.map(played => played.card) == game.deal.plays
  for at, turn in game.turns {
    expect plays[at].player == turn.player
    expect plays[at].was_forced == (turn.options.count(option => option.1 is none) == 1)
  }

  for at in 1..shown.tricks.size {
    expect shown.tricks[at - 1].winner == shown.tricks[at].plays[0].player
  }
}

// Returns the cards that the replay's text lists after this title.
fn shown_pile(text: Str, title: Str) -> List<Card> {
  line = text.lines().first_where(each => each.starts_with("{title}  ")) else return []
  line[title.size..].replace("|", " ").words().map(name => samples.card(name))
}

test "the replay's text has every pile, each card under its player, and each winner" (seed: Int) {
  var rng = random.new(seed)
  game = model.random_game(edit rng)
  shown = decode(encode_deal(game.deal))
  for at, hand in game.deal.hands {
    expect same_cards(shown_pile(shown.text, "Player {at + 1}"), hand)
  }

  expect same_cards(shown_pile(shown.text, "Dog"), game.deal.dog)
  expect same_cards(shown_pile(shown.text, "Discard"), game.deal.discard)
  expect shown.tricks.map(trick => trick.winner) == game.winners

  players = game.deal.hands.size
  rows = shown.text.lines()
    .filter(line => line.get(0) is some('1'..='9'))
    .map(line => line.words().list())
  expect rows.size == game.winners.size
  for at, row in rows {
    expect row[0] == "{at + 1}" and row[players + 1..].join(" ") == "player {game.winners[at]}"
  }

  for at, turn in game.turns {
    lead = if at % players == 0 { ">" } else { "" }
    forced = if turn.options.count(option => option.1 is none) == 1 { "*" } else { "" }
    expect rows[at / players][turn.player] == "{lead}{game.deal.plays[at]}{forced}"
  }
}

test "a card's name is the one that's typed" {
  names = "1S 10H JD NC QS KH T1 T21 EX"
  expect samples.pile(names).map(card => card_name(card)).join(" ") == names
}
