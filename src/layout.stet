// Lays out a replay's text. Who won, and what that's worth, is decided elsewhere.

import ./cards { Card }
import ./deals { Contract, Deal }
import ./scoring { Score }
import ./tricks { Play, Trick }

// Returns the hands, the play and the score, for a person to read.
pub fn text_of(deal: Deal, partner: Int?, tricks: [Trick], score: Score) -> Text {
  [
    opening(deal, partner),
    hand_lines(deal),
    trick_lines(tricks, deal.hands.size),
    count_lines(score),
    value_lines(score, deal.contract),
  ].join("\n")
}

fn opening(deal: Deal, partner: Int?) -> Text {
  slam = if deal.slam { ", and announced a slam" } else { "" }
  var text = "Player {deal.dealer} dealt. Player {deal.taker} took a {deal.contract.label}{slam}.\n"
  if deal.called is some(card) {
    outcome = if partner is some(player) { "with player {player}" } else { "alone" }
    text.add("The taker called {card}, and played {outcome}.\n")
  }

  for handful in deal.handfuls {
    text.add("Player {handful.player} showed a {handful.size.name} handful.\n")
  }

  text
}

const column_width = 10

fn hand_lines(deal: Deal) -> Text {
  var text = ""
  for at, hand in deal.hands { text.add(row(["Player {at + 1}", by_suit(hand)])) }
  text.add(row(["Dog", by_suit(deal.dog)]))
  if not deal.discard.is_empty() { text.add(row(["Discard", by_suit(deal.discard)])) }
  text
}

fn by_suit(pile: [Card]) -> Text {
  pile.chunks_by(card => card.suit).map(suit => cards.listed(suit)).join(" | ")
}

fn trick_lines(tricks: [Trick], players: Size) -> Text {
  var text = row(["Trick"] + List.filled_by(players, at => "Player {at + 1}") + ["Won by"])
  for at, trick in tricks {
    cells = trick.plays.sorted_by(played => played.player).map(played => cell(played, trick))
    text.add(row(["{at + 1}"] + cells + ["player {trick.winner}"]))
  }

  text + "\n> led    * the only legal card\n"
}

fn cell(played: Play, trick: Trick) -> Text {
  before = if played == trick.plays.first() { ">" } else { " " }
  after = if played.was_forced { "*" } else { "" }
  "{before}{played.card}{after}"
}

fn row(cells: [Text]) -> Text {
  "{cells.map(each => each.pad_end(column_width)).join("").trim_end()}\n"
}

fn count_lines(score: Score) -> Text {
  outcome = if score.is_made { "made" } else { "lost" }
  """
    The taker's side has {points(score.taker_half_points)}, and the defenders have {points(score.defense_half_points)}.
    With {score.oudlers.with_noun("oudler", "oudlers")}, it needed {score.target}, so the contract is {outcome} by {score.margin}.

    """
}

fn points(half_points: Int) -> Text {
  if half_points % 2 == 0 {
    (half_points / 2).with_noun("point", "points")
  } else {
    "{half_points / 2}.5 points"
  }
}

fn value_lines(score: Score, contract: Contract) -> Text {
  """
    Contract      {amount(score.contract)}   ({scoring.base_points} + {score.margin}) x {contract.multiplier}
    Petit au bout {amount(score.petit_au_bout)}
    Handfuls      {amount(score.handfuls)}
    Slam          {amount(score.slam)}
    Value         {amount(score.value)}

    Scores: {score.players.map(each => signed(each)).join(" ")}

    """
}

fn amount(number: Int) -> Text { signed(number).pad_start(5) }

fn signed(number: Int) -> Text {
  if number > 0 { "+{number}" } else { "{number}" }
}
