// Retells a legal deal, trick by trick.

import ./cards { Card }
import ./deals { Contract, Deal }
import ./play { Table }
import ./scoring { Score }
import ./typed

// One card of a trick. It was forced if no other card was legal.
pub data Play { player: Int, card: Card, was_forced: Bool }

// The plays are in order, so the first is the lead.
pub data Trick { plays: List<Play>, winner: Int }

pub data Replay {
  // The hands, the dog and the discard are in the deck's order, and the handfuls in the players'.
  deal: Deal,
  // The player who held the called card, or none if the taker played alone.
  partner: Int?,
  tricks: List<Trick>,
  // The hands, the play and the score, laid out for a person to read.
  text: Text,
  // The deal as it would be typed, which encodes to the same code.
  typed: Text,
  score: Score,
  // The number of the code's letter that was read as a D for an O, or as an O for a D, or none if
  // no letter was changed. It counts from 1, and skips spaces and dashes.
  changed_letter: Int?,
}

pub fn of(take deal: Deal) -> Replay {
  require deal.is_seated()
  proved require deal.is_complete() and deals.has_legal_setup(deal)
  claim result.deal == old deal
  claim retells(result.tricks, old deal)
  claim names_the_partner(result.partner, old deal) and names_the_winners(result.tricks, old deal)
  claim scoring.is_score_of(result.score, result.tricks, old deal)
  claim result.score.taker_half_points >= 0 and result.score.defense_half_points >= 0

  partner = partner_of(deal)
  tricks = tricks_of(deal, partner)
  score = scoring.of(deal, partner, tricks)
  played = "{opening(deal, partner)}\n{hand_lines(deal)}\n{trick_lines(tricks, deal.hands.size)}"
  text = "{played}\n{count_lines(score)}\n{value_lines(score, deal.contract)}"
  as_typed = typed.write(deal)
  Replay { deal, partner, tricks, text, typed: as_typed, score, changed_letter: none }
}

// Records that the code's letter with this number was read as `letter`, and says so in the text.
pub fn Replay.report_change(edit self, number: Int, letter: u8) {
  @changed_letter = number
  @text = "Letter {number} of the code was read as {Char(letter)}.\n{@text}"
}

fn partner_of(deal: Deal) -> Int? {
  claim if deals.has_legal_setup(deal) { names_the_partner(result, deal) }

  called = try deal.called
  holder = 1 + try deal.hands.find_where(hand => hand.has(called))
  if holder == deal.taker { none } else { holder }
}

fn tricks_of(deal: Deal, partner: Int?) -> List<Trick> {
  require deal.is_seated()
  proved require deal.is_complete()

  claim retells(result, deal)
  claim if names_the_partner(partner, deal) { names_the_winners(result, deal) }

  spec players = deal.hands.size
  spec start = Table(deal)
  var tricks = List<Trick>(), table = Table(deal)
  for trick in deal.plays.chunks(deal.hands.size) {
    invariant _rest.remaining() == deal.plays[tricks.size * players..].chunks(players).remaining()
    invariant table == play.table_after(start, deal.plays[..tricks.size * players])
    invariant table.hands.size == players and table.trick.is_empty()

    // Each trick so far has its own plays.
    invariant every at, told in tricks { tells_trick(told.plays, start, deal.plays, at * players) }
    invariant every at, told in tricks { told.winner == best_player(deal, at) }

    spec first = tricks.size * players
    prove first + players <= deal.plays.size and trick == deal.plays[first..first + players]
    var plays = List<Play>()
    for at, card in trick {
      invariant table == play.table_after(start, deal.plays[..first + at])
      invariant table.hands.size == players
        and table.trick.size == if at < players { at } else { 0 }
      invariant plays.size == at
        and every earlier, told in plays { tells(told, start, deal.plays, first + earlier) }

      plays.push(Play { player: table.seat() + 1, card, was_forced: table.legal_cards().size == 1 })
      table = table.after(card)
    }

    tricks.push(Trick { plays, winner: table.leader + 1 })
  }

  award_excuse(edit tricks, deal.taker, partner)
  tricks
}

// The Excuse wins the last trick if it's led by a side that has won all the others.
fn award_excuse(edit tricks: [Trick], taker: Int, partner: Int?) {
  require not tricks.is_empty(), not tricks[tricks.size - 1].plays.is_empty()
  claim tricks.size == (old tricks).size
    and every at, trick in tricks { trick.plays == (old tricks)[at].plays }

  last = tricks.size - 1
  lead = tricks[last].plays[0]
  leads_for_taker = lead.player == taker or lead.player == partner
  is_slam = tricks[..last].all(
    trick => (trick.winner == taker or trick.winner == partner) == leads_for_taker
  )
  if lead.card.is_excuse() and is_slam { tricks[last].winner = lead.player }
}

fn opening(deal: Deal, partner: Int?) -> Text {
  slam = if deal.slam { ", and announced a slam" } else { "" }
  var text = "Player {deal.dealer} dealt. Player {deal.taker} took a {deal.contract.label}{slam}.\n"
  if deal.called is some(card) {
    outcome = if partner is some(player) { "with player {player}" } else { "alone" }
    text.add("The taker called {card}, and played {outcome}.\n")
  }

  for handful in deal.handfuls {
    text.add("Player {handful.player} showed a {handful.size.name} handful.\n")
  }

  text
}

const column_width = 10

fn hand_lines(deal: Deal) -> Text {
  var text = ""
  for at, hand in deal.hands { text.add(row(["Player {at + 1}", by_suit(hand)])) }
  text.add(row(["Dog", by_suit(deal.dog)]))
  if not deal.discard.is_empty() { text.add(row(["Discard", by_suit(deal.discard)])) }
  text
}

fn by_suit(pile: [Card]) -> Text {
  pile.chunks_by(card => card.suit).map(suit => cards.listed(suit)).join(" | ")
}

fn trick_lines(tricks: [Trick], players: Size) -> Text {
  var text = row(["Trick"] + List.filled_by(players, at => "Player {at + 1}") + ["Won by"])
  for at, trick in tricks {
    cells = trick.plays.sorted_by(played => played.player).map(played => cell(played, trick))
    text.add(row(["{at + 1}"] + cells + ["player {trick.winner}"]))
  }

  text + "\n> led    * the only legal card\n"
}

fn cell(played: Play, trick: Trick) -> Text {
  before = if played == trick.plays.first() { ">" } else { " " }
  after = if played.was_forced { "*" } else { "" }
  "{before}{played.card}{after}"
}

fn row(cells: [Text]) -> Text {
  "{cells.map(each => each.pad_end(column_width)).join("").trim_end()}\n"
}

fn count_lines(score: Score) -> Text {
  outcome = if score.is_made { "made" } else { "lost" }
  """
    The taker's side has {points(score.taker_half_points)}, and the defenders have {points(score.defense_half_points)}.
    With {score.oudlers.with_noun("oudler", "oudlers")}, it needed {score.target}, so the contract is {outcome} by {score.margin}.

    """
}

fn points(half_points: Int) -> Text {
  if half_points % 2 == 0 {
    (half_points / 2).with_noun("point", "points")
  } else {
    "{half_points / 2}.5 points"
  }
}

fn value_lines(score: Score, contract: Contract) -> Text {
  """
    Contract      {amount(score.contract)}   ({scoring.base_points} + {score.margin}) x {contract.multiplier}
    Petit au bout {amount(score.petit_au_bout)}
    Handfuls      {amount(score.handfuls)}
    Slam          {amount(score.slam)}
    Value         {amount(score.value)}

    Scores: {score.players.map(each => signed(each)).join(" ")}

    """
}

fn amount(number: Int) -> Text { signed(number).pad_start(5) }

fn signed(number: Int) -> Text {
  if number > 0 { "+{number}" } else { "{number}" }
}

// True if the tricks have all of the deal's plays, in order, and each trick has one for each
// player.
pub spec fn retells(tricks: [Trick], deal: Deal) -> Bool {
  players = deal.hands.size
  deal.is_seated() and tricks.size * players == deal.plays.size and every at, trick in tricks {
    tells_trick(trick.plays, Table(deal), deal.plays, at * players)
  }
}

spec fn tells_trick(trick: [Play], start: Table, plays: [Card], first: Int) -> Bool {
  trick.size == start.hands.size
    and every at, told in trick { tells(told, start, plays, first + at) }
}

// True if it has the card at `at`, the player whose turn that was, and whether they had a choice.
spec fn tells(told: Play, start: Table, plays: [Card], at: Int) -> Bool {
  if not 0 <= at < plays.size { return false }

  table = play.table_after(start, plays[..at])
  told.card == plays[at]
    and told.player == table.seat() + 1
    and told.was_forced == (table.legal_cards().size == 1)
}

// True if the partner is the player, other than the taker, who was dealt the called card, and is
// none if there's no such player.
pub spec fn names_the_partner(partner: Int?, deal: Deal) -> Bool {
  every player: Int {
    (partner == player) == (player != deal.taker and was_called(player, deal))
  }
}

spec fn was_called(player: Int, deal: Deal) -> Bool {
  called = deal.called else return false
  1 <= player <= deal.hands.size and deal.hands[player - 1].has(called)
}

// True if each trick goes to the player of its best card, except that the Excuse wins the last one
// when it's led by a side that has won all the others.
pub spec fn names_the_winners(tricks: [Trick], deal: Deal) -> Bool {
  every at, trick in tricks {
    if at == tricks.size - 1 and trick.plays.first() is some(lead) and ends_a_slam(lead, at, deal) {
      trick.winner == lead.player
    } else {
      trick.winner == best_player(deal, at)
    }
  }
}

spec fn ends_a_slam(lead: Play, tricks_before: Int, deal: Deal) -> Bool {
  lead.card.suit == :excuse and every at in 0..tricks_before {
    best_player(deal, at) is some(winner) and are_allies(winner, lead.player, deal)
  }
}

// The player of a trick's best card is the one whose turn comes after that trick.
spec fn best_player(deal: Deal, trick: Int) -> Int? {
  played = (trick + 1) * deal.hands.size
  if not (deal.is_seated() and 0 <= played <= deal.plays.size) { return none }
  play.table_after(Table(deal), deal.plays[..played]).seat() + 1
}

pub spec fn are_allies(a: Int, b: Int, deal: Deal) -> Bool {
  (a == deal.taker or was_called(a, deal)) == (b == deal.taker or was_called(b, deal))
}
