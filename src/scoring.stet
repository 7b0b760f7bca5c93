// Scores a deal that has been played out.

part scoring_rules, scoring_proof

import ./cards { Card }
import ./deals { Deal }
import ./piles
import ./play
import ./sides { Side, Sides, are_sides_of, is_with_taker }
import ./tricks { Play, Trick, retells }

// The taker's side includes any partner.
pub data Score {
  // Each side's card points, doubled so that they're whole. 99 stands for 49.5 points.
  taker_half_points: Int,
  defense_half_points: Int,
  // The oudlers of the taker's side, and the points that it needed with that many.
  oudlers: Int,
  target: Int,
  // Whether it reached the target.
  is_made: Bool,
  // Its distance from the target, either way, rounded up to whole points.
  margin: Int,
  // The four parts of the deal's value, as the taker's side sees them, and then their sum.
  contract: Int,
  petit_au_bout: Int,
  handfuls: Int,
  slam: Int,
  value: Int,
  // Each player's score, in seat order.
  players: List<Int>,
}

pub fn of(deal: Deal, sides: Sides, tricks: [Trick]) -> Score {
  require deal.is_seated(), tricks.size >= 2
  proved require deal.is_complete() and retells(tricks, deal)
  proved require are_sides_of(sides, deal) and sides.taker == deal.taker
  claim is_score_of(result, tricks, deal)
  claim result.taker_half_points >= 0 and result.defense_half_points >= 0

  taken = takings_of(:takers, sides, deal, tricks)
  target = target_for(taken.oudlers)
  is_made = taken.half_points >= 2 * target
  margin = (taken.half_points - 2 * target).abs().ceil_div(2)

  winners: Side = if is_made { :takers } else { :defenders }
  contract = winners.sign * (base_points + margin) * deal.contract.multiplier
  petit_au_bout = petit_points(sides, tricks) * deal.contract.multiplier
  handfuls = winners.sign * deal.handfuls.sum(handful => handful.size.bonus)
  slam = slam_points(sides, tricks, deal.slam)
  value = contract + petit_au_bout + handfuls + slam

  Score {
    taker_half_points: taken.half_points,
    defense_half_points: takings_of(:defenders, sides, deal, tricks).half_points,
    oudlers: taken.oudlers,
    target,
    is_made,
    margin,
    contract,
    petit_au_bout,
    handfuls,
    slam,
    value,
    players: shares_of(value, sides, deal.hands.size),
  }
}

pub const base_points = 25

table target_for(oudlers: Int) -> Int {
  0    => 56
  1    => 51
  2    => 41
  else => 36
}

data Takings { half_points: Int = 0, oudlers: Int = 0 }

// Returns all that a side has at the end, from the unplayed cards and from each trick.
fn takings_of(side: Side, sides: Sides, deal: Deal, tricks: [Trick]) -> Takings {
  spec for_taker = side == :takers
  proved require are_sides_of(sides, deal) and deal.is_complete() and retells(tricks, deal)
  claim result.half_points == half_points_for(for_taker, tricks, deal)
  claim result.oudlers == oudlers_for(for_taker, tricks, deal)
  claim result.could_be_from(deal.dog.size + tricks.size * deals.max_players)

  var takings = unplayed_takings(side, deal)
  spec aside = takings
  for at, trick in tricks {
    // So far there are the unplayed cards, which are as many as the dog's, and `at` tricks.
    invariant takings.could_be_from(deal.dog.size + at * deals.max_players)
    invariant takings.half_points == aside.half_points + half_points_by(at, for_taker, tricks, deal)
    invariant takings.oudlers == aside.oudlers + oudlers_by(at, for_taker, tricks, deal)

    share = trick_takings(side, sides, trick, is_last: at == tricks.size - 1)
    takings.half_points += share.half_points
    takings.oudlers += share.oudlers
  }

  takings
}

// The defenders keep the dog in a garde contre. Otherwise the taker keeps it, or the discard.
fn unplayed_takings(side: Side, deal: Deal) -> Takings {
  keepers: Side = if deal.contract == :garde_contre { :defenders } else { :takers }
  if side != keepers { return Takings {} }

  pile = deal.set_aside()
  Takings {
    half_points: pile.sum(card => half_points_of(card)),
    oudlers: pile.count(card => card.is_oudler()),
  }
}

fn trick_takings(side: Side, sides: Sides, trick: Trick, is_last: Bool) -> Takings {
  winners = sides.of(trick.winner)
  Takings {
    half_points: trick.plays.sum(played => half_points_to(side, played, winners, is_last, sides)),
    oudlers: trick.plays.count(
      played => played.card.is_oudler() and keepers_of(played, winners, is_last, sides) == side
    ),
  }
}

// A trick's winners keep its cards, but before the last trick, the Excuse stays with its player.
fn keepers_of(played: Play, winners: Side, is_last: Bool, sides: Sides) -> Side {
  if played.card.is_excuse() and not is_last { sides.of(played.player) } else { winners }
}

// A side that keeps the Excuse from a trick that it lost gives the winners half a point for it.
fn half_points_to(side: Side, played: Play, winners: Side, is_last: Bool, sides: Sides) -> Int {
  keepers = keepers_of(played, winners, is_last, sides)
  given = if keepers == winners { 0 } else { 1 }
  if side == keepers { half_points_of(played.card) - given } else { given }
}

fn half_points_of(card: Card) -> Int {
  claim result == worth(card)

  if card.is_oudler() { return 9 }
  if card.is_trump() { return 1 }

  match card.rank {
    cards.king => 9
    cards.queen => 7
    cards.knight => 5
    cards.jack => 3
    else => 1
  }
}

const petit = Card { suit: :trumps, rank: 1 }

// Returns the points for the petit au bout, before they're multiplied.
fn petit_points(sides: Sides, tricks: [Trick]) -> Int {
  require tricks.size >= 2
  claim every deal: Deal {
    if are_sides_of(sides, deal) { result == petit_bonus(tricks, deal) }
  }

  last = tricks[tricks.size - 1]
  has_excuse_won =
    last.plays.any(played => played.card.is_excuse() and played.player == last.winner)
  is_at_the_end = has_petit(last) or (has_excuse_won and has_petit(tricks[tricks.size - 2]))
  if is_at_the_end { 10 * sides.of(last.winner).sign } else { 0 }
}

fn has_petit(trick: Trick) -> Bool { trick.plays.any(played => played.card == petit) }

fn slam_points(sides: Sides, tricks: [Trick], is_announced: Bool) -> Int {
  claim every deal: Deal {
    if are_sides_of(sides, deal) and deal.slam == is_announced {
      result == slam_bonus(tricks, deal)
    }
  }

  if tricks.all(trick => sides.of(trick.winner) == :takers) {
    return if is_announced { 400 } else { 200 }
  }

  missed = if is_announced { -200 } else { 0 }
  if tricks.all(trick => sides.of(trick.winner) == :defenders) { missed - 200 } else { missed }
}

// Everyone but the taker gains or loses the value, and the taker gets the balance.
fn shares_of(value: Int, sides: Sides, players: Size) -> List<Int> {
  require 1 <= sides.taker <= players <= deals.max_players
  proved require value.abs() < 1 << 60

  var shares = List.filled_by(players, seat => sides.of(seat + 1).sign * value)
  shares[sides.taker - 1] = 0
  shares[sides.taker - 1] = -shares.sum()
  shares
}
