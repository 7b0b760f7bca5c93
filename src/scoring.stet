// Scores a deal that has been played out.

import ./cards { Card }
import ./deals { Deal }
import ./replay { Trick }

// The taker's side includes any partner.
pub data Score {
  // Each side's card points, doubled so that they're whole. 99 stands for 49.5 points.
  taker_half_points: Int,
  defense_half_points: Int,
  // The oudlers of the taker's side, and the points that it needed with that many.
  oudlers: Int,
  target: Int,
  // Whether it reached the target.
  is_made: Bool,
  // Its distance from the target, either way, rounded up to whole points.
  margin: Int,
}

type Side = takers | defenders

data Sides { taker: Int, partner: Int? }

fn Sides.of(self, player: Int) -> Side {
  if player == @taker or player == @partner { :takers } else { :defenders }
}

pub fn of(deal: Deal, partner: Int?, tricks: [Trick]) -> Score {
  sides = Sides { taker: deal.taker, partner }
  taken = takings_of(:takers, sides, deal, tricks)
  target = target_for(taken.oudlers)
  Score {
    taker_half_points: taken.half_points,
    defense_half_points: takings_of(:defenders, sides, deal, tricks).half_points,
    oudlers: taken.oudlers,
    target,
    is_made: taken.half_points >= 2 * target,
    margin: (taken.half_points - 2 * target).abs().ceil_div(2),
  }
}

table target_for(oudlers: Int) -> Int {
  0    => 56
  1    => 51
  2    => 41
  else => 36
}

data Takings { half_points: Int = 0, oudlers: Int = 0 }

fn Takings.add(edit self, card: Card) {
  @half_points += half_points_of(card)
  if card.is_oudler() { @oudlers += 1 }
}

fn half_points_of(card: Card) -> Int {
  if card.is_oudler() { return 9 }
  if card.is_trump() { return 1 }

  match card.rank {
    cards.king => 9
    cards.queen => 7
    cards.knight => 5
    cards.jack => 3
    else => 1
  }
}

fn takings_of(side: Side, sides: Sides, deal: Deal, tricks: [Trick]) -> Takings {
  var takings = Takings {}
  if (side == :defenders) == (deal.contract == :garde_contre) {
    for card in deal.set_aside() { takings.add(card) }
  }

  for at, trick in tricks {
    has_won = sides.of(trick.winner) == side
    for played in trick.plays {
      if played.card.is_excuse() and at < tricks.size - 1 {
        // Its player's side keeps it, and gives half a point to the winner's, which may be itself.
        if sides.of(played.player) == side {
          takings.add(played.card)
          takings.half_points -= 1
        }

        if has_won { takings.half_points += 1 }
      } else if has_won {
        takings.add(played.card)
      }
    }
  }

  takings
}
