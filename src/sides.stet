// Says who plays with the taker, and who defends.

import ./deals { Deal }

// A deal's value is seen from the taker's side, so what the defenders gain counts against it.
pub table Side | sign: Int {
  takers       | 1
  defenders    | -1
}

// The partner is the player who held the called card, or none if the taker played alone.
pub data Sides { taker: Int, partner: Int? }

pub fn Sides.new(deal: Deal) -> Sides {
  claim if deals.has_legal_setup(deal) {
    names_the_partner(result.partner, deal) and are_sides_of(result, deal)
  }

  Sides { taker: deal.taker, partner: partner_of(deal) }
}

fn partner_of(deal: Deal) -> Int? {
  claim if deals.has_legal_setup(deal) { names_the_partner(result, deal) }

  called = try deal.called
  holder = 1 + try deal.hands.find_where(hand => hand.has(called))
  if holder == deal.taker { none } else { holder }
}

pub fn Sides.of(self, player: Int) -> Side {
  if player == @taker or player == @partner { :takers } else { :defenders }
}

// True if `Sides.of` agrees with the rules below. It ties the two together for the proofs.
pub spec fn are_sides_of(sides: Sides, deal: Deal) -> Bool {
  every player: Int { (sides.of(player) == :takers) == is_with_taker(player, deal) }
}

// The rest of this file restates the federation's rules for the claims, and shares no code with
// the functions above.

// True if the partner is the player, other than the taker, who was dealt the called card, and is
// none if there's no such player.
pub spec fn names_the_partner(partner: Int?, deal: Deal) -> Bool {
  every player: Int {
    (partner == player) == (player != deal.taker and was_called(player, deal))
  }
}

spec fn was_called(player: Int, deal: Deal) -> Bool {
  called = deal.called else return false
  1 <= player <= deal.hands.size and deal.hands[player - 1].has(called)
}

pub spec fn is_with_taker(player: Int, deal: Deal) -> Bool {
  player == deal.taker or was_called(player, deal)
}

pub spec fn are_allies(a: Int, b: Int, deal: Deal) -> Bool {
  is_with_taker(a, deal) == is_with_taker(b, deal)
}
