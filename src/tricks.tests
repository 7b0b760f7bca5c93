import ./samples { card }

// Returns two tricks, of which player 2 wins the second before the Excuse is awarded.
fn last_winner(first_winner: Int, lead: Str, partner: Int?) -> Int {
  plays = [Play { player: 1, card: card(lead), was_forced: true }]
  var tricks = [Trick { plays, winner: first_winner }, Trick { plays, winner: 2 }]
  award_excuse(edit tricks, Sides { taker: 1, partner })
  tricks[1].winner
}

test last_winner {
  1, "EX", none => 1
  1, "2S", none => 2
  3, "EX", none => 2
  3, "EX", 3    => 1
  4, "EX", 3    => 2
}
