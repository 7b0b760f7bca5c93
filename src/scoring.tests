import ./samples { pile }

// Player 1 takes alone, and leads to the trick.
fn trick_of(names: Str, winner: Int) -> Trick {
  played = pile(names)
  plays =
    List.filled_by(played.size, at => Play { player: at + 1, card: played[at], was_forced: true })
  Trick { plays, winner }
}

const alone = Sides { taker: 1, partner: none }

fn petit_in(before: Str, last: Str, last_winner: Int) -> Int {
  petit_points(alone, [trick_of(before, 1), trick_of(last, last_winner)])
}

test petit_in {
  "KS 1S 2S", "T1 3S 4S", 1 => 10
  "KS 1S 2S", "T1 T2 4S", 2 => -10
  "KS 1S 2S", "T2 T1 4S", 1 => 10
  "T1 1S 2S", "T2 3S 4S", 1 => 0
  "T1 1S 2S", "EX 3S 4S", 1 => 10
  "T2 T1 2S", "EX 3S 4S", 1 => 10
  "KS 1S 2S", "EX T1 4S", 1 => 10
  "T1 1S 2S", "EX 3S 4S", 3 => 0
  "T1 1S 2S", "KS EX 4S", 1 => 0
}
