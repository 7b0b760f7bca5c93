import ./samples { pile }

// Returns the cards of the hand that may be played.
fn legal(hand: Str, trick: Str, called: Card? = none) -> Text {
  held = pile(hand)
  cards.listed(held.filter(card => broken_duty(held, pile(trick), called, card) is none))
}

test legal {
  "2S KS 3H T4 EX", ""       => "2S KS 3H T4 EX"
  "2S KS 3H T4 EX", "5S"     => "2S KS EX"  // There's no duty to go higher in a plain suit.
  "2S KS 3H T4", "5S T1"     => "2S KS"
  "3H T4 T9", "5S"           => "T4 T9"
  "3H T4 T9 T12 EX", "5S T8" => "T9 T12 EX"
  "3H T4 T9", "5S T8 T10"    => "T4 T9"  // A player who can't go higher still has to trump.
  "3H T4 T9", "T8 2S"        => "T9"
  "3H 2D EX", "T8"           => "3H 2D EX"
  "3H 2D", "5S"              => "3H 2D"
  "2S 3H T4", "EX"           => "2S 3H T4"
  "2S 3H T4", "EX 9H"        => "3H"
  "2S T4 T9", "EX T5"        => "T9"
}

test "the first lead is in the called suit only if it's the called card" {
  expect legal("2S KS 3H T4", "", samples.card("KS")) == "KS 3H T4"
  expect legal("2S KS 3H T4", "", samples.card("KH")) == "2S KS T4"
}

fn duty(hand: Str, trick: Str, played: Str) -> Duty? {
  broken_duty(pile(hand), pile(trick), none, samples.card(played))
}

test duty {
  "2S T4", "5S", "3S"       => :hold_the_card
  "2S T4", "5S", "EX"       => :hold_the_card
  "2S T4", "5S", "T4"       => :follow_suit
  "2S T4 T9", "5S T8", "T4" => :follow_suit
  "2H T4", "5S", "2H"       => :play_a_trump
  "2H T4", "T5", "2H"       => :play_a_trump
  "T4 T9", "5S T8", "T4"    => :overtrump
}

fn winner(trick: Str) -> Size { winning_position(pile(trick)) }

test winner {
  "5S KH 10S 1S" => 2
  "JS NS 10S"    => 1
  "KS T1 QS EX"  => 1
  "KS T2 T21 T9" => 2
  "EX 1D KS"     => 1
}
