// The handfuls (poignées) of trumps that players may show before they play.

part of deals

// The sizes of a handful, from the smallest up.
pub table HandfulSize | bonus: Int {
  single              | 20
  double              | 30
  triple              | 40
}

pub data Handful { player: Int, size: HandfulSize }

// The trumps that a single, a double and a triple handful take.
table handful_trumps(players: PlayerCount) -> [Int; 3] {
  3    => [13, 15, 18]
  4    => [10, 13, 15]
  else => [8, 10, 13]
}

// Returns, for each player in turn, how many of the sizes of handful they have the trumps for.
pub fn Deal.sizes_held(self) -> List<Size> {
  require @is_seated()
  claim result.size == @hands.size and every held in result { held <= 3 }
  claim every handful: Handful { is_held(handful, result) == can_show(self, handful) }

  List.filled_by(@hands.size, seat => @sizes_held_by(seat + 1))
}

pub spec fn is_held(handful: Handful, sizes_held: [Size]) -> Bool {
  1 <= handful.player <= sizes_held.size and Int(handful.size) < sizes_held[handful.player - 1]
}

fn Deal.sizes_held_by(self, player: Int) -> Size {
  require @is_seated(), 1 <= player <= @hands.size
  claim result <= 3
  claim every size: HandfulSize {
    (Int(size) < result) == can_show(self, Handful { player, size })
  }

  var trumps = @hands[player - 1].count(card => not card.is_plain())
  if player == @taker and @contract.takes_dog { trumps += @dog.count(card => not card.is_plain()) }
  handful_trumps(@hands.size).count(needed => needed <= trumps)
}

fn Deal.check_handfuls(self) fails Fault {
  require @is_seated()
  claim succeeds == has_legal_handfuls(self)

  for handful in by_player(@handfuls) {
    player = handful.player
    if not 1 <= player <= @hands.size { fail :no_player_for_handful(player) }
    if @handfuls.count(other => other.player == player) > 1 { fail :second_handful(player) }
    if Int(handful.size) >= @sizes_held_by(player) { fail :too_few_trumps(handful) }
  }
}

fn by_player(handfuls: [Handful]) -> List<Handful> { handfuls.sorted_by(handful => handful.player) }

// The rest of this file restates the federation's rules for the claims, and shares no code with
// the functions above.

pub spec fn has_legal_handfuls(deal: Deal) -> Bool {
  deal.handfuls.all_distinct(handful => handful.player)
    and every handful in deal.handfuls { can_show(deal, handful) }
}

// The player is at the table and has the trumps, of which the Excuse is one. In a petite or a
// garde, the taker counts the hand and the dog together.
pub spec fn can_show(deal: Deal, handful: Handful) -> Bool {
  players = deal.hands.size
  if not 1 <= handful.player <= players { return false }

  has_dog = handful.player == deal.taker and deal.contract is :petite | :garde
  trumps =
    trumps_in(deal.hands[handful.player - 1]) + (if has_dog { trumps_in(deal.dog) } else { 0 })
  match handful.size {
    :single => trumps >= (if players == 3 { 13 } else if players == 4 { 10 } else { 8 })
    :double => trumps >= (if players == 3 { 15 } else if players == 4 { 13 } else { 10 })
    :triple => trumps >= (if players == 3 { 18 } else if players == 4 { 15 } else { 13 })
  }
}

spec fn trumps_in(pile: [Card]) -> Int { pile.count(card => card.suit is :trumps | :excuse) }

pub spec fn are_by_player(handfuls: [Handful]) -> Bool {
  every at in 0..handfuls.size {
    every earlier in 0..at { handfuls[earlier].player < handfuls[at].player }
  }
}
