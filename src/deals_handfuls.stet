// The handfuls (poignées) of trumps that players may show before they play.

part of deals

// The sizes of a handful, from the smallest up.
pub table HandfulSize | bonus: Int {
  single              | 20
  double              | 30
  triple              | 40
}

pub data Handful { player: Int, size: HandfulSize }

// The trumps that a single, a double and a triple handful take.
table handful_trumps(players: PlayerCount) -> [Int; 3] {
  3    => [13, 15, 18]
  4    => [10, 13, 15]
  else => [8, 10, 13]
}

// What a player with enough trumps may show: no handful, or one of any size.
const all_handful_options: List<HandfulSize?> = [none, :single, :double, :triple]

// Returns what each player in turn may show.
pub fn Deal.handful_options(self) -> List<[HandfulSize?]> {
  require @is_seated()
  claim result.size == @hands.size and every options in result { are_handful_options(options) }
  claim every handful: Handful { is_an_option(handful, result) == can_show(self, handful) }

  List.filled_by(@hands.size, seat => @handful_options_of(seat + 1))
}

// Returns none, for no handful, and then each size that the player has the trumps for.
fn Deal.handful_options_of(self, player: Int) -> [HandfulSize?] {
  require @is_seated(), 1 <= player <= @hands.size
  claim are_handful_options(result)
  claim every size: HandfulSize { result.has(size) == can_show(self, Handful { player, size }) }

  var trumps = @hands[player - 1].count(card => not card.is_plain())
  if player == @taker and @contract.takes_dog { trumps += @dog.count(card => not card.is_plain()) }
  all_handful_options[..1 + handful_trumps(@hands.size).count(needed => needed <= trumps)]
}

// Returns the size of the player's handful, or none if they showed none.
pub fn size_shown_by(player: Int, handfuls: [Handful]) -> HandfulSize? {
  handfuls.first_where(handful => handful.player == player)?.size
}

fn Deal.check_handfuls(self) fails Fault {
  require @is_seated()
  claim succeeds == has_legal_handfuls(self)

  for handful in by_player(@handfuls) {
    player = handful.player
    if not 1 <= player <= @hands.size { fail :no_player_for_handful(player) }
    if @handfuls.count(other => other.player == player) > 1 { fail :second_handful(player) }
    if not @handful_options_of(player).has(handful.size) { fail :too_few_trumps(handful) }
  }
}

fn by_player(handfuls: [Handful]) -> List<Handful> { handfuls.sorted_by(handful => handful.player) }

// The rest of this file restates the federation's rules for the claims, and shares no code with
// the functions above.

pub spec fn has_legal_handfuls(deal: Deal) -> Bool {
  deal.handfuls.all_distinct(handful => handful.player)
    and every handful in deal.handfuls { can_show(deal, handful) }
}

// The player is at the table and has the trumps, of which the Excuse is one. In a petite or a
// garde, the taker counts the hand and the dog together.
pub spec fn can_show(deal: Deal, handful: Handful) -> Bool {
  players = deal.hands.size
  if not 1 <= handful.player <= players { return false }

  has_dog = handful.player == deal.taker and deal.contract is :petite | :garde
  trumps =
    trumps_in(deal.hands[handful.player - 1]) + (if has_dog { trumps_in(deal.dog) } else { 0 })
  match handful.size {
    :single => trumps >= (if players == 3 { 13 } else if players == 4 { 10 } else { 8 })
    :double => trumps >= (if players == 3 { 15 } else if players == 4 { 13 } else { 10 })
    :triple => trumps >= (if players == 3 { 18 } else if players == 4 { 15 } else { 13 })
  }
}

spec fn trumps_in(pile: [Card]) -> Int { pile.count(card => card.suit is :trumps | :excuse) }

pub spec fn are_by_player(handfuls: [Handful]) -> Bool {
  every at in 0..handfuls.size {
    every earlier in 0..at { handfuls[earlier].player < handfuls[at].player }
  }
}

// True if these are no handful, and then some sizes from the smallest up. Codes number a player's
// options in that order, so it must never change.
pub spec fn are_handful_options(options: [HandfulSize?]) -> Bool {
  1 <= options.size <= 1 + HandfulSize.all.size
    and options[0] is none
    and every at in 1..options.size { options[at] == HandfulSize.all[at - 1] }
}

// True if the handful is among its player's options.
pub spec fn is_an_option(handful: Handful, options: [[HandfulSize?]]) -> Bool {
  1 <= handful.player <= options.size and options[handful.player - 1].has(handful.size)
}
