// A deal, and the rules for all that happens before its first card is played.

part deals_handfuls, deals_proof

import ./cards { Card, deck }
import ./piles { are_apart, has_no_repeats, is_in_order, is_within }

pub table Contract | label: Str     | takes_dog: Bool | multiplier: Int {
  petite           | "petite"       | true            | 1
  garde            | "garde"        | true            | 2
  garde_sans       | "garde sans"   | false           | 4
  garde_contre     | "garde contre" | false           | 6
}

// Players are numbered from 1, in the order of play. Only the cards are limited by their type, so
// that a wrong deal from C is refused with a reason and doesn't stop the program.
pub data Deal {
  dealer: Int,
  taker: Int,
  contract: Contract,
  // Whether the taker announced a slam, and so led to the first trick.
  slam: Bool,
  // The card that the taker called, if five played.
  called: Card?,
  // Each player's cards as they were dealt, before the taker picked up the dog.
  hands: List<List<Card>>,
  dog: List<Card>,
  // This is empty if the contract leaves the dog alone.
  discard: List<Card>,
  // Every card in the order that it was played, one trick after another.
  plays: List<Card>,
  // The handfuls that were shown, with at most one for each player.
  handfuls: List<Handful>,
}

pub const min_players = 3
pub const max_players = 5
pub type PlayerCount = Int where min_players <= it <= max_players

pub fn dog_size(players: PlayerCount) -> Size {
  if players == 5 { 3 } else { 6 }
}

pub table hand_size(players: PlayerCount) -> Size {
  3    => 24
  4    => 18
  else => 15
}

pub fn play_count(players: PlayerCount) -> Size { players * hand_size(players) }

pub fn discard_size(players: PlayerCount, contract: Contract) -> Size {
  if contract.takes_dog { dog_size(players) } else { 0 }
}

// Returns the same deal with its hands, dog and discard in the deck's order, and its handfuls in
// the players'.
pub fn Deal.tidied(self) -> Deal {
  claim is_same_deal(result, self)
  claim if has_legal_setup(self) { is_tidy(result) }
  claim has_legal_setup(result) == has_legal_setup(self) by {
    if has_legal_setup(self) { order_keeps_setup_legal(self, result) }

    // The same lemma shows that tidying makes no illegal setup legal.
    if has_legal_setup(result) { order_keeps_setup_legal(result, self) }
  }

  Deal {
    ..self,
    hands: @hands.map(hand => cards.in_order(hand)),
    dog: cards.in_order(@dog),
    discard: cards.in_order(@discard),
    handfuls: by_player(@handfuls),
  }
}

pub spec fn is_tidy(deal: Deal) -> Bool {
  every hand in deal.hands { is_in_order(hand) }
    and is_in_order(deal.dog)
    and is_in_order(deal.discard)
    and are_by_player(deal.handfuls)
}

// True if two deals differ only in the order of the cards within a hand, the dog or the discard,
// and in the order of the handfuls.
pub spec fn is_same_deal(a: Deal, b: Deal) -> Bool {
  a.dealer == b.dealer
    and a.taker == b.taker
    and a.contract == b.contract
    and a.slam == b.slam
    and a.called == b.called
    and a.hands.size == b.hands.size
    and every seat in 0..a.hands.size { is_permutation(a.hands[seat], b.hands[seat]) }
    and is_permutation(a.dog, b.dog)
    and is_permutation(a.discard, b.discard)
    and a.plays == b.plays
    and is_permutation(a.handfuls, b.handfuls)
}

// Returns what a taker with this hand may call. With five players that's a king, or a queen for
// a taker who holds every king, and so on down to the jacks. With fewer, it's only none.
pub fn possible_calls(players: PlayerCount, hand: [Card]) -> List<Card?> {
  claim if has_no_repeats(hand) {
    every called: Card? { result.has(called) == is_legal_call(players, hand, called) }
  }

  claim 1 <= result.size <= 78

  if players < 5 { return [none] }

  var lowest = cards.king
  while lowest > cards.jack and hand.count(card => card.is_plain() and card.rank == lowest) == 4 {
    invariant 11 <= lowest <= 14
    invariant if has_no_repeats(hand) {
      every rank in lowest + 1..=14 { holds_all_four(hand, rank) }
    }

    lowest -= 1
  }

  proof if has_no_repeats(hand) { four_of_a_rank(hand, lowest) }
  proof cards.deck_has_each_card_once()
  deck.filter(card => card.is_plain() and card.rank >= lowest).map(card => some(card))
}

// Returns the taker's hand together with the dog, in the deck's order.
pub fn with_dog(hand: [Card], dog: [Card]) -> List<Card> {
  claim has_no_repeats(result) and is_in_order(result)
  claim every card: Card { result.has(card) == (hand.has(card) or dog.has(card)) }
  claim result.size <= 78

  proof cards.deck_has_each_card_once()
  proof piles.filter_adds_no_repeats(deck, card => hand.has(card) or dog.has(card))
  proof piles.filter_keeps_order(deck, card => hand.has(card) or dog.has(card))
  deck.filter(card => hand.has(card) or dog.has(card))
}

// What a taker may put aside: `plain_count` of the plain cards, and `trump_count` of the trumps.
pub data DiscardOptions {
  plain: List<Card>,
  plain_count: Size,
  trumps: List<Card>,
  trump_count: Size,
}

// Kings and oudlers are never discarded, and trumps only when the other cards run out.
pub fn discard_options(held: [Card], size: Size) -> DiscardOptions {
  claim are_options(result, held, size)
  claim if is_in_order(held) { is_in_order(result.plain) and is_in_order(result.trumps) }

  plain = held.filter(card => card.is_plain() and card.rank != cards.king)
  trumps = held.filter(card => card.is_trump() and not card.is_oudler())
  plain_count = min(size, plain.size)
  DiscardOptions { plain, plain_count, trumps, trump_count: size - plain_count }
}

// Returns the cards that are never played.
pub fn Deal.set_aside(self) -> [Card] {
  if @contract.takes_dog { @discard } else { @dog }
}

pub type Pile = hand(Int) | dog | discard

pub data WrongSize { pile: Pile, size: Int, expected: Int }

// What's wrong with a deal, other than an illegal play.
pub type Fault =
  | player_count(Int)
  | no_such_player(Int)
  | wrong_size(WrongSize)
  | dealt_twice(Card)
  | missing_call
  | illegal_call(Card)
  | discard_not_held(Card)
  | discarded_twice(Card)
  | king_or_oudler_discarded(Card)
  | needless_trump_discarded(Card)
  | unfinished(Int)  // This is the first trick that wasn't completed.
  | no_player_for_handful(Int)
  | second_handful(Int)
  | too_few_trumps(Handful)

pub Fault is Shown {
  fn text(self) -> Text {
    match self {
      :player_count(count) => "tarot is for 3, 4 or 5 players, not {count}"
      :no_such_player(player) => "there's no player {player}"
      :wrong_size(wrong) => "{wrong.pile.title()} has {wrong.size.with_noun("card", "cards")}, and should have {wrong.expected}"
      :dealt_twice(card) => "{card} was dealt twice"
      :missing_call => "with five players, the taker has to call a card"
      :illegal_call(card) => "the taker may not call {card}"
      :discard_not_held(card) => "{card} was discarded, but isn't in the taker's hand or the dog"
      :discarded_twice(card) => "{card} was discarded twice"
      :king_or_oudler_discarded(card) => "{card} was discarded, but a king or an oudler may not be"
      :needless_trump_discarded(card) => "{card} was discarded while a plain card could have been"
      :unfinished(trick) => "the play stops before the end of trick {trick}"
      :no_player_for_handful(player) => "there's no player {player} to show a handful"
      :second_handful(player) => "player {player} has more than one handful"
      :too_few_trumps(handful) =>
        "player {handful.player} has too few trumps for a {handful.size.name} handful"
    }
  }
}

fn Pile.title(self) -> Text {
  match self {
    :hand(player) => "hand {player}"
    :dog => "the dog"
    :discard => "the discard"
  }
}

// Returns true if three to five play, and the dealer and the taker are among them.
pub fn Deal.is_seated(self) -> Bool {
  3 <= @hands.size <= 5 and 1 <= @dealer <= @hands.size and 1 <= @taker <= @hands.size
}

// Returns true if it's seated, and every pile and the play have as many cards as they should.
pub fn Deal.is_complete(self) -> Bool {
  if not @is_seated() { return false }

  players = @hands.size
  @hands.all(hand => hand.size == hand_size(players))
    and @dog.size == dog_size(players)
    and @discard.size == discard_size(players, @contract)
    and @plays.size == play_count(players)
}

// Fails with the first fault in the seats, the cards dealt, the call, the discard or the handfuls.
pub fn Deal.check_setup(self) fails Fault {
  claim succeeds == has_legal_setup(self)

  players = PlayerCount.of(@hands.size) else fail :player_count(@hands.size)
  if not 1 <= @dealer <= players { fail :no_such_player(@dealer) }
  if not 1 <= @taker <= players { fail :no_such_player(@taker) }

  check_dealing(@hands, @dog)

  taker_hand = @hands[@taker - 1]
  if not possible_calls(players, taker_hand).has(@called) {
    fail if @called is some(card) { :illegal_call(card) } else { :missing_call }
  }

  check_size(:discard, @discard, discard_size(players, @contract))
  check_discard(with_dog(taker_hand, @dog), @discard)
  @check_handfuls()
}

fn check_dealing(hands: [List<Card>], dog: [Card]) fails Fault {
  require min_players <= hands.size <= max_players
  claim succeeds == is_dealt_fairly(hands, dog)

  for at, hand in hands { check_size(:hand(at + 1), hand, hand_size(hands.size)) }
  check_size(:dog, dog, dog_size(hands.size))
  proof piles.repeats_in_all(hands)
  proof piles.repeats_in_two(hands.flat_map(hand => hand), dog)
  prove are_apart(dog, hands.flat_map(hand => hand)) == every hand in hands { are_apart(dog, hand) }
  if first_repeat(hands.flat_map(hand => hand) + dog) is some(card) { fail :dealt_twice(card) }
}

fn check_size(pile: Pile, contents: [Card], expected: Size) fails Fault {
  if contents.size != expected {
    fail :wrong_size(WrongSize { pile, size: contents.size, expected })
  }
}

fn first_repeat(pile: [Card]) -> Card? {
  claim (result is none) == has_no_repeats(pile)

  for at, card in pile {
    if pile[..at].has(card) { return card }
  }

  none
}

fn check_discard(held: [Card], discard: [Card]) fails Fault {
  proved require has_no_repeats(held)
  claim succeeds == is_legal_discard(held, discard)

  if first_repeat(discard) is some(card) { fail :discarded_twice(card) }

  options = discard_options(held, discard.size)
  for card in discard {
    if not held.has(card) { fail :discard_not_held(card) }
    if not options.plain.has(card) and not options.trumps.has(card) {
      fail :king_or_oudler_discarded(card)
    }
  }

  proof trumps_are_counted(held, discard)
  trumps = discard.filter(card => card.is_trump())
  if trumps.get(options.trump_count) is some(card) { fail :needless_trump_discarded(card) }
}

// The rest of this file restates the federation's rules for the claims, and shares no code with
// the functions above.

// True if the seats, the cards dealt, the call, the discard and the handfuls all keep to the rules.
pub spec fn has_legal_setup(deal: Deal) -> Bool {
  players = deal.hands.size
  if not (3 <= players <= 5 and 1 <= deal.dealer <= players and 1 <= deal.taker <= players) {
    return false
  }

  hand = deal.hands[deal.taker - 1]
  is_dealt_fairly(deal.hands, deal.dog)
    and is_legal_call(players, hand, deal.called)
    and deal.discard.size == (if deal.contract is :petite | :garde { deal.dog.size } else { 0 })
    and is_legal_discard(hand + deal.dog, deal.discard)
    and has_legal_handfuls(deal)
}

// The dog has six cards, or three if five play, and the players share the rest of the 78 equally.
pub spec fn is_dealt_fairly(hands: [List<Card>], dog: [Card]) -> Bool {
  dog.size == (if hands.size == 5 { 3 } else { 6 })
    and every hand in hands { hand.size * hands.size + dog.size == 78 }
    and piles.are_separate(hands)
    and has_no_repeats(dog)
    and every hand in hands { are_apart(dog, hand) }
}

// If five play, the taker calls a court card, and has to hold every court card of a higher rank.
pub spec fn is_legal_call(players: Int, hand: [Card], called: Card?) -> Bool {
  card = called else return players != 5
  players == 5
    and card.suit is not :trumps | :excuse
    and card.rank >= 11
    and every rank in card.rank + 1..=14 { holds_all_four(hand, rank) }
}

spec fn holds_all_four(hand: [Card], rank: Int) -> Bool {
  require 1 <= rank <= 14

  hand.has(Card { suit: :spades, rank })
    and hand.has(Card { suit: :hearts, rank })
    and hand.has(Card { suit: :diamonds, rank })
    and hand.has(Card { suit: :clubs, rank })
}

pub spec fn is_legal_discard(held: [Card], discard: [Card]) -> Bool {
  has_no_repeats(discard)
    and is_within(discard, held)
    and every card in discard { is_small(card) }
    and has_no_needless_trump(held, discard)
}

// A taker who discards a trump keeps no plain card but the kings.
spec fn has_no_needless_trump(held: [Card], discard: [Card]) -> Bool {
  (every card in discard { card.suit != :trumps }) or every card in held {
    card.suit == :trumps or not is_small(card) or discard.has(card)
  }
}

// True of any card but a king or an oudler.
spec fn is_small(card: Card) -> Bool {
  if card.suit == :trumps { 2 <= card.rank <= 20 } else { card.suit != :excuse and card.rank < 14 }
}
