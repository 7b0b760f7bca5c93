// Turns a legal deal into the choices that made it, and a number back into a deal. The choices are,
// in order: the count of players, the dealer, the taker, the contract, the slam, the dog, each
// hand, the call, the discard, and each card played.
//
// Codes that were shared have to keep their meaning, so that order must never change, and nor may
// the options for any choice.

part codec_proof

import big { Nat }
import ./cards { Card, deck }
import ./deals { Contract, Deal, PlayerCount }
import ./number { Choice, take_digit }
import ./play { Table }
import ./subsets

// Returns the choices that made a deal, which has to be tidied and legal.
pub fn choices_of(deal: Deal) -> List<Choice> {
  require deal.is_complete()
  claim spells(number.packed(result), deal, 0)

  bidding = bidding_choices(deal)
  dealing = dealing_choices(deal)
  taking = taker_choices(deal)
  playing = play_choices(Table(deal), deal.plays)
  proof plays_come_back(Table(deal), deal.plays, playing, [])
  proof taking_comes_back(deal, taking, playing)
  proof dealing_comes_back(deal, dealing, taking + playing)
  proof bidding_comes_back(deal, bidding, dealing + (taking + playing))
  bidding + (dealing + (taking + playing))
}

// Takes a deal's choices from the number. Every number begins with those of some legal deal.
pub fn take_deal(edit rest: Nat) -> Deal {
  claim spells(old rest.value(), result, rest.value())

  players: PlayerCount = deals.min_players + take_index(edit rest, 3)
  dealer = 1 + take_index(edit rest, players)
  taker = 1 + take_index(edit rest, players)
  contract = Contract.all[take_index(edit rest, Contract.all.size)]
  slam = take_index(edit rest, 2) == 1

  dog = take_subset(edit rest, deck, deals.dog_size(players))
  hands = take_hands(edit rest, without(deck, dog), players)

  calls = deals.possible_calls(players, hands[taker - 1])
  called = calls[take_index(edit rest, calls.size)]
  held = deals.with_dog(hands[taker - 1], dog)
  discard = take_discard(edit rest, held, deals.discard_size(players, contract))

  var deal = Deal { dealer, taker, contract, slam, called, hands, dog, discard, plays: [] }
  deal.plays = take_plays(edit rest, Table(deal), deals.play_count(players))
  deal
}

fn bidding_choices(deal: Deal) -> List<Choice> {
  require deal.is_seated()
  claim numbers_bidding(result, deal)

  players = deal.hands.size
  [
    option(players - deals.min_players, 3),
    option(deal.dealer - 1, players),
    option(deal.taker - 1, players),
    option(Int(deal.contract), Contract.all.size),
    option(if deal.slam { 1 } else { 0 }, 2),
  ]
}

fn dealing_choices(deal: Deal) -> List<Choice> {
  claim numbers_dealing(result, deal)

  [subsets.choice_of(deck, deal.dog)] + hand_choices(without(deck, deal.dog), deal.hands)
}

fn hand_choices(pool: [Card], hands: [List<Card>]) -> List<Choice> {
  claim numbers_hands(result, pool, hands)

  var choices = List<Choice>(), left = copy pool
  for at, hand in hands {
    invariant left == left_by(pool, hands[..at]) and numbers_hands(choices, pool, hands[..at])

    choices.push(subsets.choice_of(left, hand))
    left = without(left, hand)
  }

  choices
}

fn take_hands(edit rest: Nat, pool: [Card], players: PlayerCount) -> List<List<Card>> {
  spec taken = hands_in(old rest.value(), pool, deals.hand_size(players), players)
  claim result == taken.hands and rest.value() == taken.rest

  var hands = List<List<Card>>(), left = copy pool
  for done in 0..players {
    spec so_far = hands_in(old rest.value(), pool, deals.hand_size(players), done)

    invariant hands == so_far.hands and rest.value() == so_far.rest and left == left_by(pool, hands)

    hand = take_subset(edit rest, left, deals.hand_size(players))
    left = without(left, hand)
    hands.push(hand)
  }

  hands
}

fn taker_choices(deal: Deal) -> List<Choice> {
  require deal.is_seated()
  claim numbers_taking(result, deal)

  hand = deal.hands[deal.taker - 1]
  options = deals.discard_options(deals.with_dog(hand, deal.dog), deal.discard.size)
  [
    one_of(deals.possible_calls(deal.hands.size, hand), deal.called),
    // A tidied discard has its trumps last.
    subsets.choice_of(options.plain, deal.discard[..options.plain_count]),
    subsets.choice_of(options.trumps, deal.discard[options.plain_count..]),
  ]
}

fn take_discard(edit rest: Nat, held: [Card], size: Size) -> List<Card> {
  options = deals.discard_options(held, size)
  plain = take_subset(edit rest, options.plain, options.plain_count)
  plain + take_subset(edit rest, options.trumps, options.trump_count)
}

fn play_choices(take start: Table, plays: [Card]) -> List<Choice> {
  claim numbers_plays(result, old start, plays)

  var choices = List<Choice>(), table = start
  for at, card in plays {
    invariant table == play.table_after(old start, plays[..at])

    // Each card so far is numbered among those that were legal at its turn.
    invariant numbers_plays(choices, old start, plays[..at])

    choices.push(one_of(table.legal_cards(), card))
    table = table.after(card)
  }

  choices
}

fn take_plays(edit rest: Nat, take start: Table, count: Size) -> List<Card> {
  spec taken = plays_in(old rest.value(), old start, count)
  claim result == taken.cards and rest.value() == taken.rest

  var plays = List<Card>(), table = start
  for done in 0..count {
    spec so_far = plays_in(old rest.value(), old start, done)

    invariant plays == so_far.cards and rest.value() == so_far.rest
    invariant table == play.table_after(old start, plays)

    legal = table.legal_cards()
    card = legal[take_index(edit rest, legal.size)]
    plays.push(card)
    table = table.after(card)
  }

  plays
}

fn without(pool: [Card], picked: [Card]) -> List<Card> { pool.filter(card => not picked.has(card)) }

fn option(index: Size, count: Size) -> Choice { Choice { index: u64(index), count: u64(count) } }

fn one_of<T: Equal>(options: [T], picked: T) -> Choice {
  option(options.find(picked) else panic("the deal is legal"), options.size)
}

fn take_index(edit rest: Nat, count: Size) -> Size { Int(take_digit(edit rest, u64(count))) }

fn take_subset(edit rest: Nat, pool: [Card], size: Size) -> List<Card> {
  subsets.pick(pool, size, take_digit(edit rest, subsets.count(pool, size)))
}
