// Turns a legal deal into the choices that made it, and a number back into a deal. The choices are,
// in order: the count of players, the dealer, the taker, the contract, the slam, the dog, each
// hand, the call, the discard, each card played, and each player's handful.
//
// Codes that were shared have to keep their meaning, so that order must never change, and nor may
// the options for any choice. Codes were shared before handfuls were kept. So those are the highest
// digits, and are all 0 if none was shown.

part codec_proof, codec_size

import big { Nat }
import ./cards { Card, deck }
import ./deals { Contract, Deal, Handful, HandfulSize, PlayerCount }
import ./number { Choice, combinations, take_digit }
import ./piles { has_no_repeats, is_in_order, is_within }
import ./play { Table }
import ./subsets

// Returns the choices that made a deal, which has to be tidied and legal.
pub fn choices_of(deal: Deal) -> List<Choice> {
  require deal.is_seated()
  proved require deal.is_complete()
  proved require deals.has_legal_setup(deal) and deals.is_tidy(deal)
  proved require play.are_legal(Table(deal), deal.plays)
  claim spells(number.packed(result), deal, 0)
  claim number.packed(result) < number_limit()

  bidding = bidding_choices(deal)
  dealing = dealing_choices(deal)
  taking = taker_choices(deal)
  playing = play_choices(Table(deal), deal.plays)
  showing = handful_choices(deal.handful_options(), deal.handfuls)
  proof handfuls_come_back(deal.handful_options(), deal.handfuls, showing, [])
  proof plays_come_back(Table(deal), deal.plays, playing, showing)
  proof taking_comes_back(deal, taking, playing + showing)
  proof dealing_comes_back(deal, dealing, taking + (playing + showing))
  proof bidding_comes_back(deal, bidding, dealing + (taking + (playing + showing)))
  proof deal_is_limited(deal, bidding, dealing, taking, playing, showing)
  bidding + (dealing + (taking + (playing + showing)))
}

// Takes a deal's choices from the number. Every number begins with those of some legal deal.
pub fn take_deal(edit rest: Nat) -> Deal {
  claim spells(old rest.value(), result, rest.value())
  claim deals.has_legal_setup(result) and result.is_complete()
  claim play.are_legal(Table(result), result.plays)

  var deal = take_setup(edit rest)
  deal.plays = take_plays(edit rest, Table(deal), deals.play_count(deal.hands.size))
  deal.handfuls = take_handfuls(edit rest, deal.handful_options())
  deal
}

// Takes all that the first card's options depend on.
fn take_setup(edit rest: Nat) -> Deal {
  claim after_setup(old rest.value(), result) == rest.value()
  claim deals.has_legal_setup(result)

  Bidding { players, dealer, taker, contract, slam } = take_bidding(edit rest)

  spec dealing = rest.value()
  proof cards.deck_has_each_card_once()
  dog = take_subset(edit rest, deck, deals.dog_size(players))
  hands = take_hands(edit rest, without(deck, dog), players)
  prove deals.is_dealt_fairly(hands, dog)

  spec taking = rest.value()
  calls = deals.possible_calls(players, hands[taker - 1])
  called = calls[take_index(edit rest, calls.size)]
  held = deals.with_dog(hands[taker - 1], dog)
  proof piles.fits_in(hands[taker - 1], held)
  discard = take_discard(edit rest, held, deals.discard_size(players, contract))
  prove deals.is_legal_discard(hands[taker - 1] + dog, discard)

  deal = Deal {
    dealer,
    taker,
    contract,
    slam,
    called,
    hands,
    dog,
    discard,
    plays: [],
    handfuls: [],
  }

  // Each stage has taken its own part of the number.
  prove after_bidding(old rest.value(), bidding_of(deal)) == dealing
  prove after_dealing(dealing, deal) == taking      // That's the dog and the hands.
  prove after_taking(taking, deal) == rest.value()  // That's the call and the discard.
  deal
}

data Bidding { players: Int, dealer: Int, taker: Int, contract: Contract, slam: Bool }

fn take_bidding(edit rest: Nat) -> Bidding {
  claim after_bidding(old rest.value(), result) == rest.value()
  claim 3 <= result.players <= 5
    and 1 <= result.dealer <= result.players
    and 1 <= result.taker <= result.players

  players = deals.min_players + take_index(edit rest, 3)
  dealer = 1 + take_index(edit rest, players)
  taker = 1 + take_index(edit rest, players)
  contract = Contract.all[take_index(edit rest, Contract.all.size)]
  slam = take_index(edit rest, 2) == 1
  Bidding { players, dealer, taker, contract, slam }
}

fn bidding_choices(deal: Deal) -> List<Choice> {
  require deal.is_seated()
  claim numbers_bidding(result, deal)
  claim combinations(result) < 1 << 10

  players = deal.hands.size
  [
    option(players - deals.min_players, 3),
    option(deal.dealer - 1, players),
    option(deal.taker - 1, players),
    option(Int(deal.contract), Contract.all.size),
    option(if deal.slam { 1 } else { 0 }, 2),
  ]
}

fn dealing_choices(deal: Deal) -> List<Choice> {
  proved require deals.has_legal_setup(deal) and deals.is_tidy(deal)
  claim numbers_dealing(result, deal)
  claim result.size == deal.hands.size + 1 and result[0].count == subsets.choose(78, deal.dog.size)
  claim counts_hands(result[1..], 78 - deal.dog.size, deals.hand_size(deal.hands.size))

  proof cards.deck_has_each_card_once()
  [subsets.choice_of(deck, deal.dog)] + hand_choices(without(deck, deal.dog), deal.hands)
}

fn hand_choices(pool: [Card], hands: [List<Card>]) -> List<Choice> {
  proved require is_in_order(pool) and piles.are_separate(hands)
  proved require every hand in hands {
    is_in_order(hand) and is_within(hand, pool) and subsets.is_countable(pool.size, hand.size)
  }

  proved require not hands.is_empty() and every hand in hands { hand.size == hands[0].size }
  claim numbers_hands(result, pool, hands)
  claim result.size == hands.size and counts_hands(result, pool.size, hands[0].size)

  var choices = List<Choice>(), left = copy pool
  for at, hand in hands {
    invariant left == left_by(pool, hands[..at]) and numbers_hands(choices, pool, hands[..at])
    invariant is_in_order(left) and left.size == pool.size - at * hands[0].size
    invariant every later in at..hands.size { is_within(hands[later], left) }

    proof piles.fits_in(hand, left)
    choices.push(subsets.choice_of(left, hand))
    left = without(left, hand)
  }

  choices
}

fn take_hands(edit rest: Nat, pool: [Card], players: PlayerCount) -> List<List<Card>> {
  spec taken = hands_in(old rest.value(), pool, deals.hand_size(players), players)
  proved require is_in_order(pool) and pool.size == deals.play_count(players)
  claim result == taken.hands and rest.value() == taken.rest
  claim piles.are_separate(result)
  claim every hand in result {
    hand.size == deals.hand_size(players) and is_within(hand, pool)
  }

  var hands = List<List<Card>>(), left = copy pool
  for done in 0..players {
    spec so_far = hands_in(old rest.value(), pool, deals.hand_size(players), done)

    invariant hands == so_far.hands and rest.value() == so_far.rest and left == left_by(pool, hands)
    invariant is_in_order(left)
      and is_within(left, pool)
      and left.size == (players - done) * deals.hand_size(players)
    invariant every hand in hands {
      hand.size == deals.hand_size(players)
        and is_within(hand, pool)
        and piles.are_apart(left, hand)
    }

    hand = take_subset(edit rest, left, deals.hand_size(players))
    left = without(left, hand)
    hands.push(hand)
  }

  hands
}

fn taker_choices(deal: Deal) -> List<Choice> {
  require deal.is_seated()
  proved require deals.has_legal_setup(deal) and deals.is_tidy(deal)
  claim numbers_taking(result, deal)
  claim combinations(result) < 1 << 35

  hand = deal.hands[deal.taker - 1]
  held = deals.with_dog(hand, deal.dog)
  options = deals.discard_options(held, deal.discard.size)
  prove deals.is_legal_discard(held, deal.discard)
  proof piles.fits_in(hand, held)
  proof deals.enough_to_discard(options, held, deal.discard.size)
  proof deals.legal_is_an_option(options, held, deal.discard)
  proof subsets.small_piles_are_few(options.plain.size, options.plain_count)
  proof subsets.small_piles_are_few(options.trumps.size, options.trump_count)

  // A taker who discards a trump has no choice of plain cards.
  proof subsets.whole_pool_is_one_way(options.plain.size)
  [
    one_of(deals.possible_calls(deal.hands.size, hand), deal.called),
    // A tidied discard has its trumps last.
    subsets.choice_of(options.plain, deal.discard[..options.plain_count]),
    subsets.choice_of(options.trumps, deal.discard[options.plain_count..]),
  ]
}

fn take_discard(edit rest: Nat, held: [Card], size: Size) -> List<Card> {
  proved require is_in_order(held) and size <= 6 and 15 <= held.size <= 78
  spec taken = discard_in(old rest.value(), deals.discard_options(held, size))
  claim result == taken.cards and rest.value() == taken.rest
  claim result.size == size and deals.is_legal_discard(held, result)

  options = deals.discard_options(held, size)
  proof deals.enough_to_discard(options, held, size)
  plain = take_subset(edit rest, options.plain, options.plain_count)
  trumps = take_subset(edit rest, options.trumps, options.trump_count)
  proof deals.options_are_legal(options, held, size, plain, trumps)
  plain + trumps
}

fn play_choices(take start: Table, plays: [Card]) -> List<Choice> {
  proved require play.are_legal(start, plays) and play.is_even(start, plays.size)
  claim numbers_plays(result, old start, plays)
  claim result.size == plays.size and counts_plays(result, plays.size, (old start).hands.size)

  var choices = List<Choice>(), table = start
  for at, card in plays {
    invariant table == play.table_after(old start, plays[..at])

    // Each card so far is numbered among those that were legal at its turn.
    invariant numbers_plays(choices, old start, plays[..at])

    proof play.legal_play_stays_even(old start, plays.size, plays[..at])
    proof play.hand_to_play(table, plays.size - at)
    choices.push(one_of(table.legal_cards(), card))
    table = table.after(card)
  }

  choices
}

fn take_plays(edit rest: Nat, take start: Table, count: Size) -> List<Card> {
  spec taken = plays_in(old rest.value(), old start, count)
  proved require play.is_even(start, count)
  claim result == taken.cards and rest.value() == taken.rest
  claim result.size == count and play.are_legal(old start, result)

  var plays = List<Card>(), table = start
  for done in 0..count {
    spec so_far = plays_in(old rest.value(), old start, done)

    invariant plays == so_far.cards and rest.value() == so_far.rest
    invariant table == play.table_after(old start, plays)
    invariant plays.size == done and play.are_legal(old start, plays)

    proof play.legal_play_stays_even(old start, count, plays)
    proof play.play_can_go_on(table, count - done)
    legal = table.legal_cards()
    card = legal[take_index(edit rest, legal.size)]
    plays.push(card)
    table = table.after(card)
  }

  plays
}

// `options` has what each player in turn may show.
fn handful_choices(options: [[HandfulSize?]], handfuls: [Handful]) -> List<Choice> {
  proved require every own in options { deals.are_handful_options(own) }
  proved require are_among(handfuls, options)
  claim numbers_handfuls(result, options, handfuls)
  claim result.size == options.size and counts_handfuls(result)

  List.filled_by(
    options.size,
    seat => one_of(options[seat], deals.size_shown_by(seat + 1, handfuls)),
  )
}

fn take_handfuls(edit rest: Nat, options: [[HandfulSize?]]) -> List<Handful> {
  spec taken = handfuls_in(old rest.value(), options)
  proved require every own in options { deals.are_handful_options(own) }
  claim result == taken.handfuls and rest.value() == taken.rest
  claim deals.are_by_player(result) and are_among(result, options)

  var handfuls = List<Handful>()
  for seat, own in options {
    spec so_far = handfuls_in(old rest.value(), options[..seat])

    invariant handfuls == so_far.handfuls and rest.value() == so_far.rest
    invariant deals.are_by_player(handfuls) and are_among(handfuls, options[..seat])

    if own[take_index(edit rest, own.size)] is some(size) {
      handfuls.push(Handful { player: seat + 1, size })
    }
  }

  handfuls
}

fn without(pool: [Card], picked: [Card]) -> List<Card> {
  claim result == pool.filter(card => not picked.has(card))
  claim if is_in_order(pool) { is_in_order(result) }
  claim if is_in_order(pool) and has_no_repeats(picked) and is_within(picked, pool) {
    result.size == pool.size - picked.size
  } by {
    piles.taken_out(pool, picked)
  }

  pool.filter(card => not picked.has(card))
}

fn option(index: Size, count: Size) -> Choice {
  require index < count

  Choice { index: u64(index), count: u64(count) }
}

fn one_of<T: Equal>(options: [T], picked: T) -> Choice {
  proved require options.has(picked)

  option(options.find(picked) else panic("the deal is legal"), options.size)
}

fn take_index(edit rest: Nat, count: Size) -> Size {
  require count > 0

  Int(take_digit(edit rest, u64(count)))
}

fn take_subset(edit rest: Nat, pool: [Card], size: Size) -> List<Card> {
  proved require is_in_order(pool) and subsets.is_countable(pool.size, size)
  spec taken = subset_in(old rest.value(), pool, size)
  claim result == taken.cards and rest.value() == taken.rest
  claim result.size == size and has_no_repeats(result) and is_within(result, pool)

  subsets.pick(pool, size, take_digit(edit rest, subsets.count(pool, size)))
}
