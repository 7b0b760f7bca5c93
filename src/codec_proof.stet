// Proves that `take_deal` undoes `choices_of`. Both are shown to agree with `spells`, which says
// what deal a number holds, and no number spells two deals.
//
// Each stage of the game has three things here: what reading it takes from a number, what it means
// for some choices to number it, and a lemma that reading those choices gives the stage back.

part of codec

// True if reading a deal from `whole` gives this deal, and leaves `rest`.
pub spec fn spells(whole: Int, deal: Deal, rest: Int) -> Bool {
  if not deal.is_seated() { return false }

  playing = after_setup(whole, deal) else return false
  played = plays_in(playing, Table(deal), deals.play_count(deal.hands.size))
  shown = handfuls_in(played.rest, deal.handful_options())
  played.cards == deal.plays and shown.handfuls == deal.handfuls and shown.rest == rest
}

spec fn after_setup(whole: Int, deal: Deal) -> Int? {
  if not deal.is_seated() { return none }

  dealing = try after_bidding(whole, bidding_of(deal))
  taking = try after_dealing(dealing, deal)
  after_taking(taking, deal)
}

pub proof fn spells_one_deal(whole: Int, a: Deal, a_rest: Int, b: Deal, b_rest: Int) {
  claim if spells(whole, a, a_rest) and spells(whole, b, b_rest) { a == b and a_rest == b_rest }

  if spells(whole, a, a_rest) and spells(whole, b, b_rest) {
    prove a.hands == b.hands and a.dog == b.dog and a.taker == b.taker and a.contract == b.contract
    prove a.handful_options() == b.handful_options()
  }
}

spec data Taken { cards: List<Card>, rest: Int }

spec fn subset_in(whole: Int, pool: [Card], size: Int) -> Taken {
  count = subsets.choose(pool.size, size)
  if count == 0 { return Taken { cards: [], rest: whole } }
  Taken { cards: subsets.picked_by(pool, size, whole % count), rest: whole / count }
}

proof fn subset_comes_back(choice: Choice, pool: [Card], picked: [Card], later: [Choice]) {
  require subsets.picks(choice, pool, picked)
  claim subset_in(number.packed([choice] + later), pool, picked.size)
    == Taken { cards: picked, rest: number.packed(later) }
}

// The bidding. Each `after_` function returns what's left of the number, or none if that stage of
// the deal isn't the one that the number holds.

spec fn after_digit(whole: Int, index: Int, count: Int) -> Int? {
  if count > 0 and whole % count == index { whole / count } else { none }
}

spec fn is_option(choice: Choice, index: Int, count: Int) -> Bool {
  choice.index == index and choice.count == count
}

spec fn bidding_of(deal: Deal) -> Bidding {
  Bidding {
    players: deal.hands.size,
    dealer: deal.dealer,
    taker: deal.taker,
    contract: deal.contract,
    slam: deal.slam,
  }
}

spec fn after_bidding(whole: Int, bidding: Bidding) -> Int? {
  dealer = try after_digit(whole, bidding.players - 3, 3)
  taker = try after_digit(dealer, bidding.dealer - 1, bidding.players)
  contract = try after_digit(taker, bidding.taker - 1, bidding.players)
  slam = try after_digit(contract, Int(bidding.contract), 4)
  after_digit(slam, if bidding.slam { 1 } else { 0 }, 2)
}

spec fn numbers_bidding(choices: [Choice], deal: Deal) -> Bool {
  choices.size == 5
    and is_option(choices[0], deal.hands.size - 3, 3)
    and is_option(choices[1], deal.dealer - 1, deal.hands.size)
    and is_option(choices[2], deal.taker - 1, deal.hands.size)
    and is_option(choices[3], Int(deal.contract), 4)
    and is_option(choices[4], if deal.slam { 1 } else { 0 }, 2)
}

proof fn digit_comes_back(choices: [Choice], at: Size, later: [Choice]) {
  require at < choices.size
  claim after_digit(number.packed(choices[at..] + later), choices[at].index, choices[at].count)
    == number.packed(choices[at + 1..] + later)
}

proof fn bidding_comes_back(deal: Deal, choices: [Choice], later: [Choice]) {
  require numbers_bidding(choices, deal)
  claim after_bidding(number.packed(choices + later), bidding_of(deal)) == number.packed(later)

  // The five digits come back in turn.
  digit_comes_back(choices, 0, later)
  digit_comes_back(choices, 1, later)
  digit_comes_back(choices, 2, later)
  digit_comes_back(choices, 3, later)
  digit_comes_back(choices, 4, later)  // This one leaves just the later choices.
}

// The dog and the hands.

spec data TakenHands { hands: List<List<Card>>, rest: Int }

spec fn left_by(pool: [Card], hands: [List<Card>]) -> [Card] {
  last = hands.last() else return pool
  left_by(pool, hands[..hands.size - 1]).filter(card => not last.has(card))
}

spec fn hands_in(whole: Int, pool: [Card], size: Int, count: Int) -> TakenHands {
  claim result.hands.size == max(count, 0)

  if count <= 0 { return TakenHands { hands: [], rest: whole } }
  before = hands_in(whole, pool, size, count - 1)
  last = subset_in(before.rest, left_by(pool, before.hands), size)
  TakenHands { hands: before.hands + [last.cards], rest: last.rest }
}

spec fn numbers_hands(choices: [Choice], pool: [Card], hands: [List<Card>]) -> Bool {
  if choices.size != hands.size or hands.is_empty() { return choices.size == hands.size }
  last = hands.size - 1
  numbers_hands(choices[..last], pool, hands[..last])
    and subsets.picks(choices[last], left_by(pool, hands[..last]), hands[last])
}

proof fn hands_come_back(
  pool: [Card],
  size: Int,
  hands: [List<Card>],
  choices: [Choice],
  later: [Choice],
) {
  require numbers_hands(choices, pool, hands), every hand in hands { hand.size == size }
  claim hands_in(number.packed(choices + later), pool, size, hands.size)
    == TakenHands { hands, rest: number.packed(later) }

  if not hands.is_empty() {
    last = hands.size - 1
    hands_come_back(pool, size, hands[..last], choices[..last], [choices[last]] + later)
    subset_comes_back(choices[last], left_by(pool, hands[..last]), hands[last], later)
  }
}

spec fn after_dealing(whole: Int, deal: Deal) -> Int? {
  require deal.is_seated()

  players = deal.hands.size
  dog = subset_in(whole, deck, deals.dog_size(players))
  dealt = hands_in(dog.rest, without(deck, deal.dog), deals.hand_size(players), players)
  if dog.cards == deal.dog and dealt.hands == deal.hands { dealt.rest } else { none }
}

spec fn numbers_dealing(choices: [Choice], deal: Deal) -> Bool {
  not choices.is_empty()
    and subsets.picks(choices[0], deck, deal.dog)
    and numbers_hands(choices[1..], without(deck, deal.dog), deal.hands)
}

proof fn dealing_comes_back(deal: Deal, choices: [Choice], later: [Choice]) {
  require deal.is_complete(), numbers_dealing(choices, deal)
  claim after_dealing(number.packed(choices + later), deal) == number.packed(later)

  hands_come_back(
    without(deck, deal.dog),
    deals.hand_size(deal.hands.size),
    deal.hands,
    choices[1..],
    later,
  )
}

// The call and the discard.

spec fn discard_in(whole: Int, options: deals.DiscardOptions) -> Taken {
  plain = subset_in(whole, options.plain, options.plain_count)
  trumps = subset_in(plain.rest, options.trumps, options.trump_count)
  Taken { cards: plain.cards + trumps.cards, rest: trumps.rest }
}

spec fn after_taking(whole: Int, deal: Deal) -> Int? {
  require deal.is_seated()

  hand = deal.hands[deal.taker - 1]
  calls = deals.possible_calls(deal.hands.size, hand)
  if calls.is_empty() or whole < 0 or calls[whole % calls.size] != deal.called { return none }

  options = deals.discard_options(
    deals.with_dog(hand, deal.dog),
    deals.discard_size(deal.hands.size, deal.contract),
  )
  discard = discard_in(whole / calls.size, options)
  if discard.cards == deal.discard { discard.rest } else { none }
}

spec fn numbers_taking(choices: [Choice], deal: Deal) -> Bool {
  require deal.is_seated()

  hand = deal.hands[deal.taker - 1]
  calls = deals.possible_calls(deal.hands.size, hand)
  options = deals.discard_options(deals.with_dog(hand, deal.dog), deal.discard.size)
  choices.size == 3
    and choices[0].count == calls.size
    and calls[choices[0].index] == deal.called
    and subsets.picks(choices[1], options.plain, deal.discard[..options.plain_count])
    and subsets.picks(choices[2], options.trumps, deal.discard[options.plain_count..])
}

proof fn taking_comes_back(deal: Deal, choices: [Choice], later: [Choice]) {
  require deal.is_complete(), numbers_taking(choices, deal)
  claim after_taking(number.packed(choices + later), deal) == number.packed(later)

  options =
    deals.discard_options(deals.with_dog(deal.hands[deal.taker - 1], deal.dog), deal.discard.size)
  subset_comes_back(
    choices[1],
    options.plain,
    deal.discard[..options.plain_count],
    [choices[2]] + later,
  )
  subset_comes_back(choices[2], options.trumps, deal.discard[options.plain_count..], later)
}

// The play.

spec fn plays_in(whole: Int, start: Table, count: Int) -> Taken {
  if count <= 0 { return Taken { cards: [], rest: whole } }
  before = plays_in(whole, start, count - 1)
  legal = play.table_after(start, before.cards).legal_cards()
  if legal.is_empty() or before.rest < 0 { return before }
  Taken { cards: before.cards + [legal[before.rest % legal.size]], rest: before.rest / legal.size }
}

// True if each choice is the card's place among the cards that were legal at its turn.
spec fn numbers_plays(choices: [Choice], start: Table, plays: [Card]) -> Bool {
  if choices.size != plays.size or plays.is_empty() { return choices.size == plays.size }
  last = plays.size - 1
  legal = play.table_after(start, plays[..last]).legal_cards()
  numbers_plays(choices[..last], start, plays[..last])
    and choices[last].count == legal.size
    and legal[choices[last].index] == plays[last]
}

proof fn plays_come_back(start: Table, plays: [Card], choices: [Choice], later: [Choice]) {
  require numbers_plays(choices, start, plays)
  claim plays_in(number.packed(choices + later), start, plays.size)
    == Taken { cards: plays, rest: number.packed(later) }

  if not plays.is_empty() {
    last = plays.size - 1
    plays_come_back(start, plays[..last], choices[..last], [choices[last]] + later)
    number.first_comes_back(choices[last], later)
  }
}

// The handfuls.

spec data TakenHandfuls { handfuls: List<Handful>, rest: Int }

spec fn are_among(handfuls: [Handful], options: [[HandfulSize?]]) -> Bool {
  every handful in handfuls { deals.is_an_option(handful, options) }
}

spec fn handfuls_in(whole: Int, options: [[HandfulSize?]]) -> TakenHandfuls {
  own = options.last() else return TakenHandfuls { handfuls: [], rest: whole }
  before = handfuls_in(whole, options[..options.size - 1])
  if own.is_empty() or before.rest < 0 { return before }

  rest = before.rest / own.size
  size = own[before.rest % own.size] else return TakenHandfuls { handfuls: before.handfuls, rest }
  TakenHandfuls { handfuls: before.handfuls + [Handful { player: options.size, size }], rest }
}

// True if each player's choice is the place, among their options, of what they showed.
spec fn numbers_handfuls(
  choices: [Choice],
  options: [[HandfulSize?]],
  handfuls: [Handful],
) -> Bool {
  choices.size == options.size and every seat, choice in choices {
    choice.count == options[seat].size
      and options[seat][choice.index] == deals.size_shown_by(seat + 1, handfuls)
  }
}

proof fn handfuls_come_back(
  options: [[HandfulSize?]],
  handfuls: [Handful],
  choices: [Choice],
  later: [Choice],
) {
  require numbers_handfuls(choices, options, handfuls)
  require deals.are_by_player(handfuls), are_among(handfuls, options)
  claim handfuls_in(number.packed(choices + later), options)
    == TakenHandfuls { handfuls, rest: number.packed(later) }

  if not choices.is_empty() {
    last = choices.size - 1
    earlier = if handfuls.last()?.player == choices.size {
      handfuls[..handfuls.size - 1]
    } else {
      handfuls
    }

    handfuls_come_back(options[..last], earlier, choices[..last], [choices[last]] + later)
  }
}
