import random
import ./samples { pile, unshuffled }

fn first_deal() -> Deal {
  var zero = Nat.zero()
  take_deal(edit zero)
}

test "the number 0 takes the first option of every choice" {
  deal = first_deal()
  expect (deal.hands.size, deal.dealer, deal.taker, deal.contract) == (3, 1, 1, :petite)
  expect deal.dog == deck[..6] and deal.hands[0] == deck[6..30] and deal.discard == deck[..6]
  expect choices_of(deal).all(choice => choice.index == 0)
}

test "a card is numbered among those that were legal" {
  // Player 1 may lead any of 18 cards, 2 has 10 hearts, 3 has none and no trump, and 4 has 16
  // trumps.
  expect play_choices(Table(unshuffled(4)), pile("1H KH 9D T3"))
    == [option(14, 18), option(9, 10), option(0, 18), option(2, 16)]
}

test "the last hand, and the last trick, take no space" {
  deal = first_deal()
  expect dealing_choices(deal).last()?.count == 1
  expect play_choices(Table(deal), deal.plays).last_items(3).all(choice => choice.count == 1)
}

test "a handful is numbered among the sizes that its player holds" {
  handfuls = [Handful { player: 2, size: :single }, Handful { player: 4, size: :triple }]
  all: List<HandfulSize?> = [none, :single, :double, :triple]
  expect handful_choices([all[..1], all[..3], all[..2], all[..]], handfuls)
    == [option(0, 1), option(1, 3), option(0, 2), option(3, 4)]
}

test "any number gives a legal deal, which gives that number back" (seed: Int) {
  var rng = random.new(seed)
  whole = Nat.from_bytes(rng.bytes(60))
  var rest = copy whole
  deal = take_deal(edit rest)
  expect deal.check_setup() succeeds
  expect play.check(Table(deal), deal.plays) succeeds
  for choice in reverse choices_of(deal) { number.put_digit(edit rest, choice) }
  expect rest == whole
}
