// Tests that a deal and its code stand for each other. The other tests of the whole library are in
// test/, with a file for each subject, and those of one module are beside it in src/.

import big { Nat }
import crc
import random
import ./model
import ./test/helpers { five, five_code, four, four_code, same_cards, three, three_code }

// Codes that were shared. If one of these tests fails, they've changed their meaning.

test "the sample deals keep their codes" {
  expect encode(three) == three_code
  expect encode(four) == four_code
  expect encode(five) == five_code
}

test "deals with rare calls and discards keep their codes" {
  var rng = random.new(1)
  played = List.filled_by(2000, _ => model.game_without_handfuls(edit rng).deal)
  expect played.any(deal => deal.discard.any(card => card.is_trump()))
  expect played.any(deal => deal.called is some(card) and card.rank == cards.jack)
  expect crc.crc32(0, played.map(deal => encode_deal(deal)).join(" ")) == 3_984_106_449
}

test "deals with handfuls keep their codes" {
  var rng = random.new(2)
  played = List.filled_by(500, _ => model.random_game(edit rng).deal)
  expect played.any(deal => deal.handfuls.size == 2)
  expect crc.crc32(0, played.map(deal => encode_deal(deal)).join(" ")) == 4_058_808_174
}

// From a deal to its code, and back.

test "a legal deal gets a code, which gives it back" (seed: Int) {
  var rng = random.new(seed)
  for _ in 0..10 {
    deal = model.random_game(edit rng).deal
    back = codes.deal_of(encode_deal(deal))
    expect Deal { ..back, hands: deal.hands, dog: deal.dog, discard: deal.discard } == deal
    expect same_cards(back.dog, deal.dog) and same_cards(back.discard, deal.discard)
    expect back.hands.size == deal.hands.size
    for at, hand in back.hands { expect same_cards(hand, deal.hands[at]) }
  }
}

test "a typed deal gets the same code" (seed: Int) {
  var rng = random.new(seed)
  deal = model.random_game(edit rng).deal
  expect typed.read(typed.write(deal)) == deal
  expect encode(typed.write(deal)) == encode_deal(deal)
}

test "the order within a pile, or of the handfuls, doesn't change the code" (seed: Int) {
  var rng = random.new(seed)
  var deal = model.random_game(edit rng).deal
  code = encode_deal(deal)
  for edit hand in deal.hands { rng.shuffle(edit hand) }
  rng.shuffle(edit deal.dog)
  rng.shuffle(edit deal.discard)
  deal.handfuls.reverse()
  expect encode_deal(deal) == code
}

test "only the order of the hands, and of the tricks, matters among a deal's lines" {
  lines = (four.utf8() else panic("it's text")).lines()
  labels = ["trick", "discard", "dog", "hand", "contract", "taker", "dealer"]
  reordered = labels.flat_map(label => lines.filter(line => line.starts_with(label)))
  expect encode(reordered.join("\n")) == four_code
}

test "a card takes just the space that its legal options need" (seed: Int) {
  var rng = random.new(seed)
  game = model.random_game(edit rng)
  counts = codec.choices_of(game.deal.tidied())
    .last_items(game.turns.size + game.deal.hands.size)
    .first_items(game.turns.size)
    .map(choice => Int(choice.count))
  expect counts == game.turns.map(turn => turn.options.count(option => option.1 is none))
}

test "a made-up code that passes the check is too long, or is a legal deal's own code" (seed: Int) {
  var rng = random.new(seed)
  for size in 0..=50 {
    code = letters.write(Nat.from_bytes(rng.bytes(size)))
    shown = decode(code) catch problem {
      expect problem == :too_long
      continue
    }

    expect encode(shown.typed) == code
  }
}
