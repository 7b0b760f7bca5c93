import big { Nat }
import crc
import random
import ./model
import ./src/deals { Handful, HandfulSize }
import ./src/samples
import ./src/subsets
import ./test/helpers {
  adding, alone_code, answer_to, copied_out, five, five_code, four, four_code, last_line,
  refusal_of, same_cards, shown_for, slam_code, three, three_code,
}

const five_replay: [u8] = embed "test/golden/five.replay"

// If any of the next three tests fails, codes that were shared have changed their meaning.
test "the sample deals keep their codes" {
  expect encode(three) == three_code
  expect encode(four) == four_code
  expect encode(five) == five_code
}

test "deals with rare calls and discards keep their codes" {
  var rng = random.new(1)
  played = List.filled_by(2000, _ => model.game_without_handfuls(edit rng).deal)
  expect played.any(deal => deal.discard.any(card => card.is_trump()))
  expect played.any(deal => deal.called is some(card) and card.rank == cards.jack)
  expect crc.crc32(0, played.map(deal => encode_deal(deal)).join(" ")) == 3_984_106_449
}

test "deals with handfuls keep their codes" {
  var rng = random.new(2)
  played = List.filled_by(500, _ => model.random_game(edit rng).deal)
  expect played.any(deal => deal.handfuls.size == 2)
  expect crc.crc32(0, played.map(deal => encode_deal(deal)).join(" ")) == 4_058_808_174
}

test "the replay is laid out for reading" {
  shown = decode(five_code)
  expect shown.text.bytes == five_replay
}

test "a legal deal gets a code, which gives it back" (seed: Int) {
  var rng = random.new(seed)
  for _ in 0..10 {
    deal = model.random_game(edit rng).deal
    back = codes.deal_of(encode_deal(deal))
    expect Deal { ..back, hands: deal.hands, dog: deal.dog, discard: deal.discard } == deal
    expect same_cards(back.dog, deal.dog) and same_cards(back.discard, deal.discard)
    expect back.hands.size == deal.hands.size
    for at, hand in back.hands { expect same_cards(hand, deal.hands[at]) }
  }
}

test "the order within a pile, or of the handfuls, doesn't change the code" (seed: Int) {
  var rng = random.new(seed)
  var deal = model.random_game(edit rng).deal
  code = encode_deal(deal)
  for edit hand in deal.hands { rng.shuffle(edit hand) }
  rng.shuffle(edit deal.dog)
  rng.shuffle(edit deal.discard)
  deal.handfuls.reverse()
  expect encode_deal(deal) == code
}

test "a typed deal gets the same code" (seed: Int) {
  var rng = random.new(seed)
  deal = model.random_game(edit rng).deal
  expect typed.read(typed.write(deal)) == deal
  expect encode(typed.write(deal)) == encode_deal(deal)
}

test "the replay says who played each card, and whether it was forced" (seed: Int) {
  var rng = random.new(seed)
  game = model.random_game(edit rng)
  code = encode_deal(game.deal)
  shown = decode(code)
  expect encode(shown.typed) == code

  plays = shown.tricks.flat_map(trick => trick.plays)
  expect plays.map(played => played.card) == game.deal.plays
  for at, turn in game.turns {
    expect plays[at].player == turn.player
    expect plays[at].was_forced == (turn.options.count(option => option.1 is none) == 1)
  }

  for at in 1..shown.tricks.size {
    expect shown.tricks[at - 1].winner == shown.tricks[at].plays[0].player
  }
}

// Returns the cards that the replay's text lists after this title.
fn shown_pile(text: Str, title: Str) -> List<Card> {
  line = text.lines().first_where(each => each.starts_with("{title}  ")) else return []
  line[title.size..].replace("|", " ").words().map(name => samples.card(name))
}

test "the replay's text has every pile, each card under its player, and each winner" (seed: Int) {
  var rng = random.new(seed)
  game = model.random_game(edit rng)
  shown = decode(encode_deal(game.deal))
  for at, hand in game.deal.hands {
    expect same_cards(shown_pile(shown.text, "Player {at + 1}"), hand)
  }

  expect same_cards(shown_pile(shown.text, "Dog"), game.deal.dog)
  expect same_cards(shown_pile(shown.text, "Discard"), game.deal.discard)
  expect shown.tricks.map(trick => trick.winner) == game.winners

  players = game.deal.hands.size
  rows = shown.text.lines()
    .filter(line => line.get(0) is some('1'..='9'))
    .map(line => line.words().list())
  expect rows.size == game.winners.size
  for at, row in rows {
    expect row[0] == "{at + 1}" and row[players + 1..].join(" ") == "player {game.winners[at]}"
  }

  for at, turn in game.turns {
    lead = if at % players == 0 { ">" } else { "" }
    forced = if turn.options.count(option => option.1 is none) == 1 { "*" } else { "" }
    expect rows[at / players][turn.player] == "{lead}{game.deal.plays[at]}{forced}"
  }
}

test "the replay says who dealt, who took what, the partner and the handfuls" (seed: Int) {
  var rng = random.new(seed)
  deal = model.random_game(edit rng).deal
  shown = decode(encode_deal(deal))
  lines = shown.text.lines()
  contract = deal.contract.name.replace("_", " ")
  ending = if deal.slam { ", and announced a slam." } else { "." }
  expect lines[0] == "Player {deal.dealer} dealt. Player {deal.taker} took a {contract}{ending}"

  var partner: Int? = none
  for at, hand in deal.hands {
    if at + 1 != deal.taker and hand.any(card => card == deal.called) { partner = at + 1 }
  }

  expect shown.partner == partner
  call: List<Text> = match (deal.called, partner) {
    (none, _) => []
    (some(card), none) => ["The taker called {card}, and played alone."]
    (some(card), some(player)) => ["The taker called {card}, and played with player {player}."]
  }

  handfuls = deal.handfuls.map(each => "Player {each.player} showed a {each.size.name} handful.")
  expect shown.text.cut_text("\n\n").0 == ([Text(lines[0])] + call + handfuls).join("\n")
}

test "a card's name is the one that's typed" {
  names = "1S 10H JD NC QS KH T1 T21 EX"
  expect samples.pile(names).map(card => card_name(card)).join(" ") == names
}

test "a card takes just the space that its legal options need" (seed: Int) {
  var rng = random.new(seed)
  game = model.random_game(edit rng)
  counts = codec.choices_of(game.deal.tidied())
    .last_items(game.turns.size + game.deal.hands.size)
    .first_items(game.turns.size)
    .map(choice => Int(choice.count))
  expect counts == game.turns.map(turn => turn.options.count(option => option.1 is none))
}

test "a made-up code that passes the check is too long, or is a legal deal's own code" (seed: Int) {
  var rng = random.new(seed)
  for size in 0..=50 {
    code = letters.write(Nat.from_bytes(rng.bytes(size)))
    shown = decode(code) catch problem {
      expect problem == :too_long
      continue
    }

    expect encode(shown.typed) == code
  }
}

// A garde whose taker loses the Excuse in the last trick, to a defender's 1 of trumps.
const lost_excuse_code = "BQHXVFBGICEXCWYHVEPPATCFBCRMNYYXHTMIXAGHVGAUBLLWTRIZLQABMGPOSKYONSMEND"

// A garde contre whose taker wins no trick, and plays the Excuse in trick 6.
const routed_code =
  "LUQZTJXPWNIFKKPVERVYLRPKVBWWHRXOMGQQSEPCIKBMGVSHHELWZOAXPAWGNFSODUQVKOJGPZIXVIOXZDOY"

// A petite whose taker has 14 trumps and the Excuse, and has to discard a trump.
const long_trumps_code =
  "BYUBZMNCNFGLABGXUMEXNZNCZCOFXEPPRUCHATDPIQTIFPPSFABAGTAZVAHQSRWWTWRYOVEAHQHM"

// Returns the points and oudlers of the taker's side, whether it made the contract, and the margin.
fn counted(code: Str) -> (Text, Int, Bool, Int) {
  score = decode(code).score
  ("{F64(score.taker_half_points) / 2.0}", score.oudlers, score.is_made, score.margin)
}

test counted {
  encode(four)     => ("36", 1, false, 15)
  encode(three)    => ("49.5", 2, true, 9)
  encode(five)     => ("35", 0, false, 21)
  lost_excuse_code => ("51", 1, true, 0)
  slam_code        => ("91", 3, true, 55)
  alone_code       => ("50.5", 1, false, 1)
  routed_code      => ("4", 1, false, 47)
  long_trumps_code => ("74", 2, true, 33)
}

test "the cards are counted as the model counts them" (seed: Int) {
  var rng = random.new(seed)
  for _ in 0..10 {
    game = model.random_game(edit rng)
    score = decode(encode_deal(game.deal)).score
    taken = model.count(game, for_taker: true)
    expect F64(score.taker_half_points) == 2.0 * taken.points and score.oudlers == taken.oudlers
    expect F64(score.defense_half_points) == 2.0 * model.count(game, for_taker: false).points
    expect score.taker_half_points + score.defense_half_points == 2 * 91
    expect score.target == [56, 51, 41, 36][taken.oudlers]
    expect score.is_made == (taken.points >= F64(score.target))
    expect F64(score.margin) == (taken.points - F64(score.target)).abs().ceil()
  }
}

// Returns the contract, the petit au bout, the handfuls and the slam.
fn parts_of(code: Str) -> (Int, Int, Int, Int) {
  score = decode(code).score
  (score.contract, score.petit_au_bout, score.handfuls, score.slam)
}

test parts_of {
  encode(five)                             => (-46, 0, 0, -200)
  lost_excuse_code                         => (50, -20, 0, 0)
  slam_code                                => (320, 40, 0, 400)
  adding("handful 1: double", slam_code)   => (320, 40, 30, 400)
  routed_code                              => (-432, 0, 0, -200)
  adding("handful 2: triple", routed_code) => (-432, 0, -40, -200)
}

test last_line {
  encode(four)                                  => "Scores: +80 +80 -240 +80"
  encode(three)                                 => "Scores: -136 +272 -136"
  encode(five)                                  => "Scores: -246 +246 +246 -492 +246"
  lost_excuse_code                              => "Scores: +90 -30 -30 -30"
  slam_code                                     => "Scores: +2280 -760 -760 -760"
  adding("handful 1: double", slam_code)        => "Scores: +2370 -790 -790 -790"
  adding("handful 1: single", slam_code)        => "Scores: +2340 -780 -780 -780"
  alone_code                                    => "Scores: -104 +26 +26 +26 +26"
  adding("handful 2: single\nHandful 1: DOUBLE", alone_code) => "Scores: -304 +76 +76 +76 +76"
  routed_code                                   => "Scores: +632 +632 +632 -1896"
  adding("handful 2: triple", routed_code)      => "Scores: +672 +672 +672 -2016"
  adding("handful 4: triple", long_trumps_code) => "Scores: -98 -98 -98 +294"
}

test "the replay shows the working, with each part on its own line" {
  expect decode(adding("handful 1: double", slam_code)).text.cut_text("legal card\n\n").1 == """
    The taker's side has 91 points, and the defenders have 0 points.
    With 3 oudlers, it needed 36, so the contract is made by 55.

    Contract       +320   (25 + 55) x 4
    Petit au bout   +40
    Handfuls        +30
    Slam           +400
    Value          +790

    Scores: +2370 -790 -790 -790

    """
  expect decode(alone_code).text.contains("""
    The taker's side has 50.5 points, and the defenders have 40.5 points.
    With 1 oudler, it needed 51, so the contract is lost by 1.
    """)
}

fn expect_model_score(game: model.Game) -> scoring.Score {
  score = decode(encode_deal(game.deal)).score
  expect [score.contract, score.petit_au_bout, score.handfuls, score.slam] == model.parts(game)
  expect score.value == model.parts(game).sum()
  expect score.players == model.scores(game) and score.players.sum() == 0
  score
}

test "a deal is scored as the model scores it" (seed: Int) {
  var rng = random.new(seed)
  for _ in 0..10 { _ = expect_model_score(model.random_game(edit rng)) }
}

test "deals with each kind of slam, petit au bout and handful are scored as the model says" {
  set_time_limit(120s)
  var rng = random.new(3)
  scores = List.filled_by(3000, _ => expect_model_score(model.random_game(edit rng)))
  expect Set.of(scores.map(score => score.slam)) == Set.of([-400, -200, 0, 200, 400])
  expect Set.of(scores.map(score => score.petit_au_bout))
    == Set.of([-60, -40, -20, -10, 0, 10, 20, 40, 60])
  expect Set.of(scores.map(score => score.handfuls)).has_all(Set.of([-40, -30, -20, 20, 30, 40]))
}

test "only the order of the hands, and of the tricks, matters among a deal's lines" {
  lines = (four.utf8() else panic("it's text")).lines()
  labels = ["trick", "discard", "dog", "hand", "contract", "taker", "dealer"]
  reordered = labels.flat_map(label => lines.filter(line => line.starts_with(label)))
  expect encode(reordered.join("\n")) == four_code
}
