// A replay's score, and its working.

import random
import ../model
import ../src/scoring
import ../tarot { decode, encode_deal }
import ./helpers { adding, alone_code, five_code, four_code, last_line, slam_code, three_code }

// A garde whose taker loses the Excuse in the last trick, to a defender's 1 of trumps.
const lost_excuse_code = "BQHXVFBGICEXCWYHVEPPATCFBCRMNYYXHTMIXAGHVGAUBLLWTRIZLQABMGPOSKYONSMEND"

// A garde contre whose taker wins no trick, and plays the Excuse in trick 6.
const routed_code =
  "LUQZTJXPWNIFKKPVERVYLRPKVBWWHRXOMGQQSEPCIKBMGVSHHELWZOAXPAWGNFSODUQVKOJGPZIXVIOXZDOY"

// A petite whose taker has 14 trumps and the Excuse, and has to discard a trump.
const long_trumps_code =
  "BYUBZMNCNFGLABGXUMEXNZNCZCOFXEPPRUCHATDPIQTIFPPSFABAGTAZVAHQSRWWTWRYOVEAHQHM"

// The card points.

// Returns the points and oudlers of the taker's side, whether it made the contract, and the margin.
fn counted(code: Str) -> (Text, Int, Bool, Int) {
  score = decode(code).score
  ("{F64(score.taker_half_points) / 2.0}", score.oudlers, score.is_made, score.margin)
}

test counted {
  four_code        => ("36", 1, false, 15)
  three_code       => ("49.5", 2, true, 9)
  five_code        => ("35", 0, false, 21)
  lost_excuse_code => ("51", 1, true, 0)
  slam_code        => ("91", 3, true, 55)
  alone_code       => ("50.5", 1, false, 1)
  routed_code      => ("4", 1, false, 47)
  long_trumps_code => ("74", 2, true, 33)
}

test "the cards are counted as the model counts them" (seed: Int) {
  var rng = random.new(seed)
  for _ in 0..10 {
    game = model.random_game(edit rng)
    score = decode(encode_deal(game.deal)).score
    taken = model.count(game, for_taker: true)
    expect F64(score.taker_half_points) == 2.0 * taken.points and score.oudlers == taken.oudlers
    expect F64(score.defense_half_points) == 2.0 * model.count(game, for_taker: false).points
    expect score.taker_half_points + score.defense_half_points == 2 * 91
    expect score.target == [56, 51, 41, 36][taken.oudlers]
    expect score.is_made == (taken.points >= F64(score.target))
    expect F64(score.margin) == (taken.points - F64(score.target)).abs().ceil()
  }
}

// The deal's value, and the players' scores.

// Returns the contract, the petit au bout, the handfuls and the slam.
fn parts_of(code: Str) -> (Int, Int, Int, Int) {
  score = decode(code).score
  (score.contract, score.petit_au_bout, score.handfuls, score.slam)
}

test parts_of {
  five_code                                => (-46, 0, 0, -200)
  lost_excuse_code                         => (50, -20, 0, 0)
  slam_code                                => (320, 40, 0, 400)
  adding("handful 1: double", slam_code)   => (320, 40, 30, 400)
  routed_code                              => (-432, 0, 0, -200)
  adding("handful 2: triple", routed_code) => (-432, 0, -40, -200)
}

test last_line {
  four_code                                     => "Scores: +80 +80 -240 +80"
  three_code                                    => "Scores: -136 +272 -136"
  five_code                                     => "Scores: -246 +246 +246 -492 +246"
  lost_excuse_code                              => "Scores: +90 -30 -30 -30"
  slam_code                                     => "Scores: +2280 -760 -760 -760"
  adding("handful 1: double", slam_code)        => "Scores: +2370 -790 -790 -790"
  adding("handful 1: single", slam_code)        => "Scores: +2340 -780 -780 -780"
  alone_code                                    => "Scores: -104 +26 +26 +26 +26"
  adding("handful 2: single\nHandful 1: DOUBLE", alone_code) => "Scores: -304 +76 +76 +76 +76"
  routed_code                                   => "Scores: +632 +632 +632 -1896"
  adding("handful 2: triple", routed_code)      => "Scores: +672 +672 +672 -2016"
  adding("handful 4: triple", long_trumps_code) => "Scores: -98 -98 -98 +294"
}

test "the replay shows the working, with each part on its own line" {
  expect decode(adding("handful 1: double", slam_code)).text.cut_text("legal card\n\n").1 == """
    The taker's side has 91 points, and the defenders have 0 points.
    With 3 oudlers, it needed 36, so the contract is made by 55.

    Contract       +320   (25 + 55) x 4
    Petit au bout   +40
    Handfuls        +30
    Slam           +400
    Value          +790

    Scores: +2370 -790 -790 -790

    """
  expect decode(alone_code).text.contains("""
    The taker's side has 50.5 points, and the defenders have 40.5 points.
    With 1 oudler, it needed 51, so the contract is lost by 1.
    """)
}

fn expect_model_score(game: model.Game) -> scoring.Score {
  score = decode(encode_deal(game.deal)).score
  expect [score.contract, score.petit_au_bout, score.handfuls, score.slam] == model.parts(game)
  expect score.value == model.parts(game).sum()
  expect score.players == model.scores(game) and score.players.sum() == 0
  score
}

test "a deal is scored as the model scores it" (seed: Int) {
  var rng = random.new(seed)
  for _ in 0..10 { _ = expect_model_score(model.random_game(edit rng)) }
}

test "deals with each kind of slam, petit au bout and handful are scored as the model says" {
  set_time_limit(120s)
  var rng = random.new(3)
  scores = List.filled_by(3000, _ => expect_model_score(model.random_game(edit rng)))
  expect Set.of(scores.map(score => score.slam)) == Set.of([-400, -200, 0, 200, 400])
  expect Set.of(scores.map(score => score.petit_au_bout))
    == Set.of([-60, -40, -20, -10, 0, 10, 20, 40, 60])
  expect Set.of(scores.map(score => score.handfuls)).has_all(Set.of([-40, -30, -20, 20, 30, 40]))
}
