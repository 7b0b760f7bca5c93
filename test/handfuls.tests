// Typing, checking and showing handfuls. What they're worth is in score.tests.

import random
import ../model
import ../src/codes
import ../src/deals { Deal, Handful, HandfulSize }
import ../tarot { decode, encode, encode_deal }
import ./helpers { adding, alone_code, answer_to, four, refusal_of, slam_code }

test "a handful comes back if it's held, and is refused otherwise" (seed: Int) {
  var rng = random.new(seed)
  bare = model.game_without_handfuls(edit rng).deal
  for player in 1..=bare.hands.size {
    for size in HandfulSize.all {
      handful = Handful { player, size }
      deal = Deal { ..bare, handfuls: [handful] }
      if model.holds(deal, handful) {
        expect codes.deal_of(encode_deal(deal)) == deal.tidied()
      } else {
        expect refusal_of(deal) == :bad_deal(:too_few_trumps(handful))
      }
    }
  }
}

test "13 trumps are too few for a triple handful" {
  expect adding("handful 1: triple", slam_code)
    == "player 1 has too few trumps for a triple handful"
}

fn answer_with(last_lines: Str) -> Text { answer_to(concat([four, last_lines])) }

test answer_with {
  "handful: T1 T2"                       => `line 29: a handful is typed like "handful 3: double", and is single, double or triple`
  "handful 3: huge"                      => `line 29: a handful is typed like "handful 3: double", and is single, double or triple`
  "handful 3: single\nhandful 3: single" => `line 30: "handful 3" was already given`
  "handful 5: single"                    => "there's no player 5 to show a handful"
  "handful 5: single\nhandful 3: single" => "player 3 has too few trumps for a single handful"
  "handfuls: 2"                          => `line 29: "handfuls" isn't a part of a deal`
  "tricks won: 12"                       => `line 29: "tricks won" isn't a part of a deal`
  "hand 6: 1S"                           => `line 29: the next hand should be "hand 5"`
}

test "a fault in a handful comes before an illegal card" {
  illegal = four.replace("6S 1S", "6S T5")
  expect answer_to(illegal) == "trick 3: player 1 played T5, but had to follow suit"
  expect answer_to(concat([illegal, "handful 5: single\nhandful 3: single"]))
    == "player 3 has too few trumps for a single handful"
}

test "the typed form lists the handfuls by player, just before the tricks" {
  code = adding("handful 2: single\nHandful 1: DOUBLE", alone_code)
  (setup, tricks) = decode(alone_code).typed.cut_text("trick 1:")
  expect decode(code).typed
    == "{setup}handful 1: double\nhandful 2: single\ntrick 1:{tricks else ""}"
  expect encode(decode(code).typed) == code
}

test "the replay's opening lists the handfuls by player" {
  lines = decode(adding("handful 2: single\nHandful 1: DOUBLE", alone_code)).text.lines()
  expect lines[2..5].join("\n")
    == "Player 1 showed a double handful.\nPlayer 2 showed a single handful.\n"
}
