// Which deals are refused, and for what. Those with a fault in a handful are in handfuls.tests.

import random
import ../model
import ../src/cards { Card }
import ../src/codes
import ../src/deals { Deal }
import ../src/play { IllegalPlay }
import ../src/samples
import ../tarot { Refusal, decode, encode, encode_deal, refusal_message }
import ./helpers { answer_to, five, last_line, refusal_of }

// Refusals.

test "at every turn, each card is accepted or refused as the model says" (seed: Int) {
  set_time_limit(120s)
  var rng = random.new(seed)
  game = model.random_game(edit rng)
  players = game.deal.hands.size
  for at, turn in game.turns[..game.turns.size - 1] {
    (card, broken) = rng.choice(turn.options) else panic("the hand has a card")
    deal = Deal { ..game.deal, plays: game.deal.plays[..at] + [card] }
    expected = match broken {
      some(duty) => Refusal.illegal_play(IllegalPlay {
        trick: at / players + 1,
        player: turn.player,
        card,
        duty,
      })
      none => :bad_deal(:unfinished((at + 1) / players + 1))
    }

    expect refusal_of(deal) == expected
  }
}

test "a play that's a card short or a card over is refused" (seed: Int) {
  var rng = random.new(seed)
  deal = model.random_game(edit rng).deal
  tricks = deal.hands[0].size
  short = Deal { ..deal, plays: deal.plays[..deal.plays.size - 1] }
  expect refusal_of(short) == :bad_deal(:unfinished(tricks))
  expect encode_deal(Deal { ..deal, plays: deal.plays + [deal.dog[0]] }) fails :illegal_play(_)
}

test "a deal with a card changed is refused, or comes back as it was given" (
  seed: Int,
  card: Card,
) {
  var rng = random.new(seed)
  var deal = model.random_game(edit rng).deal
  match rng.below(4) {
    0 => deal.hands[rng.below(3)][rng.below(15)] = card
    1 => deal.called = card
    2 => if not deal.discard.is_empty() { deal.discard[0] = card }
    else => deal.plays.swap(rng.below(72), rng.below(72))
  }

  code = encode_deal(deal) catch _ { return }
  expect codes.deal_of(code) == deal.tidied()
}

test "a deal with several faults is refused for the first, in the order of the game" {
  // Each change adds a fault that comes before all those that are already there.
  var text = five.replace("discard: 3S", "discard: 4S")
  expect answer_to(text) == "4S was discarded, but isn't in the taker's hand or the dog"
  text = text.replace("called: KD", "called: QD")
  expect answer_to(text) == "the taker may not call QD"
  text = text.replace("dog: 3D", "dog: 4D")
  expect answer_to(text) == "4D was dealt twice"
  text = text.replace("dealer: 5", "dealer: 6")
  expect answer_to(text) == "there's no player 6"
  text = text.replace("slam: yes", "slam: oui")
  expect answer_to(text) == "line 5: this should say yes or no"
}

test "refusals are put into words" {
  expect refusal_message(
    refusal_of(Deal { ..decode("B").deal, plays: [] }) else panic("it's refused")
  ) == "the play stops before the end of trick 1"
  expect refusal_message(:bad_deal(:missing_call))
    == "with five players, the taker has to call a card"
  expect encode("dealer") fails :unreadable(_)
}

// Rare deals that are legal.

test "after a first lead of the Excuse, the called suit may be opened with any card" {
  code = "HGKQCZHAKVEOWVYQQQNWLWODMHOJBMOSEFZMMLYEMWIGOHVHMREXSDLWKICGQUDHHO"
  shown = decode(code)
  expect shown.deal.called == samples.card("KS") and shown.deal.hands[3].has(samples.card("KS"))
  expect shown.deal.plays[..5] == samples.pile("EX 10S NS 2S 1S")
  expect shown.tricks[0].plays[1].player == 4
  expect last_line(code) == "Scores: -49 -49 +98 +49 -49"
  expect encode(shown.typed) == code
}

test "a deal with a petit sec is accepted" {
  code = "GLWENFIJUTSEKGLTCFKNYFYNLHXFYJFXZSHZHWRXQKIHHXVDCBBXYLETHVHKOTTVVGSQ"
  shown = decode(code)
  expect shown.deal.hands[2].filter(card => not card.is_plain()) == samples.pile("T1")
  expect last_line(code) == "Scores: -168 +56 +56 +56"
  expect encode(shown.typed) == code
}

test "a taker who holds all four kings may call one, and plays alone" {
  code = "FYVCOZPMRRSBWQVPVLGUMPDYICKTDTEZHCOURSCILGVVPXDSDPGTHKCXBZNYVOHIHKWC"
  shown = decode(code)
  hand = shown.deal.hands[shown.deal.taker - 1]
  expect samples.pile("KS KH KD KC").all(king => hand.has(king))
  expect shown.text.lines()[1] == "The taker called KD, and played alone."
  expect last_line(code) == "Scores: +44 -176 +44 +44 +44"
  expect encode(shown.typed) == code
}
