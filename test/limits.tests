// The limits on a typed deal's size and on a code's length.

import big { Nat }
import ../src/cards
import ../src/codes
import ../src/deals
import ../src/letters
import ../src/number
import ../src/subsets
import ../tarot { decode, encode, max_code_letters }
import ./helpers { answer_to, four, four_code, shown_for }

// A typed deal's size.

const too_long = "the text is too long to be a deal (over 65536 bytes)"

// Returns the text with a last comment that brings it to this size.
fn padded(text: [u8], size: Size) -> List<u8> { concat([text, "#".repeat(size - text.size)]) }

test "a typed deal may have 65,536 bytes, and no more" {
  expect encode(padded(four, 65_536)) == four_code
  expect answer_to(padded(four, 65_537)) == too_long
}

test "a text that's too long is refused for that, ahead of any other fault" {
  expect answer_to(padded("nonsense\n", 70_000)) == too_long
}

test "the size limit counts a word processor's spaces as they were given" {
  pasted = four.replace(" ", "\u{202f}")
  expect encode(padded(pasted, 65_536)) == four_code
  expect answer_to(padded(pasted, 65_537)) == too_long
}

// A code's length.

test "a code may have 100 letters, counting any A in front but no hyphens" {
  expect max_code_letters == 100

  code = four_code
  expect code.size == 67
  hyphen = each("", "-")
  longest = ("A".repeat(33) + code).char_list().map(letter => "{letter}{hyphen}").join("")
  expect decode(longest) == decode(code)
  expect shown_for("A{longest}") == "the code is too long to be a deal"
}

test "a code that's too long and has a stray character is refused for whichever comes first" {
  expect shown_for("Z".repeat(100) + "3Z") == "character 101 of the code isn't a letter from A to Z"
  expect shown_for("Z".repeat(101) + "3") == "the code is too long to be a deal"
}

test "a number with more in it than a deal is refused" {
  expect codes.deal_of(letters.write(Nat.from_u64(26).pow(95))) fails :too_long
}

test "no deal needs more letters than the reader accepts" {
  // This allows every call, discard and handful, and every card of the hand at each turn.
  players: deals.PlayerCount = each(3, 4, 5)
  size = deals.hand_size(players)
  dog_size = deals.dog_size(players)
  var counts: List<u64> = [3, 5, 5, 4, 2, 16, subsets.count(cards.deck, dog_size)]
  counts.push(subsets.count(cards.deck[..size + dog_size], dog_size))
  for hands_left in 1..=players {
    counts.push(subsets.count(cards.deck[..hands_left * size], size))
    for held in 1..=size { counts.push(u64(held)) }
    counts.push(4)
  }

  largest = number.pack(counts.map(count => number.Choice { index: count - 1, count }))
  expect letters.write(largest).size <= letters.max_letters
}
