// Codes that were copied wrongly. A slip is a D for an O, or an O for a D.

import random
import ../model
import ../src/codes
import ../src/replay { Replay }
import ../tarot { decode, encode, encode_deal }
import ./helpers {
  adding, alone_code, copied_out, five_code, four_code, last_line, shown_for, three_code,
}

// Returns the code with `mistake` in place of `meant`, which starts at the letter with this number.
// Letters count from 1, as they do in a replay.
fn miscopied(code: Str, number: Int, meant: Str, mistake: Str) -> Text {
  end = number - 1 + meant.size
  expect code[number - 1..end] == meant
  "{code[..number - 1]}{mistake}{code[end..]}"
}

// Returns the right code's replay, as it should be if the letter with this number was put right.
fn forgiven(right: [u8], number: Int, letter: Char) -> Replay {
  shown = replay.of(codes.deal_of(right))
  line = "Letter {number} of the code was read as {letter}."
  Replay { ..shown, text: "{line}\n{shown.text}", changed_letter: number }
}

// Returns the positions of the code's Ds and Os.
fn look_alikes(code: [u8]) -> List<Int> {
  List.filled_by(code.size, at => at).filter(at => code[at] is 'D' | 'O')
}

// Returns the code with a slip between D and O at this position.
fn with_slip(code: [u8], at: Int) -> List<u8> {
  concat([code[..at], if code[at] == 'D' { "O" } else { "D" }, code[at + 1..]])
}

// Returns each way to copy the code with two slips between D and O.
fn with_two_slips(code: [u8]) -> List<List<u8>> {
  places = look_alikes(code)
  places.flat_map(first => {
    places.filter(at => at > first).map(second => with_slip(with_slip(code, first), second))
  })
}

// True if these capitals are some deal's code with two neighbors swapped, or with two slips.
fn has_another_reading(given: [u8]) -> Bool {
  var others = with_two_slips(given)
  for at in 1..given.size {
    others.push(concat([given[..at - 1], [given[at], given[at - 1]], given[at + 1..]]))
  }

  for other in others {
    _ = codes.deal_of(other) catch _ { continue }
    return true
  }

  false
}

// Any one typo.

test "a right code has no letter changed, and no added line" {
  shown = decode(four_code)
  expect shown.changed_letter is none
  expect shown.text.starts_with("Player 1 dealt. Player 3 took a garde.\n")
}

test "a code that's copied out shows its deal, unless it has a typo" (seed: Int) {
  var rng = random.new(seed)
  deal = model.random_game(edit rng).deal
  code = encode_deal(deal).into_bytes()
  expect decode(copied_out(code, edit rng)).deal == deal.tidied()

  for at in 1..code.size {
    var wrong = copy code, swapped = copy code
    wrong[at] = 'A' + (code[at] - 'A' + 1 + u8(rng.below(25))) % 26
    if (code[at], wrong[at]) is ('D', 'O') | ('O', 'D') and not has_another_reading(wrong) {
      expect decode(copied_out(wrong, edit rng)) == forgiven(code, at + 1, Char(code[at]))
    } else {
      expect decode(copied_out(wrong, edit rng)) fails :mistyped
    }

    swapped.swap(at - 1, at)
    if swapped != code { expect decode(copied_out(swapped, edit rng)) fails :mistyped }
  }
}

test "a Q or a zero isn't taken for an O" {
  expect decode(miscopied(four_code, 20, "O", "Q")) fails :mistyped
  expect decode(miscopied(four_code, 20, "O", "0")) fails :not_a_letter(20)
}

test "an empty code is refused, and so is a lone D or O" {
  expect decode(each("", " - ", "D", "O")) fails :mistyped
}

// One slip.

test "an O that was copied as a D is put right" {
  shown = decode(miscopied(four_code, 20, "O", "D"))
  expect shown.text == "Letter 20 of the code was read as O.\n{decode(four_code).text}"
  expect shown.changed_letter == 20 and encode(shown.typed) == four_code
  expect shown == forgiven(four_code, 20, 'O')
  expect decode(miscopied(four_code, 67, "O", "D")) == forgiven(four_code, 67, 'O')
}

test "a D that was copied as an O is put right, and an A at the start counts as a letter" {
  given = miscopied(three_code, 1, "D", "O")
  expect decode(given) == forgiven(three_code, 1, 'D')
  expect decode("AA{given}") == forgiven(three_code, 3, 'D')
  expect decode("A".repeat(36) + given) == forgiven(three_code, 37, 'D')
  expect decode("A".repeat(37) + given) fails :too_long
}

test "the changed letter is named as a capital, and its number skips spaces and dashes" {
  groups = miscopied(five_code, 52, "D", "O")
    .lower_ascii().bytes
    .chunks(10)
    .map(group => group.utf8_lossy())
  given = groups.join(each("-", " \r\n", "\u{a0}", "\u{2013}"))
  expect decode(given) == forgiven(five_code, 52, 'D')
}

test "a code with handfuls is put right" {
  right = adding("handful 1: double\nhandful 2: single", alone_code)
  expect right == "BVXXCJQBWFBMOSFNFQDWORYMFXKZHXEOZFRACCVUCCKDJPGNWUNTDPHDFJHKGGCLWMWRISMAK"
  shown = decode(miscopied(right, 13, "O", "D"))
  expect shown == forgiven(right, 13, 'O')
  expect shown.text.lines()[1] == "Player 2 dealt. Player 1 took a petite."
  expect shown.text.ends_with("Scores: -304 +76 +76 +76 +76\n")
}

test "a change that passes the check, but gives no deal, leaves the refusal as it was" {
  rest =
    "FPWACNYUFGUSEACBMJQXJXWPWHGPGTYWPGMNUSLHWQYVORHYZXSTIGXKSAVGNQPOPKFLIHPSWKXWURJFVCSYVTMGCOLBKU"
  expect decode("D{rest}") fails :too_long
  expect decode("O{rest}") fails :mistyped
}

test "each D or O of a code is put right, unless the slip could be a swap or two slips" {
  var rng = random.new(4), slipped = 0, refused = 0
  for _ in 0..400 {
    zeros = "A".repeat(rng.below(3))
    code = concat([zeros, encode_deal(model.random_game(edit rng).deal)])
    for at, letter in code {
      if letter is not 'D' | 'O' { continue }
      given = with_slip(code, at)
      slipped += 1
      if has_another_reading(given) {
        expect decode(copied_out(given, edit rng)) fails :mistyped
        refused += 1
      } else {
        expect decode(copied_out(given, edit rng)) == forgiven(code, at + 1, Char(letter))
      }
    }
  }

  // These were counted in a run with this seed: the 400 codes have 2,252 Ds and Os, and a slip at 2
  // of them has another reading. They show that both branches above were tried, and change only if
  // the model deals other games.
  expect (slipped, refused) == (2252, 2)
}

// A slip that could also be a swap.

test "a slip is refused if it could be a swap in another deal's code" {
  right = "YYDGWDEWSYBNMSHWQNFFRAWIUCHPEJEIOUESLEJLBPSFSLSDTSCIVUEVXOKAEDNP"
  given = miscopied(right, 62, "D", "O")
  other = miscopied(given, 7, "EW", "WE")
  expect decode(right).changed_letter is none and decode(other).changed_letter is none
  expect decode(right).deal != decode(other).deal
  expect decode(given) fails :mistyped
}

test "a slip is refused if it could be a swap in another deal's code that starts with an A" {
  right = "SANDTLOQVQPOCVOIYLKIEHJHZFGOSAJGHDAEEKVPMGOTKGOBIKURGRVONTSGWBU"
  given = miscopied(right, 56, "O", "D")
  other = miscopied(given, 1, "SA", "AS")
  expect decode(right).changed_letter is none and decode(other).changed_letter is none
  expect decode(given) fails :mistyped
}

test "a slip is put right if a swap would pass the check, but give no deal" {
  right = "VMCTHNHTXJNFZSJYYHVOWVDHEPCJPLFLXVRLEGXEGLUKLIAVQKVKSZZPHICJWFJO"
  given = miscopied(right, 64, "O", "D")
  expect decode(miscopied(given, 6, "NH", "HN")) fails :too_long
  expect decode(given) == forgiven(right, 64, 'O')
}

// Two slips.

test "two slips in the four-player code are refused" {
  expect decode(miscopied(four_code, 20, "OFRO", "DFRD")) fails :mistyped
}

// The codes of two deals, which differ only between D and O, in letters 20, 28 and 29.
const garde_sans_code = "DRCVKANRYEVHJWJRKRPDIHAJDRKOOPDKYTWNULKSHYVWNLVRIEUEPHXGARUUYFTD"
const garde_contre_code = "DRCVKANRYEVHJWJRKRPOIHAJDRKDDPDKYTWNULKSHYVWNLVRIEUEPHXGARUUYFTD"

test "right codes that are three slips apart each show their own deal, with no added line" {
  expect decode(garde_sans_code).text.starts_with("Player 3 dealt. Player 1 took a garde sans.\n")
  expect last_line(garde_sans_code) == "Scores: -432 +216 +216"
  expect last_line(garde_contre_code) == "Scores: -1242 +414 +414 +414"

  code = each(garde_sans_code, garde_contre_code)
  expect decode(code) == replay.of(codes.deal_of(code))
}

test "two slips in one deal's code are refused, though they're one slip in another's" {
  // The first is one slip from the garde contre's code, and the second is two.
  given = miscopied(garde_sans_code, 28, "OO", each("DD", "DO"))
  for copied in [given, given.lower_ascii(), given.replace("R", "-R-"), "AA{given}"] {
    expect shown_for(copied) == "the code has a wrong, missing or extra letter"
  }
}

test "a slip each way is refused, though that's one slip in another deal's code" {
  right = "ZPYKSTCHVMQNQJNSCSOWKISKLUDDWTXXYZQQNGZEGEYIHTLKOQYCHSNVJKUEKG"
  expect last_line(right) == "Scores: +120 +120 +120 -360"
  expect decode(miscopied(miscopied(right, 19, "O", "D"), 27, "D", "O")) fails :mistyped
}

test "a slip is put right if two other changes would pass the check, but give no deal" {
  right = "BGMYBMETHEDTWGOYIZOOVCBGCVGEYFSEPCBKMUSUZDEVYMMGVTIHNOYPGYYKUHQGWPYQEHUWBG"
  given = miscopied(right, 20, "O", "D")
  expect decode(miscopied(miscopied(given, 11, "D", "O"), 19, "O", "D")) fails :too_long
  expect decode(given) == forgiven(right, 20, 'O')
}

test "a deal's code with any two slips between D and O is refused" {
  // Only about 1 pair in 1,300 is also one slip in another deal's code, so this takes many deals.
  var rng = random.new(5)
  for _ in 0..2000 {
    zeros = "A".repeat(rng.below(3))
    code = concat([zeros, encode_deal(model.random_game(edit rng).deal)])
    for given in with_two_slips(code) { expect decode(copied_out(given, edit rng)) fails :mistyped }
  }
}

// What no check can catch.

test "a code that's cut short can be another deal's right code" {
  whole = "FOTVZYQXHOBCRCURMXLZHQMSHJHRAZFNDWBOOMCLPZAYFAPLIHRLKUHGTCDHZHZWD"
  cut = whole[..whole.size - 4]
  expect last_line(whole) == "Scores: +84 +84 +84 -168 -84"
  expect last_line(cut) == "Scores: +420 +420 -1260 +420" and decode(cut).changed_letter is none
}
