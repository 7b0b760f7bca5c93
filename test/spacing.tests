// The spaces and dashes that a word processor puts in place of plain ones.

import random
import ../model
import ../src/typed
import ../tarot { decode, encode, encode_deal }
import ./helpers { answer_to, copied_out, four, four_code, shown_for, three, three_code }

const spaces: List<Text> = ["\u{a0}", "\u{2009}", "\u{202f}"]
const dashes: List<Text> = ["\u{2010}", "\u{2011}", "\u{2012}", "\u{2013}", "\u{2014}"]

// Returns the text with spaces, hyphens and stray bytes put in at random. The bytes are those that
// the spaces and dashes are made of, but never make up a whole one.
fn disturbed(text: [u8], edit rng: random.Rng) -> List<u8> {
  extras: List<List<u8>> = [[' '], [' '], ['-'], [0xc2, ' '], [' ', 0xa0], [0xe2, 0x80, '-']]
  var pieces = text.map(byte => [byte].list())
  for _ in 0..rng.below(4) {
    pieces.insert(rng.below(pieces.size + 1), extras[rng.below(extras.size)])
  }

  pieces.flatten()
}

// Returns the text with each of this byte kept, or changed to one of the others, at random.
fn retyped(text: [u8], plain: u8, others: [Text], edit rng: random.Rng) -> List<u8> {
  var changed = List<u8>()
  for byte in text {
    if byte == plain and rng.below(4) > 0 {
      changed.extend(others[rng.below(others.size)])
    } else {
      changed.push(byte)
    }
  }

  changed
}

test "a deal may have a word processor's spaces" {
  expect encode(four.replace(":", "\u{a0}:")) == four_code
  expect encode(four.replace(" ", each("\u{202f}", "\u{2009}"))) == four_code
  expect encode(three.replace("contract: garde sans", "contract: garde\u{a0}sans")) == three_code
}

test "a code may have a word processor's spaces and dashes" {
  code = four_code
  pasted = "{code[..5]}\u{a0}{code[5..20]}\u{2011}{code[20..40]}\u{2013}{code[40..]}"
  expect decode(pasted) == decode(code)
}

test "a text gets the same code or refusal with a word processor's spaces" (seed: Int) {
  var rng = random.new(seed)
  deal = typed.write(model.random_game(edit rng).deal)
  for _ in 0..10 {
    text = disturbed(deal, edit rng)
    expect answer_to(retyped(text, ' ', spaces, edit rng)) == answer_to(text)
  }
}

test "a code gets the same replay or refusal with a word processor's spacing" (seed: Int) {
  var rng = random.new(seed)
  code = encode_deal(model.random_game(edit rng).deal)
  for _ in 0..10 {
    plain = disturbed(copied_out(code, edit rng), edit rng)
    pasted = retyped(retyped(plain, ' ', spaces, edit rng), '-', dashes, edit rng)
    expect shown_for(pasted) == shown_for(plain)
  }
}

test "a no-break space counts as one character of a code, and a part of one is refused" {
  code = four_code
  expect decode("{code[..5]}\u{a0}{code[5..9]}é{code[10..]}") fails :not_a_letter(11)
  expect decode(concat([code[..5], [0xa0], code[5..]])) fails :not_a_letter(6)
}

test "no other character outside ASCII is taken for a space or a hyphen" {
  code = four_code
  for number in u32(0x80)..=0x3000 {
    c = "{Char.of(number) else panic("it's a character")}"
    if not spaces.has(c) { expect encode(concat([c, four])) fails :unreadable(_) }
    if not spaces.has(c) and not dashes.has(c) { expect decode(c + code) fails :not_a_letter(1) }
  }
}

test "a part of a space or a dash is refused, even at the very end" {
  code = four_code
  for whole in spaces + dashes {
    for at in 1..whole.size {
      for piece in [whole.bytes[..at], whole.bytes[at..]] {
        expect decode(concat([code, piece])) fails :not_a_letter(68)
        expect encode(concat([four, piece])) fails :unreadable(_)
        expect encode(concat([four, "#", piece])) == code
      }
    }
  }
}
