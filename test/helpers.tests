// The sample deals and the helpers that the tests of the whole library share.

import random
import ../src/cards { Card }
import ../src/deals { Deal }
import ../tarot { Refusal, bad_code_message, decode, encode, encode_deal, refusal_message }

pub const three: [u8] = embed "../examples/three.txt"
pub const four: [u8] = embed "../examples/four.txt"
pub const five: [u8] = embed "../examples/five.txt"

// The codes of those deals, which were worked out by a separate program.
pub const three_code = "DAHSWPOETMXTUNDVXHMMEXPBXTOVAJJOGEQLRIOLHEUTIUDHCSGTLCIPGNQCOEVB"
pub const four_code = "CHLSNCJSTJNJXFEXHWEOFROMNWYPPTXMFLXBDFPKRTXZKXLFUYHLCYCGBIUSJEZISEO"
pub const five_code = "LTUSKRTWGGXFYZKWAHMIIAKZHSUPKUEPCWCNQKJORKZPJAOTTNYDKCFIJYWGLBGZFQGRS"

// A garde sans with an announced slam, whose taker has 12 trumps and the Excuse.
pub const slam_code = "JIRORNZBVVONXZVETLBRROJSHIEPUDLJMKOQISYSAJVUNZTSBJUCQWFVMIVTMTOPTFGXAMAXIH"

// A petite for five, played alone. The taker has 9 trumps, and a tenth from the dog.
pub const alone_code = "CDNUUGWMUEJGGHAJGUTUYDLPBZIIRMEHZAIANKAVYCGJUSXUGBZKRPXRCTREMRWIYNLDUMAK"

pub fn same_cards(a: [Card], b: [Card]) -> Bool { a.size == b.size and Set.of(a) == Set.of(b) }

pub fn refusal_of(deal: Deal) -> Refusal? {
  _ = encode_deal(deal) catch refusal { return refusal }
  none
}

// Returns the text's code, or the words of its refusal.
pub fn answer_to(text: [u8]) -> Text {
  encode(text) catch refusal { refusal_message(refusal) }
}

// Returns the code or the refusal of this code's typed form, with these lines added.
pub fn adding(lines: Str, code: Str) -> Text { answer_to(decode(code).typed + lines) }

// Returns the code's replay, or the words of its refusal.
pub fn shown_for(code: [u8]) -> Text {
  decode(code).text catch problem { bad_code_message(problem) }
}

pub fn last_line(code: Str) -> Text { decode(code).text.lines().last() else "" }

// Returns the code as a member might copy it out: in groups of five, and in either case.
pub fn copied_out(code: [u8], edit rng: random.Rng) -> List<u8> {
  var copied = List<u8>()
  for group in code.chunks(5) {
    for letter in group {
      copied.push(if rng.below(2) == 0 { letter } else { letter.lower_ascii() })
    }

    copied.extend(["-", " ", "\r\n", "\t"][rng.below(4)])
  }

  copied
}
