import ./samples { card, pile }

// This is readable, though far from legal.
const sample = """
  dealer: 3
  taker: 1
  contract: garde sans
  slam: yes
  called: KH
  hand 1: 1S 2S
  hand 2: 10H EX
  dog: T21
  discard: ND
  handful 2: triple
  handful 1: single
  trick 1: 1S 10H
  trick 2: 2S

  """

test "each part of a deal is read, and written back" {
  deal = read(sample)
  expect deal == Deal {
    dealer: 3,
    taker: 1,
    contract: :garde_sans,
    slam: true,
    called: card("KH"),
    hands: [pile("1S 2S"), pile("10H EX")],
    dog: pile("T21"),
    discard: pile("ND"),
    plays: pile("1S 10H 2S"),
    handfuls: [Handful { player: 2, size: :triple }, Handful { player: 1, size: :single }],
  }

  expect write_setup(deal) == sample.cut_text("trick").0
}

test "case, spacing, commas, comments and line endings don't matter" {
  loose = sample.upper_ascii()
    .replace(":", " :\t")
    .replace("1S ", "1S,")
    .replace("HAND ", "hand")
    .replace("HANDFUL ", "Handful")
    .replace("\n", " # a: b\r\n\r\n")
    .replace("GARDE", "Garde  ")
  expect read(concat(["\u{feff}", loose, "# Andr", [0xe9]])) == read(sample)
}

test "a petite is also called a prise, and no slam needs no line" {
  expect read(sample.replace("garde sans", "prise")).contract == :petite
  expect not read(sample.replace("slam: yes", each("", "slam: no"))).slam
}

fn complaint(old_text: Str, new_text: Str) -> Text {
  _ = read(sample.replace(old_text, new_text)) catch typo { return "{typo}" }
  "fine"
}

test complaint {
  "dealer: 3", "dealer 3"      => "line 1: there's no colon"
  "dealer: 3", "dealer: Anne"  => `line 1: "Anne" isn't a player's number`
  "dealer: 3", "donneur: 3"    => `line 1: "donneur" isn't a part of a deal`
  "dealer: 3", "taker: 3"      => `line 2: "taker" was already given`
  "dealer: 3", ""              => `there's no line for "dealer"`
  "taker: 1", ""               => `there's no line for "taker"`
  "contract", "#"              => `there's no line for "contract"`
  "hand ", "#"                 => `there's no line for "hand 1"`
  "dog", "#"                   => `there's no line for "dog"`
  "garde sans", "pousse"       => "line 3: the contract should be petite, garde, garde sans or garde contre"
  "yes", "oui"                 => "line 4: this should say yes or no"
  "KH", "KH KS"                => `line 5: "KH KS" isn't a card`
  "hand 2", "hand 3"           => `line 7: the next hand should be "hand 2"`
  "T21", "T22"                 => `line 8: "T22" isn't a card`
  "T21", "\u{1b}[2J"           => `line 8: "?[2J" isn't a card`
  "trick 2", "trick 1"         => `line 13: the next trick should be "trick 2"`
  "1S 10H", "1S"               => "line 12: trick 1 has 1 card, for 2 hands"
  "trick 2:", "trick 2: 3S 4S" => "line 13: trick 2 has 3 cards, for 2 hands"
}

const how_to_show = `a handful is typed like "handful 3: double", and is single, double or triple`

test "a handful's line needs a player's number and a size" {
  line = each(
    "handful: triple",
    "handful two: triple",
    "handful 2 3: triple",
    "handful 99999999999999999999: triple",
    "handful 2:",
    "handful 2: huge",
    "handful 2: single double",
  )
  expect complaint("handful 2: triple", line) == "line 10: {how_to_show}"
}

test "a player has one handful line, however the number is written" {
  expect complaint("handful 1", each("handful 2", "HANDFUL02", "handful +2"))
    == `line 11: "handful 2" was already given`
}

test "a handful's line may come anywhere" {
  lines = sample.lines().filter(line => not line.starts_with("handful")).map(line => Text(line))
  at = each(0..=lines.size)
  deal = read((lines[..at] + ["handful 7: double"] + lines[at..]).join("\n"))
  expect deal == Deal { ..read(sample), handfuls: [Handful { player: 7, size: :double }] }
}

test "hand, handful and trick name a part unless a letter follows" {
  kind = each("hand", "handful", "trick")
  for next in u8(0)..=255 {
    if next is '#' | '\n' { continue }
    label = concat([kind.upper_ascii(), [next], "9"])
    reason = if next is 'A'..='Z' | 'a'..='z' {
      "\"{label.utf8_lossy()}\" isn't a part of a deal"
    } else if kind == "handful" {
      how_to_show
    } else {
      "the next {kind} should be \"{kind} 1\""
    }

    expect (read(concat([label, ": 1S"])) fails typo) and typo == Typo { line: 1, reason }
  }
}

test "a long quote ends between two characters" {
  // The é is the 24th and 25th bytes.
  expect complaint("dealer: 3", "Tournoi de Lyon, le 9 février: 3")
    == `line 1: "Tournoi de Lyon, le 9 f" isn't a part of a deal`
}

test "a byte that isn't UTF-8 is marked in a quote, even at its end" {
  expect quoted(concat(["1S", [0xe9]])) == "\"1S\u{fffd}\""
}
