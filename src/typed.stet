// Reads and writes a deal as it is typed, with a line such as "hand 2: 1S KH T21" for each part.
// README.md describes the form. Whether the deal is legal is decided elsewhere.

part typed_form, typed_proof

import ./cards { Card }
import ./deals { Contract, Deal, Handful, HandfulSize }
import ./spacing

// Why a text couldn't be read. Lines count from 1. There's no number for one that's missing, or
// for a text that's too long.
pub data Typo { line: Int?, reason: Text }

pub Typo is Shown {
  fn text(self) -> Text {
    if @line is some(line) { "line {line}: {@reason}" } else { @reason }
  }
}

// What's wrong with the line that's being read.
type BadLine { reason: Text }

type TypedTrick { line: Int, plays: List<Card> }

// What has been read so far.
type Draft {
  dealer: Int? = none,
  taker: Int? = none,
  contract: Contract? = none,
  slam: Bool? = none,
  called: Card? = none,
  hands: List<List<Card>> = [],
  dog: List<Card>? = none,
  discard: List<Card>? = none,
  handfuls: List<Handful> = [],
  tricks: List<TypedTrick> = [],
}

// The most bytes that a typed deal may have. Reading takes many times a text's size in memory.
pub const max_size = 65_536

// Some editors begin a file with this.
const byte_order_mark = "\u{feff}"

// This takes bytes, so that a comment may be in any encoding.
pub fn read(text: [u8]) -> Deal fails Typo {
  claim succeeds == is_well_formed(text)
  claim if succeeds { says(text, result) }

  // A text that's too long is refused for that, whatever it holds.
  claim if not fits(text) {
    fails Typo { line: none, reason } and reason.starts_with("the text is too long to be a deal")
  }

  if text.size > max_size {
    fail Typo { line: none, reason: "the text is too long to be a deal (over {max_size} bytes)" }
  }

  spec lines = lines_of(text)
  plain = spacing.with_plain_spaces(text)
  var draft = Draft {}
  for at, whole_line in (plain.strip_prefix(byte_order_mark) else plain).split('\n').list() {
    invariant are_readable(lines[..at]) and draft.has_read(lines[..at])

    content = whole_line.cut('#').0.trim()
    prove content == lines[at] and lines[..at + 1] == lines[..at] + [content]
    spec before = draft
    proof counts_agree(before, lines[..at], content)
    if not content.is_empty() {
      draft.add_line(at + 1, content) catch bad { fail Typo { line: at + 1, reason: bad.reason } }
    }

    proof one_more_line(before, draft, lines[..at], content)
  }

  draft.finish()
}

fn Draft.add_line(edit self, line: Int, content: [u8]) fails BadLine {
  proved require not content.is_empty()
  claim succeeds == is_readable(content, (old self).count_of(part_of(content)), (old self).handfuls)
  claim if succeeds { @adds_to(old self, content) }

  // An unknown label is refused as such, and is never taken for a slip in some other part.
  claim if part_of(content) == :unknown and content.has(':') {
    fails BadLine { reason } and reason.ends_with("isn't a part of a deal")
  }

  (before, after) = content.cut(':')
  value = after else fail BadLine { reason: "there's no colon" }
  label = normalized(before)
  match label {
    "dealer" => set_once(edit @dealer, read_player(value), label)
    "taker" => set_once(edit @taker, read_player(value), label)
    "contract" => set_once(edit @contract, read_contract(value), label)
    "slam" => set_once(edit @slam, read_yes_or_no(value), label)
    "called" => set_once(edit @called, read_card(value.trim()), label)
    "dog" => set_once(edit @dog, read_cards(value), label)
    "discard" => set_once(edit @discard, read_cards(value), label)
    else => if starts_with_word(label, "hand") {
      check_next(label, "hand", @hands.size + 1)
      @hands.push(read_cards(value))
    } else if starts_with_word(label, "trick") {
      check_next(label, "trick", @tricks.size + 1)
      @tricks.push(TypedTrick { line, plays: read_cards(value) })
    } else if starts_with_word(label, "handful") {
      @add_handful(read_handful(label, value))
    } else {
      fail BadLine { reason: "{quoted(before.trim())} isn't a part of a deal" }
    }
  }
}

fn Draft.add_handful(edit self, handful: Handful) fails BadLine {
  if @handfuls.any(earlier => earlier.player == handful.player) {
    fail BadLine { reason: "\"handful {handful.player}\" was already given" }
  }

  @handfuls.push(handful)
}

fn Draft.finish(take self) -> Deal fails Typo {
  claim every lines: List<List<u8>> {
    if (old self).has_read(lines) {
      succeeds == is_whole(lines) and if succeeds { gives(lines, result) }
    }
  } by {
    same_plays((old self).tricks, values_for(lines, :trick))
  }

  dealer = @dealer else fail missing("dealer")
  taker = @taker else fail missing("taker")
  contract = @contract else fail missing("contract")
  if @hands.is_empty() { fail missing("hand 1") }
  dog = @dog else fail missing("dog")

  // The last trick may be short, since play often stops at an illegal card.
  for at, trick in @tricks {
    is_last = at == @tricks.size - 1
    size = trick.plays.size
    if size > @hands.size or (size < @hands.size and not is_last) {
      reason = "trick {at + 1} has {size.with_noun("card", "cards")}, for {@hands.size.with_noun("hand", "hands")}"
      fail Typo { line: trick.line, reason }
    }
  }

  Deal {
    dealer,
    taker,
    contract,
    slam: @slam else false,
    called: @called,
    hands: @hands,
    dog,
    discard: @discard else [],
    plays: @tricks.flat_map(trick => trick.plays),
    handfuls: @handfuls,
  }
}

fn missing(label: Str) -> Typo {
  Typo { line: none, reason: "there's no line for \"{label}\"" }
}

fn set_once<T: Owned>(edit slot: T?, take value: T, label: Str) fails BadLine {
  if slot is not none { fail BadLine { reason: "\"{label}\" was already given" } }
  slot = value
}

// True if the label starts with this word, and not with a longer one, as "handfuls" does.
fn starts_with_word(label: Str, word: Str) -> Bool {
  label.starts_with(word) and not (label.get(word.size) is some(next) and next.is_letter())
}

fn check_next(label: Str, kind: Str, next: Int) fails BadLine {
  proved require label.starts_with(kind)
  claim succeeds == (number_in(label.bytes.strip_prefix(kind) else []) == next)

  if label.trim_prefix(kind).trim().to_int() != next {
    fail BadLine { reason: "the next {kind} should be \"{kind} {next}\"" }
  }
}

fn read_player(value: [u8]) -> Int fails BadLine {
  claim if succeeds { number_in(value) == result } else { number_in(value) is none }

  value.trim().to_int()
    else fail BadLine { reason: "{quoted(value.trim())} isn't a player's number" }
}

fn read_contract(value: [u8]) -> Contract fails BadLine {
  claim if succeeds { contract_in(value) == result } else { contract_in(value) is none }

  name = normalized(value)
  if name == "prise" { return :petite }
  Contract.all.first_where(contract => contract.label == name)
    else fail BadLine { reason: "the contract should be petite, garde, garde sans or garde contre" }
}

fn read_yes_or_no(value: [u8]) -> Bool fails BadLine {
  claim if succeeds { answer_in(value) == result } else { answer_in(value) is none }

  match normalized(value) {
    "yes" => true
    "no" => false
    else => fail BadLine { reason: "this should say yes or no" }
  }
}

fn read_handful(label: Str, value: [u8]) -> Handful fails BadLine {
  proved require label.starts_with("handful")
  claim if succeeds { handful_in(label, value) == result } else { handful_in(label, value) is none }

  if label.trim_prefix("handful").trim().to_int() is some(player)
      and HandfulSize.from_name(normalized(value)) is some(size) {
    return Handful { player, size }
  }

  fail BadLine {
    reason: `a handful is typed like "handful 3: double", and is single, double or triple`,
  }
}

fn read_card(word: [u8]) -> Card fails BadLine {
  claim if succeeds { card_named(word) == result } else { card_named(word) is none }

  cards.parse(word) else fail BadLine { reason: "{quoted(word)} isn't a card" }
}

fn read_cards(value: [u8]) -> List<Card> fails BadLine {
  claim succeeds == has_only_cards(value)
  claim if succeeds { result == cards_in(value) } by { each_word_is_a_card(words_in(value)) }

  value.replace(",", " ").words().map(word => read_card(word))
}

// Returns the words in lower case, with one space between them.
fn normalized(words: [u8]) -> Text {
  claim result == wording(words)

  words.utf8_lossy().lower_ascii().words().list().join(" ")
}

const max_quoted = 24  // This counts bytes.

// Quotes the start of what was typed, without anything that could upset a terminal.
fn quoted(typed: [u8]) -> Text {
  start = if typed.size > max_quoted { typed[..max_quoted].trim_partial_char() } else { typed }
  var shown = ""
  for c in start.utf8_lossy().chars {
    shown.push_char(if c.is_unsafe_to_print() { '?' } else { c })
  }

  "\"{shown}\""
}

// Returns the lines for all that comes before the play.
fn write_setup(deal: Deal) -> Text {
  var text = "dealer: {deal.dealer}\ntaker: {deal.taker}\ncontract: {deal.contract.label}\n"
  if deal.slam { text.add("slam: yes\n") }
  if deal.called is some(card) { text.add("called: {card}\n") }
  for at, hand in deal.hands { text.add("hand {at + 1}: {cards.listed(hand)}\n") }
  text.add("dog: {cards.listed(deal.dog)}\n")
  if not deal.discard.is_empty() { text.add("discard: {cards.listed(deal.discard)}\n") }
  for handful in deal.handfuls { text.add("handful {handful.player}: {handful.size.name}\n") }
  text
}

// Returns the text that `read` turns into this deal.
pub fn write(deal: Deal) -> Text {
  require deal.is_seated()

  var text = write_setup(deal)
  for at, trick in deal.plays.chunks(deal.hands.size).list() {
    text.add("trick {at + 1}: {cards.listed(trick)}\n")
  }

  text
}
