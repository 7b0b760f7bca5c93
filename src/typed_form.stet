// Restates README.md's typed form for the claims, and shares no code with the reader.

part of typed

// True if the text is in the typed form, whether or not the deal in it is legal.
pub spec fn is_well_formed(text: [u8]) -> Bool {
  fits(text) and are_readable(lines_of(text)) and is_whole(lines_of(text))
}

// True if the text is within the size limit, which counts every byte as it was given.
pub spec fn fits(text: [u8]) -> Bool { text.size <= 65_536 }

// True if each part of the deal is the one that the text's lines give.
pub spec fn says(text: [u8], deal: Deal) -> Bool { gives(lines_of(text), deal) }

spec fn gives(lines: [List<u8>], deal: Deal) -> Bool {
  deal.dealer == player_for(lines, :dealer)
    and deal.taker == player_for(lines, :taker)
    and deal.contract == contract_for(lines)
    and deal.slam == (slam_for(lines) else false)
    and deal.called == called_for(lines)
    and deal.hands == values_for(lines, :hand).map(value => cards_in(value))
    and deal.dog == pile_for(lines, :dog)
    and deal.discard == (pile_for(lines, :discard) else [])
    and deal.handfuls == handfuls_for(lines)
    and deal.plays == values_for(lines, :trick).flat_map(value => cards_in(value))
}

// Lines.

type Part =
  | blank
  | unknown
  | dealer
  | taker
  | contract
  | slam
  | called
  | dog
  | discard
  | hand
  | handful
  | trick

// The text's lines, with plain spaces, and without their comments or the white space around them.
spec fn lines_of(text: [u8]) -> List<List<u8>> {
  plain = spacing.plain(text, is_code: false)
  (plain.strip_prefix([0xef, 0xbb, 0xbf]) else plain).parts('\n')
    .map(line => line.cut('#').0.trim())
}

spec fn wording(typed: [u8]) -> [u8] {
  typed.utf8_lossy().lower_ascii().bytes.word_list().join(" ")
}

spec fn label_of(line: [u8]) -> [u8] { wording(line.cut(':').0) }

spec fn value_of(line: [u8]) -> [u8] { line.cut(':').1 else [] }

spec fn part_of(line: [u8]) -> Part {
  if line.is_empty() { return :blank }
  if line.cut(':').1 is none { return :unknown }

  label = label_of(line)
  if label == "dealer" { return :dealer }
  if label == "taker" { return :taker }
  if label == "contract" { return :contract }
  if label == "slam" { return :slam }
  if label == "called" { return :called }
  if label == "dog" { return :dog }
  if label == "discard" { return :discard }
  if first_letters(label) == "hand" { return :hand }
  if first_letters(label) == "handful" { return :handful }
  if first_letters(label) == "trick" { :trick } else { :unknown }
}

// The letters that a label starts with, up to the first byte that isn't one.
spec fn first_letters(label: [u8]) -> [u8] {
  label[..label.find_where(byte => not byte.is_letter()) else label.size]
}

// What follows the colon, in each line for this part.
spec fn values_for(lines: [List<u8>], part: Part) -> List<List<u8>> {
  lines.filter(line => part_of(line) == part).map(line => value_of(line))
}

spec fn value_for(lines: [List<u8>], part: Part) -> [u8]? { values_for(lines, part).first() }

spec fn are_readable(lines: [List<u8>]) -> Bool {
  every at, line in lines {
    is_readable(line, values_for(lines[..at], part_of(line)).size, handfuls_for(lines[..at]))
  }
}

// True if this line may come after `count` others for the same part, and after these handfuls.
// Hands and tricks are numbered in turn from 1, and any other part is given only once, or for a
// handful, once for each player.
spec fn is_readable(line: [u8], count: Int, handfuls: [Handful]) -> Bool {
  value = value_of(line)
  match part_of(line) {
    :blank => true
    :unknown => false
    :dealer | :taker => count == 0 and number_in(value) is not none
    :contract => count == 0 and contract_in(value) is not none
    :slam => count == 0 and answer_in(value) is not none
    :called => count == 0 and card_named(value.trim()) is not none
    :dog | :discard => count == 0 and has_only_cards(value)
    :hand =>
      number_in(label_of(line).strip_prefix("hand") else []) == count + 1 and has_only_cards(value)
    :handful => handful_on(line) is some(handful)
      and every other in handfuls { other.player != handful.player }
    :trick =>
      number_in(label_of(line).strip_prefix("trick") else []) == count + 1 and has_only_cards(value)
  }
}

spec fn is_whole(lines: [List<u8>]) -> Bool {
  has_every_part(lines)
    and has_whole_tricks(values_for(lines, :trick), values_for(lines, :hand).size)
}

spec fn has_every_part(lines: [List<u8>]) -> Bool {
  every part in [Part.dealer, :taker, :contract, :hand, :dog] {
    not values_for(lines, part).is_empty()
  }
}

// Each trick has a card for each hand, but the last may have fewer.
spec fn has_whole_tricks(tricks: [List<u8>], hands: Int) -> Bool {
  every at, value in tricks {
    cards_in(value).size == hands or (cards_in(value).size < hands and at == tricks.size - 1)
  }
}

spec fn player_for(lines: [List<u8>], part: Part) -> Int? { number_in(try value_for(lines, part)) }

spec fn contract_for(lines: [List<u8>]) -> Contract? {
  contract_in(try value_for(lines, :contract))
}

spec fn slam_for(lines: [List<u8>]) -> Bool? { answer_in(try value_for(lines, :slam)) }

spec fn called_for(lines: [List<u8>]) -> Card? {
  card_named((try value_for(lines, :called)).trim())
}

spec fn pile_for(lines: [List<u8>], part: Part) -> List<Card>? {
  cards_in(try value_for(lines, part))
}

spec fn handfuls_for(lines: [List<u8>]) -> List<Handful> {
  lines.filter_map(line => handful_on(line))
}

spec fn handful_on(line: [u8]) -> Handful? {
  if part_of(line) == :handful { handful_in(label_of(line), value_of(line)) } else { none }
}

// Values.

spec fn number_in(value: [u8]) -> Int? {
  number = try parsed_int(value.trim())
  if Int.min_value() <= number <= Int.max_value() { number } else { none }
}

spec fn contract_in(value: [u8]) -> Contract? {
  name = wording(value)
  if name == "petite" or name == "prise" { return :petite }
  if name == "garde" { return :garde }
  if name == "garde sans" { return :garde_sans }
  if name == "garde contre" { :garde_contre } else { none }
}

spec fn answer_in(value: [u8]) -> Bool? {
  if wording(value) == "yes" { true } else if wording(value) == "no" { false } else { none }
}

spec fn handful_in(label: [u8], value: [u8]) -> Handful? {
  player = try number_in(label.strip_prefix("handful") else [])
  if wording(value) == "single" { return Handful { player, size: :single } }
  if wording(value) == "double" { return Handful { player, size: :double } }
  if wording(value) == "triple" { Handful { player, size: :triple } } else { none }
}

spec fn card_named(word: [u8]) -> Card? {
  cards.deck.first_where(card => cards.is_name_of(word, card))
}

spec fn words_in(value: [u8]) -> List<List<u8>> { value.replace(",", " ").word_list() }

spec fn has_only_cards(value: [u8]) -> Bool {
  every word in words_in(value) { card_named(word) is not none }
}

spec fn cards_in(value: [u8]) -> List<Card> { words_in(value).filter_map(word => card_named(word)) }
