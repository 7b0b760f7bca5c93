// Proves that the reader agrees with typed_form.stet, by saying what its draft holds after each
// line.

part of typed

// True if the draft holds just what these lines give.
spec fn Draft.has_read(self, lines: [List<u8>]) -> Bool {
  @dealer == player_for(lines, :dealer)
    and (@dealer is none) == values_for(lines, :dealer).is_empty()
    and @taker == player_for(lines, :taker)
    and (@taker is none) == values_for(lines, :taker).is_empty()
    and @contract == contract_for(lines)
    and (@contract is none) == values_for(lines, :contract).is_empty()
    and @slam == slam_for(lines)
    and (@slam is none) == values_for(lines, :slam).is_empty()
    and @called == called_for(lines)
    and (@called is none) == values_for(lines, :called).is_empty()
    and @dog == pile_for(lines, :dog)
    and @discard == pile_for(lines, :discard)
    and @hands == values_for(lines, :hand).map(value => cards_in(value))
    and @handfuls == handfuls_for(lines)
    and @tricks.map(trick => trick.plays) == values_for(lines, :trick).map(value => cards_in(value))
}

// How many lines the draft has had for this part.
spec fn Draft.count_of(self, part: Part) -> Int {
  match part {
    :blank | :unknown => 0
    :dealer => Int(@dealer is not none)
    :taker => Int(@taker is not none)
    :contract => Int(@contract is not none)
    :slam => Int(@slam is not none)
    :called => Int(@called is not none)
    :dog => Int(@dog is not none)
    :discard => Int(@discard is not none)
    :hand => @hands.size
    :handful => @handfuls.size
    :trick => @tricks.size
  }
}

// True if the draft is the one before, with this line added and no other part changed.
spec fn Draft.adds_to(self, before: Draft, line: [u8]) -> Bool {
  part = part_of(line)
  value = value_of(line)
  @dealer == (if part == :dealer { number_in(value) } else { before.dealer })
    and @taker == (if part == :taker { number_in(value) } else { before.taker })
    and @contract == (if part == :contract { contract_in(value) } else { before.contract })
    and @slam == (if part == :slam { answer_in(value) } else { before.slam })
    and @called == (if part == :called { card_named(value.trim()) } else { before.called })
    and (if part == :dog { @dog == cards_in(value) } else { @dog == before.dog })
    and (if part == :discard { @discard == cards_in(value) } else { @discard == before.discard })
    and @hands == (if part == :hand { before.hands + [cards_in(value)] } else { before.hands })
    and @handfuls
      == before.handfuls + (if handful_on(line) is some(handful) { [handful] } else { [] })
    and @tricks.map(trick => trick.plays)
      == before.tricks.map(trick => trick.plays)
        + (if part == :trick { [cards_in(value)] } else { [] })
}

proof fn counts_agree(draft: Draft, earlier: [List<u8>], line: List<u8>) {
  require draft.has_read(earlier)
  claim is_readable(line, draft.count_of(part_of(line)), draft.handfuls)
    == is_readable(line, values_for(earlier, part_of(line)).size, handfuls_for(earlier))
}

proof fn one_more_line(before: Draft, after: Draft, earlier: [List<u8>], line: List<u8>) {
  require before.has_read(earlier), after.adds_to(before, line)
  require is_readable(line, values_for(earlier, part_of(line)).size, handfuls_for(earlier))
  claim after.has_read(earlier + [line])

  prove every part: Part {
    values_for(earlier + [line], part)
      == values_for(earlier, part) + if part_of(line) == part { [value_of(line)] } else { [] }
  }

  prove after.has_read(earlier + [line]) by { cases part_of(line) }
}

proof fn each_word_is_a_card(words: [List<u8>]) {
  require every word in words { card_named(word) is not none }

  spec named = words.filter_map(word => card_named(word))
  claim named.size == words.size and every at, word in words { named[at] == card_named(word) }

  if not words.is_empty() { each_word_is_a_card(words[..words.size - 1]) }
}

proof fn same_plays(tricks: [TypedTrick], values: [List<u8>]) {
  claim if tricks.map(trick => trick.plays) == values.map(value => cards_in(value)) {
    tricks.flat_map(trick => trick.plays) == values.flat_map(value => cards_in(value))
  }

  if not tricks.is_empty() and not values.is_empty() {
    same_plays(tricks[..tricks.size - 1], values[..values.size - 1])
  }
}
