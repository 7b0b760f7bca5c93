// Packs a run of choices into one large number. Each choice is a digit whose base is the number of
// options that there were, and the first choice is the lowest digit.

import big { Nat }

// Option number `index`, counting from 0, was picked from among `count` options.
pub data Choice { index: u64, count: u64 } where index < count

pub spec fn packed(choices: [Choice]) -> Int {
  claim result >= 0

  first = choices.first() else return 0
  first.index + first.count * packed(choices[1..])
}

pub fn pack(choices: [Choice]) -> Nat {
  claim result.value() == packed(choices)

  var number = Nat.zero()
  for choice in reverse choices { put_digit(edit number, choice) }

  number
}

// Gives the number a new lowest digit.
pub fn put_digit(edit number: Nat, choice: Choice) {
  claim number.value() == choice.index + choice.count * old number.value()

  number = number.mul(Nat.from_u64(choice.count)).add(Nat.from_u64(choice.index))
}

// Removes the number's lowest digit in base `count`, and returns it.
pub fn take_digit(edit number: Nat, count: u64) -> u64 {
  require count > 0
  claim result == old number.value() % count and number.value() == old number.value() / count

  division = number.div_rem(Nat.from_u64(count)) else panic("count isn't 0")
  number = division.quotient
  division.remainder.to_u64() else panic("the remainder is less than count")
}

// The first choice is read back by dividing, which leaves the number for the rest.
pub proof fn first_comes_back(first: Choice, rest: [Choice]) {
  claim packed([first] + rest) % first.count == first.index
  claim packed([first] + rest) / first.count == packed(rest)
}

// The number is the same with or without the choices that had only one option.
pub proof fn forced_choices_are_free(choices: [Choice]) {
  claim packed(choices) == packed(choices.filter(choice => choice.count > 1))
}

// How many different runs of choices have these counts.
pub spec fn combinations(choices: [Choice]) -> Int {
  claim packed(choices) < result

  first = choices.first() else return 1
  first.count * combinations(choices[1..])
}

pub proof fn combinations_multiply(a: [Choice], b: [Choice]) {
  claim combinations(a + b) == combinations(a) * combinations(b)

  if not a.is_empty() { combinations_multiply(a[1..], b) }
}
