test "each choice is a digit in its own base" {
  choices = [
    Choice { index: 2, count: 3 },
    Choice { index: 0, count: 1 },
    Choice { index: 7, count: 10 },
  ]
  expect pack(choices).to_u64() == 23
}

test "choices come back in order, and leave nothing" (choices: List<Choice>) {
  var number = pack(choices)
  for choice in choices { expect take_digit(edit number, choice.count) == choice.index }
  expect number.is_zero()
}
