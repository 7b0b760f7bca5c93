// 50 bytes take at most 89 letters.
type Bytes50 = List<u8> where it.size <= 50

test "a number reads back from its letters" (bytes: Bytes50) {
  value = Nat.from_bytes(bytes)
  expect read(write(value)) == value
}

test "the letters are the number times 17,573, plus 1, in base 26" {
  expect write(Nat.zero()) == "B"
  expect write(Nat.from_u64(1)) == "ZZY"
  expect write(Nat.from_u64(2)) == "BZZV"
}

test "case, spaces, hyphens and line breaks are ignored" {
  expect read(" bZ-z\r\nv\n").to_u64() == 2
  expect read(each("BZ\u{a0}ZV", "BZ\u{2013}ZV")).to_u64() == 2
}

test "what isn't a code is refused" {
  expect read(each("", " - ", "BZZ", "BZZVV")) fails :mistyped
  expect read("BZ2V") fails :not_a_letter(3)
  expect read(each("BZ\u{2002}ZV", "BZ\u{2015}ZV")) fails :not_a_letter(3)
  expect read([0xff]) fails :not_a_letter(1)
  expect read("Z".repeat(101)) fails :too_long
}

test "only letters count toward the limit" {
  expect read("a-".repeat(99) + "b").to_u64() == 0
  expect read("a-".repeat(100) + "b") fails :too_long
}

test "every wrong letter, and every swap of neighbors, is noticed" {
  code = write(Nat.from_u64(7).pow(100)).into_bytes()
  for at in 0..code.size {
    for letter in "ABCDEFGHIJKLMNOPQRSTUVWXYZ".bytes {
      var wrong = copy code
      wrong[at] = letter
      if wrong != code { expect read(wrong) fails :mistyped }
    }
  }

  for at in 1..code.size {
    var swapped = copy code
    swapped.swap(at - 1, at)
    if swapped != code { expect read(swapped) fails :mistyped }
  }
}
