// Slips of the pen in a code that's in capitals, with nothing between its letters.

// Returns the code with an O for the D at `at`, or a D for the O. It's none for any other letter.
pub fn with_look_alike(code: [u8], at: Size) -> List<u8>? {
  require at < code.size

  if code[at] is not 'D' | 'O' { return none }
  var changed = copy code
  changed[at] = if code[at] == 'D' { 'O' } else { 'D' }
  changed
}

// Returns the code with the letter at `at` and the next one in each other's places.
pub fn with_swap(code: [u8], at: Size) -> List<u8> {
  require at < code.size - 1

  var changed = copy code
  changed.swap(at, at + 1)
  changed
}
