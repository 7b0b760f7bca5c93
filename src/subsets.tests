import ./cards { deck }
import ./samples { pile }

test "the ways are numbered in dictionary order" {
  pool = pile("1S 2S 3S 4S")
  expect count(pool, 2) == 6
  for index, names in ["1S 2S", "1S 3S", "1S 4S", "2S 3S", "2S 4S", "3S 4S"] {
    expect pick(pool, 2, u64(index)) == pile(names)
    expect choice_of(pool, pile(names)) == Choice { index: u64(index), count: 6 }
  }
}

test "picking none of the cards, or all of them, is no choice" {
  expect choice_of(deck, []) == Choice { index: 0, count: 1 }
  expect choice_of(deck, deck) == Choice { index: 0, count: 1 }
  expect choice_of([], []) == Choice { index: 0, count: 1 }
}

test "the largest choice fits" {
  pool = deck[..72]
  expect count(pool, 24) == 7_950_261_662_089_028_100
  expect choice_of(pool, pool[48..]).index == count(pool, 24) - 1
}

type Pool = Int where 0 <= it <= 72

test "a number picks cards that have that number" (pool_size: Pool, wanted: u8, seed: u64) {
  pool = deck[..pool_size]
  size = min(Int(wanted) % 25, pool_size)
  index = (seed *% 0x9e37_79b9_7f4a_7c15) % count(pool, size)
  picked = pick(pool, size, index)
  expect picked.size == size
  expect choice_of(pool, picked).index == index
}
