// Numbers the ways to pick some cards from a pool, in dictionary order. A hand is one such choice,
// so no space goes on the order of its cards.

import ./cards { Card }
import ./number { Choice }

const max_pool = 78

// Pascal's triangle, with zeros to the right of it.
const triangle: [[i128; max_pool + 1]; max_pool + 1] = make_triangle()

fn make_triangle() -> [[i128; max_pool + 1]; max_pool + 1] {
  var rows = [[i128(0); max_pool + 1]; max_pool + 1]
  for n in 0..=max_pool { rows[n][0] = 1 }
  for n in 1..=max_pool {
    for k in 1..=n { rows[n][k] = rows[n - 1][k - 1] + rows[n - 1][k] }
  }

  rows
}

// Returns how many ways there are to pick `size` cards from the pool. The most that a deal needs is
// for 24 cards from 72, which fits only because the dog is picked first.
pub fn count(pool: [Card], size: Size) -> u64 {
  require size <= pool.size <= max_pool

  u64.of(triangle[pool.size][size]) else panic("the dog is picked before the hands")
}

// Returns the choice that picks these cards, which have to be in the pool, and in its order.
pub fn choice_of(pool: [Card], picked: [Card]) -> Choice {
  require picked.size <= pool.size <= max_pool

  var index: i128 = 0, done = 0
  for at, card in pool {
    if done == picked.size { break }
    if card == picked[done] {
      done += 1
    } else {
      // Every way that takes this card comes before those that pass over it.
      index += triangle[pool.size - at - 1][picked.size - done - 1]
    }
  }

  if done < picked.size { panic("the cards were picked from the pool") }
  Choice { index: u64(index), count: count(pool, picked.size) }
}

// Returns the cards that option number `index` picks.
pub fn pick(pool: [Card], size: Size, index: u64) -> List<Card> {
  require size <= pool.size <= max_pool

  var picked = List<Card>(), left: i128 = index
  for at, card in pool {
    if picked.size == size { break }
    taking_it = triangle[pool.size - at - 1][size - picked.size - 1]
    if left < taking_it { picked.push(card) } else { left -= taking_it }
  }

  picked
}
