// Numbers the ways to pick some cards from a pool, in dictionary order. A hand is one such choice,
// so no space goes on the order of its cards.

import ./cards { Card }
import ./number { Choice }
import ./piles { has_no_repeats, is_in_order, is_within }

const max_pool = 78

type Triangle = [[i128; max_pool + 1]; max_pool + 1]

// Pascal's triangle, with zeros to the right of it.
const triangle: Triangle = make_triangle() else panic("every entry fits")

fn make_triangle() -> Triangle? {
  var rows = [[i128(0); max_pool + 1]; max_pool + 1]
  for n in 0..=max_pool { rows[n][0] = 1 }
  for n in 1..=max_pool {
    for k in 1..=n {
      rows[n][k] = try rows[n - 1][k - 1].checked_add(rows[n - 1][k])
    }
  }

  rows
}

fn ways(n: Size, k: Size) -> i128 {
  require n <= max_pool, k <= max_pool
  claim result == choose(n, k)

  proof triangle_is_right(n, k)
  triangle[n][k]
}

// Returns how many ways there are to pick `size` cards from the pool. The most that a deal needs is
// for 24 cards from 72, which fits only because the dog is picked first.
pub fn count(pool: [Card], size: Size) -> u64 {
  require size <= pool.size <= max_pool
  proved require is_countable(pool.size, size)
  claim result == choose(pool.size, size) and result > 0

  proof count_fits(pool.size, size)
  u64.of(ways(pool.size, size)) else panic("the dog is picked before the hands")
}

// Returns the choice that picks these cards, which have to be in the pool, and in its order.
pub fn choice_of(pool: [Card], picked: [Card]) -> Choice {
  require picked.size <= pool.size <= max_pool
  proved require is_countable(pool.size, picked.size)
  proved require is_in_order(pool) and is_in_order(picked) and is_within(picked, pool)
  claim picks(result, pool, picked)

  proof drawn_in_order(pool, picked)
  proof rank_comes_back(pool, picked)
  proof count_fits(pool.size, picked.size)
  var index: i128 = 0, done = 0
  for at, card in pool {
    invariant rank(pool, picked) == index + rank(pool[at..], picked[done..])
    invariant is_drawn(pool, picked) == is_drawn(pool[at..], picked[done..])

    if done == picked.size { break }
    if card == picked[done] {
      done += 1
    } else {
      // Every way that takes this card comes before those that pass over it.
      index += ways(pool.size - at - 1, picked.size - done - 1)
    }
  }

  if done < picked.size { panic("the cards were picked from the pool") }
  Choice { index: u64(index), count: count(pool, picked.size) }
}

// Returns the cards that option number `index` picks.
pub fn pick(pool: [Card], size: Size, index: u64) -> List<Card> {
  require size <= pool.size <= max_pool
  claim result == picked_by(pool, size, index)
  claim if index < choose(pool.size, size) { result.size == size }
  claim is_within(result, pool) and if has_no_repeats(pool) { has_no_repeats(result) }

  proof picks_from_the_pool(pool, size, index)
  var picked = List<Card>(), left: i128 = index
  for at, card in pool {
    invariant picked_by(pool, size, index)
      == picked + picked_by(pool[at..], size - picked.size, left)

    if picked.size == size { break }
    taking_it = ways(pool.size - at - 1, size - picked.size - 1)
    if left < taking_it { picked.push(card) } else { left -= taking_it }
  }

  picked
}

// True if this choice, among the ways to pick that many cards from the pool, picks these ones.
pub spec fn picks(choice: Choice, pool: [Card], picked: [Card]) -> Bool {
  choice.count == choose(pool.size, picked.size)
    and picked_by(pool, picked.size, choice.index) == picked
}

// True of the sizes whose count of ways fits in a choice. That covers every pile of a deal.
pub spec fn is_countable(pool: Int, size: Int) -> Bool {
  0 <= size <= pool <= max_pool and (size <= 18 or (size <= 24 and pool <= 72))
}

pub spec fn choose(n: Int, k: Int) -> Int {
  claim result >= 0

  if k == 0 { 1 } else if n <= 0 { 0 } else { choose(n - 1, k - 1) + choose(n - 1, k) }
}

pub spec fn picked_by(pool: [Card], size: Int, index: Int) -> [Card] {
  claim result.size <= pool.size

  if size <= 0 or pool.is_empty() { return [] }
  taking_it = choose(pool.size - 1, size - 1)
  if index >= taking_it { return picked_by(pool[1..], size, index - taking_it) }
  [pool[0]] + picked_by(pool[1..], size - 1, index)
}

spec fn rank(pool: [Card], picked: [Card]) -> Int {
  claim result >= 0

  if picked.is_empty() or pool.is_empty() { return 0 }
  if pool[0] == picked[0] { return rank(pool[1..], picked[1..]) }
  choose(pool.size - 1, picked.size - 1) + rank(pool[1..], picked)
}

// True if the picked cards are in the pool, and in its order.
spec fn is_drawn(pool: [Card], picked: [Card]) -> Bool {
  if picked.is_empty() or pool.is_empty() { return picked.is_empty() }
  is_drawn(pool[1..], if pool[0] == picked[0] { picked[1..] } else { picked })
}

proof fn drawn_in_order(pool: [Card], picked: [Card]) {
  require is_in_order(pool), is_in_order(picked), is_within(picked, pool)
  claim is_drawn(pool, picked)

  if not picked.is_empty() {
    drawn_in_order(pool[1..], if pool[0] == picked[0] { picked[1..] } else { picked })
  }
}

proof fn picks_from_the_pool(pool: [Card], size: Int, index: Int) {
  require size >= 0, index >= 0
  claim if index < choose(pool.size, size) { picked_by(pool, size, index).size == size }
  claim is_within(picked_by(pool, size, index), pool)
  claim if has_no_repeats(pool) { has_no_repeats(picked_by(pool, size, index)) }

  if size > 0 and not pool.is_empty() {
    taking_it = choose(pool.size - 1, size - 1)
    if index >= taking_it {
      picks_from_the_pool(pool[1..], size, index - taking_it)
    } else {
      picks_from_the_pool(pool[1..], size - 1, index)
    }
  }
}

proof fn rank_comes_back(pool: [Card], picked: [Card]) {
  require is_drawn(pool, picked)
  claim 0 <= rank(pool, picked) < choose(pool.size, picked.size)
  claim picked_by(pool, picked.size, rank(pool, picked)) == picked

  if not picked.is_empty() {
    rank_comes_back(pool[1..], if pool[0] == picked[0] { picked[1..] } else { picked })
  }
}

// The build checks each entry of the table, and the lemmas below go on from there.
const is_pascals: Bool = follows_pascals_rule(triangle)

fn follows_pascals_rule(rows: Triangle) -> Bool {
  every n in 0..=max_pool {
    every k in 0..=max_pool {
      if k == 0 or n == 0 {
        rows[n][k] == if k == 0 { 1 } else { 0 }
      } else {
        rows[n - 1][k - 1].checked_add(rows[n - 1][k]) == rows[n][k]
      }
    }
  }
}

pub proof fn triangle_is_right(n: Size, k: Size) {
  require n <= max_pool, k <= max_pool
  claim triangle[n][k] == choose(n, k)

  prove is_pascals

  rule_gives_choose(triangle, n, k)
}

proof fn rule_gives_choose(rows: Triangle, n: Size, k: Size) {
  require n <= max_pool, k <= max_pool, follows_pascals_rule(rows)
  claim rows[n][k] == choose(n, k)

  if n > 0 and k > 0 {
    rule_gives_choose(rows, n - 1, k - 1)
    rule_gives_choose(rows, n - 1, k)
  }
}

proof fn more_cards_more_ways(fewer: Int, more: Int, size: Int) {
  require 0 <= size <= fewer <= more
  claim 1 <= choose(fewer, size) <= choose(more, size)
}

proof fn count_fits(pool: Int, size: Int) {
  require is_countable(pool, size)
  claim 1 <= choose(pool, size) < 1 << 64

  largest = if size <= 18 { max_pool } else { 72 }
  more_cards_more_ways(pool, largest, size)
  triangle_is_right(largest, size)
}

pub proof fn small_piles_are_few(pool: Int, size: Int) {
  require 0 <= size <= 6, size <= pool <= max_pool
  claim choose(pool, size) < 1 << 28

  more_cards_more_ways(pool, max_pool, size)
}

pub proof fn whole_pool_is_one_way(pool: Int) {
  require pool >= 0
  claim choose(pool, pool) == 1

  if pool > 0 {
    whole_pool_is_one_way(pool - 1)
    too_many_is_no_way(pool - 1, pool)
  }
}

proof fn too_many_is_no_way(pool: Int, size: Int) {
  require 0 <= pool < size
  claim choose(pool, size) == 0

  if pool > 0 {
    too_many_is_no_way(pool - 1, size - 1)
    too_many_is_no_way(pool - 1, size)
  }
}
