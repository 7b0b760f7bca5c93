// Helpers that the tests share.

import ./cards { Card, deck }
import ./deals { Deal, PlayerCount }

pub fn card(name: Str) -> Card { cards.parse(name) else panic("{name} isn't a card") }

pub fn pile(names: Str) -> List<Card> { names.words().map(name => card(name)) }

// Returns an unplayed garde sans in which the deck was dealt in order, with the dog last. Player 1
// takes and leads, and with five players calls the king of hearts.
pub fn unshuffled(players: PlayerCount) -> Deal {
  size = deals.hand_size(players)
  Deal {
    dealer: players,
    taker: 1,
    contract: :garde_sans,
    slam: false,
    called: if players == 5 { card("KH") } else { none },
    hands: List.filled_by(players, at => copy deck[at * size..(at + 1) * size]),
    dog: copy deck[players * size..],
    discard: [],
    plays: [],
    handfuls: [],
  }
}
