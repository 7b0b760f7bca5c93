// Helpers that the tests share.

import ./cards { Card }

pub fn card(name: Str) -> Card { cards.parse(name) else panic("{name} isn't a card") }

pub fn pile(names: Str) -> List<Card> { names.words().map(name => card(name)) }
