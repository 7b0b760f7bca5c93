// Packs a complete French tarot deal and its play into a short code of letters.

import ./src/cards { Card }

// Returns a card's name as it is typed, such as "10H", "KS", "T21" or "EX".
export fn card_name(card: Card) -> Text { "{card}" }
