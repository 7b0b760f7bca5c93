# Notes

## Open questions
- **Is an accented letter a letter after `hand` or `trick`?** Only A to Z count, since the rest of what's
  outside ASCII was to be refused as before. So `handé: 1S` still gets `the next hand should be …`.

## Rules that must always hold
1. A code gives back exactly the hands, dog, discard and played cards that it was made from.
2. An illegal play never gets a code. The refusal names its trick and the duty that it broke.
3. A legal deal is never refused, unless its text has over 65,536 bytes.
4. A card that was the only legal choice takes no space in the code.
5. A code with one wrong letter, or two neighbors swapped, never shows some other deal.
6. A code that has been shared means the same deal in every later version.
7. No typed deal or code, however wrong or long, crashes the scoring program.
8. No code, even a made-up one, shows an illegal deal.
9. Within the size limit, a deal or a code means the same with the word processor's spaces and dashes
   that README.md lists as with plain ones.

## Other rules
- The rules are those of the Fédération Française de Tarot, as README.md gives them. With five players,
  after a first lead of the Excuse, the next player may open the called suit with any card.
- Handfuls (poignées) and bids that lost aren't kept.
- A deal that the table could have annulled, for a bare 1 of trumps (petit sec), is accepted.
- With five players, a taker who holds all four kings may still call a king, and play alone.
- If a deal has several faults, a text that's too long is reported first, and then a line that can't
  be read. After that they come in the order of the game: the seats, the cards dealt, the call, the
  discard, and then the tricks.
- A refusal quotes a word processor's space as a plain one. The size limit counts its two or three bytes.
- A label in which `hand` or `trick` is followed directly by a letter from A to Z, as in `handful`, isn't
  a part of a deal. Any other that starts with those words is taken for a hand or a trick.
- Play that stops early gets no code, but an illegal card in it is still named.
- An A at the start of a code is a leading zero. It's never written, and is ignored when read.
