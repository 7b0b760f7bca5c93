# Notes

## Open questions
SPEC.md names the game but not its rules. The library follows the rules of the Fédération
Française de Tarot, and these are the places where the circle may play differently.
- **How many play?** Three, four and five players are all accepted. With five, the first lead may
  be in the called suit only if it is the called card itself. Some tables allow any lead. If that
  lead is the Excuse, the next player may open the called suit with any card.
- **Are handfuls (poignées) and bids that lost part of a deal?** They aren't kept, since they don't
  change which cards are legal. An announced slam is kept, since it gives the taker the first lead.
- **Should cards have French initials?** They have English ones, as SPEC.md is in English. A code
  doesn't depend on them.
- **Must a missing or extra letter always be noticed?** About one in 17,573 isn't. The code of
  examples/three.txt ends in `EVB`, and with `EVAB` it shows a different deal. Any code that ends in B
  passes the check with that slip, and `B` alone is a deal. Ruling this out takes a new form of code,
  which would break rule 6 unless the old form were still read.

## Rules that must always hold
1. A code gives back exactly the hands, dog, discard and played cards that it was made from.
2. An illegal play never gets a code. The refusal names its trick and the duty that it broke.
3. A legal deal is never refused, unless its text has over 65,536 bytes.
4. A card that was the only legal choice takes no space in the code.
5. A code with one wrong letter, or two neighbors swapped, never shows some other deal.
6. A code that has been shared means the same deal in every later version.
7. No typed deal or code, however wrong or long, crashes the scoring program.
8. No code, even a made-up one, shows an illegal deal.
9. Within the size limit, a deal or a code means the same with the word processor's spaces and dashes
   that README.md lists as with plain ones.

## Other rules
- A deal that the table could have annulled, for a bare 1 of trumps (petit sec), is accepted.
- With five players, a taker who holds all four kings may still call a king, and play alone.
- If a deal has several faults, a text that's too long is reported first, and then a line that can't
  be read. After that they come in the order of the game: the seats, the cards dealt, the call, the
  discard, and then the tricks.
- A refusal quotes a word processor's space as a plain one. The size limit counts its two or three bytes.
- A label in which `hand` or `trick` is followed directly by a letter from A to Z, as in `handful`, isn't
  a part of a deal. Any other that starts with those words is taken for a hand or a trick.
- Play that stops early gets no code, but an illegal card in it is still named.
- An A at the start of a code is a leading zero. It's never written, and is ignored when read.
