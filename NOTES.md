# Notes

## Rules that must always hold
1. A code gives back exactly the hands, dog, discard, handfuls and played cards that it was made from.
2. A code that has been shared means the same deal in every later version.
3. A legal deal is never refused, unless its text has over 65,536 bytes.
4. An illegal play never gets a code, and its refusal names the trick and the duty that it broke. No
   code, even a made-up one, shows an illegal deal, or a handful that couldn't be held.
5. A card that was the only legal choice takes no space in the code.
6. No code that's written has more letters than the limit that the scoring program is given.
7. A deal's code never shows another deal because of one wrong letter, two swapped neighbors, or two
   slips between D and O. Only a single slip between D and O is ever put right, and then the replay and
   `dealcode typed` say which letter was changed. A right code has no letter changed and no added line.
8. Within the size limit, a deal or a code means the same with the word processor's spaces and dashes
   that README.md lists as with plain ones.
9. The two sides' card points total 91, and the players' scores total zero.
10. No typed deal or code, however wrong or long, crashes the scoring program.

## Other rules
The game:
- The rules that README.md gives are those of the Fédération Française de Tarot.
- Bids that lost aren't kept, and nor are the cards that were shown in a handful (poignée).
- A deal that the table could have annulled, for a bare 1 of trumps (petit sec), is accepted.
- With five players, a taker who holds all four kings may still call a king, and play alone.
- With five players, after a first lead of the Excuse, the next player may open the called suit with
  any card.
- A player may show a smaller handful than they hold, or none. The Excuse counts toward one even if
  the player has other trumps to spare.

Refusing a deal:
- If a deal has several faults, a text that's too long is reported first, and then a line that can't
  be read. After that they come in the order of the game: the seats, the cards dealt, the call, the
  discard, the handfuls from the lowest-numbered player up, and then the tricks.
- Play that stops early gets no code, but an illegal card in it is still named.
- A deal from C that gives a player two handfuls is refused, as in `player 3 has more than one handful`.
- A label is taken for a hand, a handful or a trick if it starts with that word, and no letter follows
  directly, as one does in `handfuls`. Only A to Z are letters there.
- Any whole number is read as a player's, so `handful 0: single` is refused for its player, as
  `dealer: 0` is, and not as unreadable.
- A refusal quotes a word processor's space as a plain one. The size limit counts its two or three bytes.

Reading a code:
- An A at the start of a code is a leading zero. It's never written, and it doesn't change the deal.
- A code that's too long and also has a stray character is refused for whichever comes first.
- A swap of neighbors that would also explain a slip between D and O gets it refused, even if the other
  deal's code then starts with an A. A swap or a pair of changes that passes the check, but is too long
  to be a deal, is no reason to refuse it.
