# Tarot Deal Codes
A library for C programs that packs a whole French tarot deal, with its play, into about 66 letters:

    CHLSNCJSTJNJXFEXHWEOFROMNWYPPTXMFLXBDFPKRTXZKXLFUYHLCYCGBIUSJEZISEO

It reads a typed deal for three, four or five players, checks it, and numbers each card among those
that were legal, so a forced card takes no space. Decoding gives back the hands, a replay and the
deal's score. Members and their running results are left to the caller.

Many codes have more than 66 letters, and the limit is 100. Any A in front counts toward the 100, and
spaces and dashes don't. **A code has to be kept whole.** One that's cut short by 1 to 10 letters shows
another deal about 1 time in 2,600, and no check can tell.

## Try it
Build the library, and the small caller in hosts/c/dealcode.c:
```sh
stet build --lib c tarot.stet -o dist/c   # To ship it, write release in place of build.
cc -O2 -iquote dist/c hosts/c/dealcode.c dist/c/tarot_rt.c dist/c/libtarot.a -pthread -o dist/dealcode

code=$(dist/dealcode encode < examples/four.txt)
dist/dealcode replay $code
sed 's/6S 1S/6S T5/' examples/four.txt | dist/dealcode encode
```
The replay lists the hands, and then the tricks. `>` marks the lead, and `*` the only legal card.
```text
Trick     Player 1  Player 2  Player 3  Player 4  Won by
1          T15      >T6        T8        T9       player 1
2         >3C        10C       QC        KC       player 4
3          1S        KS        3S       >6S       player 2
4          T3       >T10       T13       T14*     player 4
```
It ends with the score, and how that was worked out.
```text
The taker's side has 36 points, and the defenders have 55 points.
With 1 oudler, it needed 51, so the contract is lost by 15.

Contract        -80   (25 + 15) x 2
Petit au bout     0
Handfuls          0
Slam              0
Value           -80

Scores: +80 +80 -240 +80
```
The last command is refused, with `trick 3: player 1 played T5, but had to follow suit`.

## Typing a deal
examples/ has a deal for each size of table. Players are numbered from 1, in the order of play.

| Line | What it says |
|-|-|
| `dealer: 1` | Who dealt. The next player leads. |
| `taker: 3` | Who took. |
| `contract: garde` | `petite` (or `prise`), `garde`, `garde sans` or `garde contre`. |
| `slam: yes` | The taker announced a slam, and so leads. Otherwise leave it out. |
| `called: KD` | The card that the taker called, only if five play. |
| `hand 1: 1S 3H …` | A line for each player in turn, with the cards as dealt, in any order. |
| `dog: 7S 10S …` | The dog (chien). |
| `discard: 9S 5H …` | The taker's discard (écart), only in a petite or a garde. |
| `handful 3: double` | A line, anywhere, for each player who showed a handful (poignée): `single`, `double` or `triple`. |
| `trick 1: T6 T8 T9 T15` | A line for each trick in turn, in the order played, from the lead on. Only the last may be short. |

A card is `1` to `10`, `J`, `N` (knight), `Q` or `K`, and then `S`, `H`, `D` or `C`. The trumps are
`T1` to `T21`, and the Excuse is `EX`. Case doesn't matter, commas may go between cards, and `#`
begins a comment. In a code, case, white space and hyphens don't matter.

Text may come from a word processor or an e-mail, in UTF-8. Its no-break, thin and narrow no-break
spaces (U+00A0, U+2009 and U+202F) count as plain spaces, and in a code, its dashes (U+2010 to U+2014)
count as hyphens. Anything else outside ASCII is refused, except in a comment, which may be in any
encoding, and for a byte order mark at the start of a deal.

A typed deal may have 65,536 bytes at most, comments included. A longer text is refused as unreadable,
whatever it holds. That's the only case in which a legal deal is refused.

## A D copied as an O
A handwritten D looks like an O. If a code fails its check, and changing one D to an O or one O to a D
makes it a deal's code, it's decoded as that deal. The replay's text then begins with one more line:
```text
Letter 20 of the code was read as O.
```
That names the right letter. Its number counts the letters as given, from 1, with any A at the start but
without spaces and dashes. The rest of the text, the deal, its typed form and its score are those of the
right code. No other letter is ever changed, nor more than one, and the digit 0 isn't taken for an O.
`dealcode typed` writes that line to standard error, so that what it prints can still be encoded.

A D or an O isn't put right if swapping two neighbors, or changing two of the given letters between D and
O, would also make a deal's code. A guess could show the wrong deal, so it's refused like any other typo,
with `the code has a wrong, missing or extra letter`. That happens to about 1 single slip in 180.
Two slips are never put right, and never show another deal. Three or more can still show another deal.

## The rules that are checked
- A player follows suit, or else plays a trump. A trump has to beat those in the trick if the player
  has one that can. The Excuse may be played at any time, and if it's led, the next card sets the suit.
- The discard has no king or oudler, and has trumps only if the other cards ran out.
- With five players, the taker calls a king. One who holds all four may call a queen, and so on down.
  The first lead is in the called suit only if it's the called card.
- The Excuse wins a trick only if it's led to the last one, by a side that has won all the others.
- A single, double or triple handful takes 13, 15 or 18 trumps with three players, 10, 13 or 15 with
  four, and 8, 10 or 13 with five. The Excuse counts as one. In a petite or a garde, the taker counts
  the hand and the dog together, before discarding.

## The score
An oudler or a king is worth 4.5 points, a queen 3.5, a knight 2.5, a jack 1.5, and any other card 0.5.
- The taker's side, with any partner, has its tricks and the discard. The dog is theirs in a garde
  sans, and the defenders' in a garde contre.
- The Excuse stays with its player's side, which gives half a point to the other side if they won that
  trick, even if it never wins one. In the last trick, it goes to that trick's winner instead.
- With 0, 1, 2 or 3 oudlers, the taker's side makes the contract by reaching 56, 51, 41 or 36. The
  margin is the distance from that figure, either way, rounded up.

The deal's value, seen from the taker's side, is the sum of four parts. The multiplier is 1, 2, 4 or 6,
from petite to garde contre.

| Part | What it's worth |
|-|-|
| The contract | 25 plus the margin, multiplied, and negative if it's lost. |
| Petit au bout | 10, multiplied, to the side that wins the last trick, if the 1 of trumps is in it. When the Excuse wins that trick, the trick before counts too. |
| The handfuls | 20, 30 or 40 for each, to the taker's side if the contract is made and otherwise to the defenders, whoever showed it. |
| The slam | 400 if the taker's side wins every trick as announced, 200 if unannounced, and -200 if announced and missed. Defenders who win every trick take another 200. |

Each defender scores minus the value, a partner scores the value, and the taker gets the balance.

## Calling it from C
dist/c/tarot.h describes each struct, and hosts/c/ shows every call in use.

| Call | What it returns |
|-|-|
| `tarot_encode(bytes)` | The code of a typed deal, or a `tarot_Refusal`. For an illegal play, that has the `trick`, `player`, `card` and `duty`. |
| `tarot_encode_deal(&deal)` | The same, for a `tarot_Deal` that you've filled in. Its list of `handfuls` may be in any order, or empty. |
| `tarot_decode(bytes)` | A `tarot_Replay` or a `tarot_BadCode`. A replay has the `deal`, the taker's `partner`, the `tricks` with their winners, the `score`, a `text` to read, the deal as `typed`, and any `changed_letter`. |
| `tarot_refusal_message(&refusal)`, `tarot_bad_code_message(&problem)` | The reason, in words. |
| `tarot_card_name(&card)` | A name such as `KS`. |

A `tarot_Score` has each step of the working, and each player's score, as whole numbers. So its card
points are doubled, and a `taker_half_points` of 99 is 49.5 points.

If a D or an O was put right, `changed_letter.is_some` is true, and its `value` is that letter's number.
`tarot_encode_deal(&replay.deal)` then gives the code to keep. If you don't show the member the replay's
`text`, still show its first line, as `dealcode typed` does.

Texts have a size and no zero byte. Free results with `tarot_drop_Text`, `tarot_drop_Replay` and
`tarot_drop_Refusal`. If you call from a thread of your own, give it 2 MB of stack. The limit on a
typed deal is `tarot_max_typed_size`, so read just one byte more than that from a file, as dealcode does.

The limit on a code is `tarot_max_code_letters`. Wherever you keep one, leave room for that many letters,
and for a zero byte if you add one. A code as a member typed it may have spaces and dashes besides, so
pass all of it to `tarot_decode`.

A deal or a code may be any bytes. But a call aborts the program if it runs out of memory, or if a
struct holds an impossible value, such as a 22 of trumps or an Excuse whose rank isn't 1. To carry on
instead, make the call inside `tarot_TRY`. Its heap then owns the result, so **free the heap, and don't
drop the result,** which would corrupt memory.
```c
tarot_Heap heap = {.limit = 4 << 20};  // This is enough for any typed deal or code.
tarot_TextOrRefusal code;
if (tarot_TRY(&heap, code = tarot_encode(text)) == tarot_RETURNED) { /* Use the code here. */ }
tarot_free_heap(&heap);
```

## What's in a code
Each choice is one digit of a large number, in a base that's the count of its legal options. From the
lowest digit up, they're the count of players, the dealer, the taker, the contract, the slam, the dog,
each hand, the call, the discard, each card played, and each player's handful. A set of cards is one
choice among all such sets. A player's options for a handful are none, and then each size that they
hold, so a deal without any has the code that it had before handfuls were kept.

The number is multiplied by the prime 17,573, has 1 added, and is written in base 26. That costs
three letters, and catches any one wrong letter or swap of neighbors. Other mistakes sometimes show
another deal:

| The mistake | How often it shows another deal, roughly |
|-|-|
| A missing letter | 1 in 4,000 |
| An extra letter | 1 in 7,000 |
| The last 1 to 10 letters cut off | 1 in 2,600 |
| Three slips between D and O | 1 in 3,500 |
| Four slips between D and O | 1 in 1,400 |
| Two wrong letters, anywhere | 1 in 2,300 |
| Two wrong letters, six places apart | 1 in 460 |
| Two wrong letters, three places apart | 1 in 150 |

## What's proved, and what's tested
The rules of the game, the score and the typed form are each written a second time for the proofs,
apart from the code. They're at the ends of src/deals.stet, src/duties.stet, src/play.stet,
src/replay.stet, src/cards.stet and src/spacing.stet, and in src/scoring_rules.stet and
src/typed_form.stet. A proof shows that the code agrees with them, and not that they're the rules that
your table plays.

These are proved, for every input. What they say of a deal or a score holds for the replay's `deal`,
`tricks` and `score`. Writing those out, as its `text` and its `typed` form, is only tested.
- **A deal comes back.** Its code is never refused, and gives the same seats, contract, slam, call,
  handfuls and plays, and the same cards in each hand, the dog and the discard. Only the order of the
  handfuls, and of the cards in a pile, changes.
- **A deal gets a code if it's legal and played out, and only then.** That covers the seats, the cards
  dealt, the call, the discard, the handfuls and the duties at each turn.
- **After a legal setup, the first card that breaks a duty is refused** with its trick, player and duty.
  The proof covers who leads first and what the taker holds after the discard. Each card leaves its
  player's hand, the turn passes in order, and the best card's player leads next.
- **A typed deal is read as it's written.** A text that's too long, or isn't in the typed form, is refused
  as unreadable. Any other text gets the code or the refusal of the deal that it describes.
- **A forced card takes no space.** Each played card is numbered among exactly the legal ones, and a
  choice with one option leaves the number as it would be without it. A code is never padded.
- **No code that's written has more letters than `tarot_max_code_letters`.**
- **A deal's code with one wrong letter, or two different neighbors swapped, never shows another deal.**
  A swap is always refused. So is a wrong letter, unless it's a D for an O or the reverse.
- **One D for an O, or O for a D, is put right,** unless swapping two neighbors, or changing two letters
  between D and O, would also make it a deal's code. Then it's refused as mistyped.
- **A deal's code with two slips between D and O, and no other mistake, is always refused** as mistyped.
- **No letter is changed without the replay saying which,** in `changed_letter` and in the first line of
  its `text`. The rest is the right code's replay. A right code has no letter changed and no line added.
- **A code shows the same deal in any case,** and with any ASCII spaces, tabs, line breaks and hyphens.
- **A word processor's spacing changes no deal.** The spaces listed above may stand for plain ones in a
  typed deal that stays within the size limit, and both the spaces and the dashes may in a code. What
  was refused is still refused. Each counts as one character when a refusal says which character of a
  code isn't a letter.
- **Any code that's accepted shows a legal deal,** with no handful that couldn't be held. The replay's
  `tricks` have each card, who played it and whether it was forced.
- **A replay has the right `partner`, and the right `winner` for each trick,** even when the Excuse
  ends a slam.
- **Every number in a replay's `score` follows the rules above.**
- **The sides' points total 91, and the players' scores total zero.** Neither side's points are negative.
- **No call panics or runs forever.**

The proofs stop here:
- A call still aborts the program if memory or stack runs out, or if C passes an impossible struct.
- Missing or extra letters can show some other legal deal. So can three or more wrong letters, or two that
  aren't both slips between D and O. That comes either with no warning, or as if a D or an O had been
  put right. So `Letter 20 of the code was read as O.` doesn't prove that it's the deal that was meant.
- The compiler, the claims of its standard library and the C that it generates are trusted.

The rest is only tested, much of it against a plain model that plays random games:
- Which fault is named for an illegal setup or handful or an unreadable text, the trick at which a play
  stopped early, and the wording of messages. That includes getting the same refusal with either spacing.
- The name that `tarot_card_name` gives, a replay's `typed` form, and all of its `text` but the line
  about a changed letter.
- All that dealcode does, such as passing that line on.
- How often a D for an O has to be refused, and how often a mistake shows another deal. Those rates
  were measured once, on random deals, and no test checks them.
- That old codes keep their meaning, and a deal without handfuls keeps its code. The codes of 2,003
  such deals are pinned, and those of 500 more that may have handfuls.
- That 4 MB of memory is enough for any typed deal or code, and 1 KB to refuse a text that's too long.
- That 2 MB of stack is enough. test/hosts.sh compares that figure with the compiler's, and calls the
  library from threads of that size. It also runs the other tests in C.
