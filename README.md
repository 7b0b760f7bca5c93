# Tarot Deal Codes
This library lets a card circle share memorable hands of French tarot. It turns a whole deal for three,
four or five players, with every card that was played, into a code of about 66 letters. Anyone who has
the code can get back the hands, a replay of the tricks and the score. A deal that breaks the rules
gets no code, and the library says what was wrong.

It's made to be called from a club's scoring program in C, which keeps the members and their results.
A small command, `dealcode`, comes with it.

## From a deal to a code, and back
Build the library and the command, from the top of this project. To ship the library, write `release`
in place of `build`.
```sh
stet build --lib c tarot.stet -o dist/c
cc -O2 -iquote dist/c hosts/c/dealcode.c dist/c/tarot_rt.c dist/c/libtarot.a -pthread -o dist/dealcode
```

`dealcode encode` reads a typed deal from its standard input, checks it, and prints its code.
examples/ has a typed deal for each size of table.
```console
$ dist/dealcode encode < examples/four.txt
CHLSNCJSTJNJXFEXHWEOFROMNWYPPTXMFLXBDFPKRTXZKXLFUYHLCYCGBIUSJEZISEO
```

`dealcode replay` prints a code's hands, its tricks and its score, with the working.
```console
$ code=CHLSNCJSTJNJXFEXHWEOFROMNWYPPTXMFLXBDFPKRTXZKXLFUYHLCYCGBIUSJEZISEO
$ dist/dealcode replay $code
Player 1 dealt. Player 3 took a garde.

Player 1  1S | 3H 7H JH | 1D 3D 4D 5D JD ND | 3C 6C 7C | T3 T5 T7 T15 | EX
Player 2  2S JS KS | 4H 8H 9H 10H | 2D 6D | 1C 2C 4C 10C | T6 T10 T16 T19 T21
Player 3  3S 9S | 1H 5H NH QH | 7D 10D QD | 8C QC | T1 T2 T4 T8 T17 T18 T20
Player 4  4S 5S 6S 8S NS QS | 2H KH | 8D 9D | 5C JC NC KC | T9 T11 T12 T14
Dog       7S 10S | 6H | KD | 9C | T13
Discard   9S | 5H 6H NH QH | 8C

Trick     Player 1  Player 2  Player 3  Player 4  Won by
1          T15      >T6        T8        T9       player 1
2         >3C        10C       QC        KC       player 4
3          1S        KS        3S       >6S       player 2
4          T3       >T10       T13       T14*     player 4
5          6C        1C        9C*      >JC       player 4
6          T5        2S        7S       >QS       player 1
7         >3H        10H       1H*       KH       player 4
8          EX        T16       T17      >T11      player 3
9          1D        2D       >QD        8D       player 3
10         T7*       T19      >T4        T12*     player 2
11         7H       >8H        T1        2H*      player 3
12         ND        6D*      >7D        9D*      player 1
13        >7C        2C        T2        5C       player 3
14         JD        T21*     >10D       4S       player 2
15         JH*      >4H        T18       5S       player 3
16         3D        4C       >KD        8S       player 3
17         4D        9H       >T20       NS       player 3
18         5D*       JS*      >10S*      NC*      player 2

> led    * the only legal card

The taker's side has 36 points, and the defenders have 55 points.
With 1 oudler, it needed 51, so the contract is lost by 15.

Contract        -80   (25 + 15) x 2
Petit au bout     0
Handfuls          0
Slam              0
Value           -80

Scores: +80 +80 -240 +80
```

`dealcode typed` prints a code's deal as it would be typed, so that it can be edited or encoded again.
```console
$ dist/dealcode typed $code | head -n 4
dealer: 1
taker: 3
contract: garde
hand 1: 1S 3H 7H JH 1D 3D 4D 5D JD ND 3C 6C 7C T3 T5 T7 T15 EX
$ dist/dealcode typed $code | dist/dealcode encode
CHLSNCJSTJNJXFEXHWEOFROMNWYPPTXMFLXBDFPKRTXZKXLFUYHLCYCGBIUSJEZISEO
```

An illegal play is refused with its trick and the duty that it broke. Here player 1 trumps a spade,
while still holding one.
```console
$ sed 's/6S 1S/6S T5/' examples/four.txt | dist/dealcode encode
trick 3: player 1 played T5, but had to follow suit
```

| Exit status | What it means |
|-|-|
| 0 | The command printed its answer. |
| 1 | The deal or the code was refused, and the reason is on standard error. |
| 2 | The arguments were wrong, or the input couldn't be read, or the output couldn't be written. Standard error has the usage or the reason. |

## Typing a deal
A typed deal has a line for each of its parts. Players are numbered from 1, in the order of play.

| Line | What it says |
|-|-|
| `dealer: 1` | Who dealt. The next player leads. |
| `taker: 3` | Who took. |
| `contract: garde` | `petite` (or `prise`), `garde`, `garde sans` or `garde contre`. |
| `slam: yes` | The taker announced a slam, and so leads. Otherwise leave it out. |
| `called: KD` | The card that the taker called, only if five play. |
| `hand 1: 1S 3H …` | A line for each player in turn, with the cards as dealt, in any order. |
| `dog: 7S 10S …` | The dog (chien). |
| `discard: 9S 5H …` | The taker's discard (écart), only in a petite or a garde. |
| `handful 3: double` | A line, anywhere, for each player who showed a handful (poignée): `single`, `double` or `triple`. |
| `trick 1: T6 T8 T9 T15` | A line for each trick in turn, in the order played, from the lead on. Only the last may be short. |

A card is `1` to `10`, `J`, `N` (knight), `Q` or `K`, and then `S`, `H`, `D` or `C`. The trumps are
`T1` to `T21`, and the Excuse is `EX`. Case doesn't matter, commas may go between cards, and `#`
begins a comment.

A deal may come from a word processor or an e-mail, in UTF-8. Its no-break, thin and narrow no-break
spaces (U+00A0, U+2009 and U+202F) count as plain spaces. Anything else outside ASCII is refused, except
in a comment, which may be in any encoding, and for a byte order mark at the start.

A typed deal may have 65,536 bytes at most, comments included. A longer text is refused as unreadable,
whatever it holds. That's the only case in which a legal deal is refused.

## Keeping and copying a code
**A code has to be kept whole,** since one that's cut short can show another deal, and no check can
tell. Many codes have more than 66 letters, and the limit is 100. Any A in front counts toward the 100,
and spaces and dashes don't.

In a code, case, white space and hyphens don't matter. Nor do the word processor's spaces that are
listed above, or its dashes (U+2010 to U+2014). Any other character but a letter from A to Z is refused.

Each code has a check built in, which catches any one wrong letter, and any swap of two neighbors.
Such a code is refused with `the code has a wrong, missing or extra letter`, unless it's put right as
follows.

### A D copied as an O
A handwritten D looks like an O, and copying either as the other is called a *slip* here. If a code
fails its check, and undoing one slip makes it a deal's code, it's decoded as that deal. The replay then
begins with one more line, which names the right letter.
```console
$ dist/dealcode replay $(echo $code | sed 's/O/D/') | head -n 2
Letter 20 of the code was read as O.
Player 1 dealt. Player 3 took a garde.
```
The number counts the letters as given, from 1, with any A at the start but without spaces and dashes.
The rest of the replay, the deal, its typed form and its score are those of the right code.
`dealcode typed` writes that line to standard error, so that what it prints can still be encoded.

No other letter is ever changed, nor more than one, and the digit 0 isn't taken for an O. A code whose
only mistakes are two slips is always refused, like any other typo. So is one with a single slip, if
swapping two neighbors or undoing two slips would also make a deal's code, since a guess could show the
wrong deal. That happens to about 1 single slip in 180.

### Mistakes that can show another deal
Missing or extra letters can show some other legal deal. So can three or more wrong letters, or two that
aren't both slips. That deal comes either with no warning, or as if a slip had been put right, so the
line about a changed letter doesn't prove that it's the deal that was meant.

| The mistake | How often it shows another deal, roughly |
|-|-|
| A missing letter | 1 in 4,000 |
| An extra letter | 1 in 7,000 |
| The last 1 to 10 letters cut off | 1 in 2,600 |
| Three slips | 1 in 3,500 |
| Four slips | 1 in 1,400 |
| Two wrong letters, anywhere | 1 in 2,300 |
| Two wrong letters, six places apart | 1 in 460 |
| Two wrong letters, three places apart | 1 in 150 |

## The rules that are checked
- A player follows suit, or else plays a trump. A trump has to beat those in the trick if the player
  has one that can. The Excuse may be played at any time, and if it's led, the next card sets the suit.
- The discard has no king or oudler, and has trumps only if the other cards ran out.
- With five players, the taker calls a king. One who holds all four may call a queen, and so on down.
  The first lead is in the called suit only if it's the called card.
- The Excuse wins a trick only if it's led to the last one, by a side that has won all the others.
- A single, double or triple handful takes 13, 15 or 18 trumps with three players, 10, 13 or 15 with
  four, and 8, 10 or 13 with five. The Excuse counts as one. In a petite or a garde, the taker counts
  the hand and the dog together, before discarding.

## The score
An oudler or a king is worth 4.5 points, a queen 3.5, a knight 2.5, a jack 1.5, and any other card 0.5.
- The taker's side, with any partner, has its tricks and the discard. The dog is theirs in a garde
  sans, and the defenders' in a garde contre.
- The Excuse stays with its player's side, which gives half a point to the other side if they won that
  trick, even if it never wins one. In the last trick, it goes to that trick's winner instead.
- With 0, 1, 2 or 3 oudlers, the taker's side makes the contract by reaching 56, 51, 41 or 36. The
  margin is the distance from that figure, either way, rounded up.

The deal's value, seen from the taker's side, is the sum of four parts. The multiplier is 1, 2, 4 or 6,
from petite to garde contre.

| Part | What it's worth |
|-|-|
| The contract | 25 plus the margin, multiplied, and negative if it's lost. |
| Petit au bout | 10, multiplied, to the side that wins the last trick, if the 1 of trumps is in it. When the Excuse wins that trick, the trick before counts too. |
| The handfuls | 20, 30 or 40 for each, to the taker's side if the contract is made and otherwise to the defenders, whoever showed it. |
| The slam | 400 if the taker's side wins every trick as announced, 200 if unannounced, and -200 if announced and missed. Defenders who win every trick take another 200. |

Each defender scores minus the value, a partner scores the value, and the taker gets the balance.

## Calling it from C
The build writes dist/c/tarot.h, which describes each struct, and hosts/c/ shows every call in use.

| Call | What it returns |
|-|-|
| `tarot_encode(bytes)` | The code of a typed deal, or a `tarot_Refusal`. For an illegal play, that has the `trick`, `player`, `card` and `duty`. |
| `tarot_encode_deal(&deal)` | The same, for a `tarot_Deal` that you've filled in. Its list of `handfuls` may be in any order, or empty. |
| `tarot_decode(bytes)` | A `tarot_Replay` or a `tarot_BadCode`. A replay has the `deal`, the taker's `partner`, the `tricks` with their winners, the `score`, a `text` to read, the deal as `typed`, and any `changed_letter`. |
| `tarot_refusal_message(&refusal)`, `tarot_bad_code_message(&problem)` | The reason, in words. |
| `tarot_card_name(&card)` | A name such as `KS`. |

A `tarot_Score` has each step of the working, and each player's score, as whole numbers. So its card
points are doubled, and a `taker_half_points` of 99 is 49.5 points.

If a slip was put right, `changed_letter.is_some` is true, and its `value` is that letter's number.
`tarot_encode_deal(&replay.deal)` then gives the code to keep. If you don't show the member the replay's
`text`, still show its first line.

Texts have a size and no zero byte. Free results with `tarot_drop_Text`, `tarot_drop_Replay` and
`tarot_drop_Refusal`. If you call from a thread of your own, give it 2 MB of stack.

The limit on a typed deal is `tarot_max_typed_size`, so read just one byte more than that from a file,
as dealcode does. The limit on a code is `tarot_max_code_letters`. Wherever you keep one, leave room for
that many letters, and for a zero byte if you add one. A code as a member typed it may have spaces and
dashes besides, so pass all of it to `tarot_decode`.

A deal or a code may be any bytes. But a call aborts the program if it runs out of memory or stack, or
if a struct holds an impossible value, such as a 22 of trumps or an Excuse whose rank isn't 1. To carry
on instead, make the call inside `tarot_TRY`. Its heap then owns the result, so **free the heap, and
don't drop the result,** which would corrupt memory.
```c
tarot_Heap heap = {.limit = 4 << 20};  // This is enough for any typed deal or code.
tarot_TextOrRefusal code;
if (tarot_TRY(&heap, code = tarot_encode(text)) == tarot_RETURNED) { /* Use the code here. */ }
tarot_free_heap(&heap);
```

## What's in a code
Each choice in a deal is one digit of a large number, in a base that's the count of its legal options.
So a card that was the only legal choice takes no space. From the lowest digit up, the choices are the
count of players, the dealer, the taker, the contract, the slam, the dog, each hand, the call, the
discard, each card played, and each player's handful. A set of cards is one choice among all such sets.
A player's options for a handful are none, and then each size that they hold, so a deal without any has
the code that it had before handfuls were kept.

The number is multiplied by the prime 17,573, has 1 added, and is written in base 26. That's the code's
check, and it costs three letters.

## What's proved
Stet's compiler proves the following for every possible input. The rules of the game, the score and the
typed form are each written a second time for that, apart from the code. A proof shows that the code
agrees with those rules, and not that they're the ones that your table plays.

When a deal is encoded:
- **It gets a code if it's legal and played to the end, and only then.** That covers the seats, the
  cards dealt, the call, the discard, the handfuls and every card played.
- **An illegal play is named rightly.** If all was legal before the first lead, the refusal has the first
  card that broke a duty, with its trick, its player and that duty. That covers who leads first, whose
  turn it is, what each player still holds, and who wins a trick and so leads the next.
- **A typed deal is read as it's written.** A text that's too long, or isn't in the form above, is refused
  as unreadable. Any other gets the code or the refusal of the deal that it describes. Within the size
  limit, a word processor's spaces change neither its code nor whether it gets one.
- **A forced card takes no space.** Each card is numbered among exactly the legal ones, and a choice with
  one option adds nothing.
- **A code is never padded,** and never has more letters than the limit that the scoring program is given.

When a code is decoded:
- **The deal comes back.** Its code is never refused, and gives the same seats, contract, slam, call,
  hands, dog, discard, handfuls and plays. Only the order of the handfuls, and of the cards within a
  hand, the dog or the discard, can change.
- **The deal is legal,** even if the code was made up, and has no handful that couldn't be held.
- **The tricks are right.** The replay knows who played each card, whether it was forced, who the taker's
  partner was, and who won each trick, even when the Excuse ends a slam.
- **Every number of the score follows the rules above.** The two sides' points total 91, and neither is
  negative. The players' scores total zero.

When a code is copied:
- **Its case, spaces and dashes don't change its deal.** With a word processor's in place of plain ones,
  a code that was refused is still refused. Each of those counts as one character, when a refusal says
  which character isn't a letter.
- **It never shows another deal if its only mistake is one wrong letter, one swap of neighbors or two
  slips.** A single slip is put right exactly when [the rule above](#a-d-copied-as-an-o) says so, and all
  the rest are refused. Slips that are refused are reported as a typo.
- **No letter is changed without the replay saying which,** both in its first line and to a caller in C.
  The rest is the right code's replay. A right code has no letter changed and no line added.

It's also proved that no call panics or runs forever, apart from the aborts that are described under
"Calling it from C". The proofs trust the compiler, the claims of its standard library and the C that it
generates.

## What's only tested
Much of this is tested against a plain model that plays random games.
- The proofs are about the deal, the tricks and the score that a caller in C gets. Writing those out as
  a replay's text or its typed form is only tested, apart from the line about a changed letter. So is
  the name that `tarot_card_name` gives.
- Which fault is named for an unreadable text, or for a deal that's wrong before the first lead, is only
  tested. So are the trick at which a play stopped early, the wording of each message, and that a word
  processor's spacing leaves a refusal the same.
- All that dealcode itself does is only tested.
- Tests check that old codes keep their meaning. They pin the codes of 2,003 deals without handfuls, and
  of 500 more that may have some.
- Tests check that 4 MB of memory is enough for any typed deal or code, and 1 KB to refuse a text that's
  too long.
- A test compares the 2 MB of stack with the compiler's own figure, and calls the library from threads of
  that size.

The rates on this page were measured once, on random deals, and no test checks them.

## Working on the library
`stet prove --thorough` checks the proofs, and `stet test --thorough --scripts` runs all the tests.
NOTES.md has the rules that must always hold, and the finer points that this page leaves out.

| Where | What's there |
|-|-|
| tarot.stet | The calls for C, and what's proved of each. |
| promises.stet | What's proved of several calls together, such as that a deal comes back. |
| src/ | The rest of the library, with each module's own tests. |
| src/scoring_rules.stet, src/typed_form.stet | The score and the typed form, as they're written for the proofs. The other rules are at the ends of the files that carry them out, such as src/deals.stet and src/duties.stet. |
| tarot.tests, test/ | The tests of the whole library, by subject. test/hosts.sh runs those in C, and dealcode. |
| model.tests | The plain model that plays random games. |
| hosts/c/ | dealcode, and the tests in C. |
