# Reviews

## 2027-01-09, of efa93b8
**I found no bug in the program.** But the gaps below are wider than README.md said.

### What I tried, all through the C build
- 20,000 games against a separate model of README.md's rules. They were skewed toward slams by either
  side, a last lead of the Excuse, discarded trumps, low calls and handfuls, and had margins of 0 and 1.
  The round trip, typed form, printed tricks and printed score agreed, as did 60,000 illegal plays.
- The ticket's codes, and about 8 million miscopied ones. One wrong letter or one swap never showed
  another deal.
- Texts that were cut short, given twice, reordered, quoted, in UTF-16 or had other line endings, and
  codes that were empty, padded or inside other text. Each got the right answer or a refusal.
- About 200 texts at the size limit, of which the worst took 2.2 MB, and 6,400 calls under valgrind,
  most with damaged input. It reported nothing.

### For the owner to decide
The rates are for the codes of random deals, played at random.

1. **Two slips between D and O can be "put right" into another deal.** That happened for 299 of 390,442
   pairs of slips, or 1 in 1,300, where README.md gave at most about 1 in 2,600. It's just what the
   ticket asks for, but before the ticket two such slips were always refused, and someone who misreads
   one O may well misread two.

       DRCVKANRYEVHJWJRKRPDIHAJDRKOOPDKYTWNULKSHYVWNLVRIEUEPHXGARUUYFTD
       DRCVKANRYEVHJWJRKRPDIHAJDRKDDPDKYTWNULKSHYVWNLVRIEUEPHXGARUUYFTD

   The first is a garde sans for three, `Scores: -432 +216 +216`. The second has DD for its OO. It gives
   `Letter 20 of the code was read as O.`, though that letter was right, and then a garde contre for
   four, `Scores: -1242 +414 +414 +414`. A scoring program that then corrects the code that it keeps
   stores the wrong deal's, and `dealcode typed` prints that deal with no notice. Should a member
   confirm a corrected deal before it's kept?
2. **Two wrong letters that are three places apart show another deal 1 time in 150,** mostly with no
   warning. Six places apart, it's 1 in 460, and anywhere in the code, 1 in 2,300. Here is the
   four-player example's code, with `VYHI` for its `UYHL`:

       CHLSNCJSTJNJXFEXHWEOFROMNWYPPTXMFLXBDFPKRTXZKXLFVYHICYCGBIUSJEZISEO

   It shows a petite for three, `Scores: +233 +233 -466`, with no added line. Is that acceptable?
3. **A single D for an O is refused 1 time in 260, and not 1 in 750.** That was 589 of 154,337 slips, all
   at letter 56 or later. The ticket asks for every one to be put right, and NOTES.md's open question on
   that still has the lower rate. This code is refused, and with a D for its letter 60 it's a deal's:

       OQXODVZZEHJXSQFUZTUTSCDSCGUQRRKFDVWAIZQJJHFORWEHATJGTUYNPCXOPMO

4. **A missing letter shows another deal about 1 time in 4,000, and an extra one 1 in 7,000.** The owner
   accepted 1 in 17,573, before a D or an O was forgiven. Does that still stand?

## 2027-01-09, of 98da7d9
**I found no bug in the program.** The four points above are still open, and I add one.

### What I tried, mostly through the release build for C
- 150,000 deals with up to three changes each, to the seats, the cards dealt, the call, the discard, the
  handfuls or the plays, against a separate model. Each got a code, or a true reason in NOTES.md's order.
  A struct filled in by C got the same answer as the typed form, and the release build as the plain one.
  The structs had extreme players' numbers, null lists, and rubbish in an unused `called`.
- Four earlier versions, back to the first with a C caller (70b9c86). 3,000 deals without handfuls got
  the same code in each, and today's replay begins with the old one. 3,000 made-up codes meant the same
  in the first as today. The version before handfuls refused all 755 codes that had one.
- 5,000 typed deals with their lines interleaved, and with mixed case, commas, odd spaces and comments
  that aren't UTF-8. Their codes, with a D for an O, any spacing and As in front, named the right
  letter, but for 8 that were refused.
- 169,000 calls inside `tarot_TRY`, from eight threads that shared their arguments, with memory limits
  from 1 byte up. Each gave the right answer or ran out of memory. In shorter runs, valgrind found no
  leak and helgrind no race. The C tests also pass as C99, statically linked and with sanitizers.
- Point 3 above, measured again: 960 of 245,360 slips were refused, which bears out 1 in 260. Each of
  them also passes the check with two neighbors swapped, as NOTES.md says.

### For the owner to decide
5. **Nothing tells the scoring program how long a code can be, and one that's cut short can show another
   deal.** README.md says only "about 66 letters". In 24,000 random deals, 42% of the codes were longer
   than that. The longest had 76 letters, and with lopsided deals among them it had 85.
   With 1 to 10 letters cut from its end, a code showed another deal 86 times in 240,000, or 1 in 2,800.
   Of those, 80 came as if a D or an O had been put right, and 6 with no warning.

       FOTVZYQXHOBCRCURMXLZHQMSHJHRAZFNDWBOOMCLPZAYFAPLIHRLKUHGTCDHZHZWD

   That's a garde for five, `Scores: +84 +84 +84 -168 -84`. Without its last four letters it's a garde
   contre for four, `Scores: +420 +420 -1260 +420`, with no added line. Even `B` alone is a deal's code.
   The true limit is 100 letters. It counts any As in front, though NOTES.md says that they're ignored.
   Should README.md and tarot.h give that limit, as they do a typed deal's?
