// Tests the library's structs and calls from C. Its argument is the code of examples/four.txt.
#include "testing.h"

static const char *four_code;

static void test_replay(const tarot_Replay *replay) {
  const tarot_Deal *deal = &replay->deal;
  EXPECT(deal->dealer == 1 && deal->taker == 3 && deal->contract == tarot_Contract_garde);
  EXPECT(deal->hands.size == 4 && deal->discard.size == 6 && !replay->partner.is_some);
  EXPECT(was(tarot_card_name(&deal->hands.data[1].data[17]), "T21"));

  int64_t won_by_taker = 0;
  for (size_t i = 0; i < replay->tricks.size; i++) won_by_taker += replay->tricks.data[i].winner == deal->taker;
  EXPECT(replay->tricks.size == 18 && won_by_taker == 7);
}

static void test_score(const tarot_Score *score) {
  EXPECT(score->taker_half_points == 72 && score->defense_half_points == 110);
  EXPECT(score->oudlers == 1 && score->target == 51 && !score->is_made && score->margin == 15);
  EXPECT(score->contract == -80 && score->petit_au_bout == 0 && score->handfuls == 0 && score->slam == 0);
  EXPECT(score->value == -80 && score->players.size == 4);
  EXPECT(memcmp(score->players.data, (int64_t[]){80, 80, -240, 80}, sizeof(int64_t[4])) == 0);
}

// A scoring program corrects the code that it keeps by encoding the replay's deal.
static void test_changed_letter(void) {
  char slip[tarot_max_code_letters + 1];
  strcpy(slip, four_code);
  slip[19] = 'D';  // Letter 20 should be an O.

  tarot_ReplayOrBadCode replay = tarot_decode(string_bytes(slip));
  EXPECT(replay.kind == tarot_ReplayOrBadCode_ok);
  EXPECT(replay.ok.changed_letter.is_some && replay.ok.changed_letter.value == 20);
  test_replay(&replay.ok);
  test_score(&replay.ok.score);

  tarot_TextOrRefusal code = tarot_encode_deal(&replay.ok.deal);
  EXPECT(code.kind == tarot_TextOrRefusal_ok && was(code.ok, four_code));
  tarot_drop_Replay(&replay.ok);
}

// Expects the deal to be refused with these handfuls, for this reason.
static void refuse_handfuls(tarot_Deal deal, tarot_Handful *handfuls, size_t count, const char *reason) {
  deal.handfuls = (tarot_HandfulList){handfuls, count, 0};
  tarot_TextOrRefusal code = tarot_encode_deal(&deal);
  EXPECT(code.kind == tarot_TextOrRefusal_failed && was(tarot_refusal_message(&code.failed), reason));
  tarot_drop_Refusal(&code.failed);
}

static void test_handfuls(void) {
  tarot_ReplayOrBadCode bare =
    tarot_decode(string_bytes("CDNUUGWMUEJGGHAJGUTUYDLPBZIIRMEHZAIANKAVYCGJUSXUGBZKRPXRCTREMRWIYNLDUMAK"));
  EXPECT(bare.kind == tarot_ReplayOrBadCode_ok && bare.ok.deal.handfuls.size == 0);

  tarot_Deal deal = bare.ok.deal;
  deal.handfuls = (tarot_HandfulList){(tarot_Handful[]){{2, tarot_HandfulSize_single}, {1, tarot_HandfulSize_double}}, 2, 0};
  tarot_TextOrRefusal code = tarot_encode_deal(&deal);
  EXPECT(code.kind == tarot_TextOrRefusal_ok);

  tarot_ReplayOrBadCode back = tarot_decode(text_bytes(code.ok));
  EXPECT(back.kind == tarot_ReplayOrBadCode_ok && back.ok.deal.handfuls.size == 2);
  const tarot_Handful *shown = back.ok.deal.handfuls.data;
  EXPECT(shown[0].player == 1 && shown[0].size == tarot_HandfulSize_double);
  EXPECT(shown[1].player == 2 && shown[1].size == tarot_HandfulSize_single);
  EXPECT(back.ok.score.handfuls == -50 && back.ok.score.players.data[0] == -304);
  tarot_drop_Replay(&back.ok);
  tarot_drop_Text(&code.ok);

  // There's no limit on a list that C fills in.
  enum { HUGE_LIST = 1000000 };
  static tarot_Handful many[HUGE_LIST];
  for (int i = 0; i < HUGE_LIST; i++) many[i].player = HUGE_LIST - i;
  refuse_handfuls(deal, many, HUGE_LIST, "player 3 has too few trumps for a single handful");
  refuse_handfuls(deal, many, HUGE_LIST - 5, "there's no player 6 to show a handful");
  for (int i = 0; i < HUGE_LIST; i++) many[i].player = 2;
  refuse_handfuls(deal, many, HUGE_LIST, "player 2 has more than one handful");
  tarot_drop_Replay(&bare.ok);
}

// Encodes the deal with one play replaced, from an array of our own.
static tarot_TextOrRefusal encode_with(tarot_Deal deal, size_t at, tarot_Card card) {
  tarot_Card plays[72];
  memcpy(plays, deal.plays.data, sizeof plays);
  plays[at] = card;
  deal.plays = (tarot_CardList){plays, 72, 0};
  return tarot_encode_deal(&deal);
}

static void test_plays(const tarot_Deal *deal) {
  tarot_TextOrRefusal same = encode_with(*deal, 1, (tarot_Card){.suit = tarot_Suit_trumps, .rank = 8});
  EXPECT(same.kind == tarot_TextOrRefusal_ok && was(same.ok, four_code));

  tarot_TextOrRefusal low = encode_with(*deal, 1, (tarot_Card){.suit = tarot_Suit_trumps, .rank = 4});
  EXPECT(low.kind == tarot_TextOrRefusal_failed && low.failed.kind == tarot_Refusal_illegal_play);
  tarot_IllegalPlay play = low.failed.illegal_play;
  EXPECT(play.trick == 1 && play.player == 3 && play.duty == tarot_Duty_overtrump);
  EXPECT(was(tarot_refusal_message(&low.failed), "trick 1: player 3 played T4, but had to play a higher trump"));
  tarot_drop_Refusal(&low.failed);

  // A struct that isn't a card stops the call, and only tarot_TRY lets the program carry on.
  tarot_Heap heap = {0};
  tarot_Card impossible = {.suit = tarot_Suit_trumps, .rank = 22};
  EXPECT(tarot_TRY(&heap, encode_with(*deal, 1, impossible)) != tarot_RETURNED);
  tarot_free_heap(&heap);
}

static void expect_four_code(tarot_Bytes text) {
  tarot_TextOrRefusal code = tarot_encode(text);
  EXPECT(code.kind == tarot_TextOrRefusal_ok && is_text(code.ok, four_code));
}

static void test_memory_limit(tarot_Text typed) {
  static uint8_t padded[tarot_max_typed_size];
  memset(padded, '\n', sizeof padded);
  memcpy(padded, typed.data, typed.size);

  EXPECT(within(1 << 18, expect_four_code, (tarot_Bytes){padded, sizeof padded}) == tarot_OUT_OF_MEMORY);
  EXPECT(within(4 << 20, expect_four_code, (tarot_Bytes){padded, sizeof padded}) == tarot_RETURNED);
  EXPECT(within(1 << 18, expect_four_code, (tarot_Bytes){padded, typed.size}) == tarot_RETURNED);
}

_Static_assert(tarot_max_code_letters == 100, "README.md gives the limit as 100 letters");

// The limit that C is given is the one that decoding keeps to.
static void test_code_limit(void) {
  uint8_t padded[tarot_max_code_letters + 1];
  memset(padded, 'A', sizeof padded);
  memcpy(padded + sizeof padded - strlen(four_code), four_code, strlen(four_code));

  tarot_ReplayOrBadCode longest = tarot_decode((tarot_Bytes){padded + 1, tarot_max_code_letters});
  EXPECT(longest.kind == tarot_ReplayOrBadCode_ok);
  test_replay(&longest.ok);
  tarot_drop_Replay(&longest.ok);

  tarot_ReplayOrBadCode over = tarot_decode((tarot_Bytes){padded, sizeof padded});
  EXPECT(over.kind == tarot_ReplayOrBadCode_failed && over.failed.kind == tarot_BadCode_too_long);
}

static void test_bad_input(void) {
  tarot_TextOrRefusal typo = tarot_encode(string_bytes("dealer: 1\ndog: \xff"));
  EXPECT(typo.kind == tarot_TextOrRefusal_failed && typo.failed.kind == tarot_Refusal_unreadable);
  EXPECT(typo.failed.unreadable.line.is_some && typo.failed.unreadable.line.value == 2);
  tarot_drop_Refusal(&typo.failed);

  tarot_TextOrRefusal empty = tarot_encode_deal(&(tarot_Deal){0});
  EXPECT(empty.kind == tarot_TextOrRefusal_failed && empty.failed.kind == tarot_Refusal_bad_deal);
  EXPECT(was(tarot_refusal_message(&empty.failed), "tarot is for 3, 4 or 5 players, not 0"));
  tarot_drop_Refusal(&empty.failed);

  tarot_ReplayOrBadCode bad = tarot_decode(string_bytes("AB3"));
  EXPECT(bad.kind == tarot_ReplayOrBadCode_failed && bad.failed.kind == tarot_BadCode_not_a_letter);
  EXPECT(was(tarot_bad_code_message(&bad.failed), "character 3 of the code isn't a letter from A to Z"));
}

int main(int argc, char **argv) {
  EXPECT(argc == 2);
  four_code = argv[1];
  tarot_ReplayOrBadCode replay = tarot_decode(string_bytes(four_code));
  EXPECT(replay.kind == tarot_ReplayOrBadCode_ok && !replay.ok.changed_letter.is_some);
  test_replay(&replay.ok);
  test_score(&replay.ok.score);
  test_changed_letter();
  test_plays(&replay.ok.deal);
  test_memory_limit(replay.ok.typed);
  tarot_drop_Replay(&replay.ok);
  test_handfuls();
  test_code_limit();
  test_bad_input();
}
