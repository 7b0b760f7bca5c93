// Makes the library's deepest calls on a thread with just the stack that README.md asks for, which
// test/hosts.sh passes in as PROMISED_STACK. The arguments are the codes of the sample deals.
#include <pthread.h>
#include "testing.h"

// The compiler works out what the library's frames take, and how much more a recursion may use.
_Static_assert(tarot_stet_stack + tarot_stet_stack_budget <= PROMISED_STACK, "README.md asks for too little stack");

enum { THREADS = 4, HUGE_PILE = 1000000 };

// Decodes the code, and expects both forms of its deal to encode to it again.
static void round_trip(const char *code) {
  tarot_ReplayOrBadCode replay = tarot_decode(string_bytes(code));
  EXPECT(replay.kind == tarot_ReplayOrBadCode_ok);

  tarot_TextOrRefusal again[] = {tarot_encode(text_bytes(replay.ok.typed)), tarot_encode_deal(&replay.ok.deal)};
  for (int i = 0; i < 2; i++) EXPECT(again[i].kind == tarot_TextOrRefusal_ok && was(again[i].ok, code));
  tarot_drop_Replay(&replay.ok);
}

// This has the most letters that are read, and passes the check, so a whole deal is taken from it.
static void decode_largest_number(void) {
  static const char code[] =
    "ZZZZZZZZZZZZZZZZZZZZZZZZZZZZZZZZZZZZZZZZZZZZZZZZZZ"
    "ZZZZZZZZZZZZZZZZZZZZZZZZZZZZZZZZZZZZZZZZZZZZZZZGAJ";
  tarot_ReplayOrBadCode replay = tarot_decode(string_bytes(code));
  EXPECT(replay.kind == tarot_ReplayOrBadCode_failed && replay.failed.kind == tarot_BadCode_too_long);
}

// This is the three-player example's code, with an O for its first letter.
static void decode_slip(void) {
  static const char code[] = "OAHSWPOETMXTUNDVXHMMEXPBXTOVAJJOGEQLRIOLHEUTIUDHCSGTLCIPGNQCOEVB";
  tarot_ReplayOrBadCode replay = tarot_decode(string_bytes(code));
  EXPECT(replay.kind == tarot_ReplayOrBadCode_ok && replay.ok.changed_letter.is_some);
  tarot_drop_Replay(&replay.ok);
}

// A pile is sorted before its size is checked, so a caller can cause a sort of any length.
static void encode_huge_pile(void) {
  tarot_Card *dog = malloc(HUGE_PILE * sizeof *dog);
  EXPECT(dog);
  for (size_t i = 0; i < HUGE_PILE; i++) dog[i] = (tarot_Card){.suit = tarot_Suit_trumps, .rank = 1 + i * 13 % 21};

  tarot_TextOrRefusal code = tarot_encode_deal(&(tarot_Deal){.dog = {dog, HUGE_PILE, 0}});
  EXPECT(code.kind == tarot_TextOrRefusal_failed && code.failed.kind == tarot_Refusal_bad_deal);
  tarot_drop_Refusal(&code.failed);
  free(dog);
}

static void *make_calls(void *codes) {
  for (char **code = codes; *code; code++) round_trip(*code);
  decode_largest_number();
  decode_slip();
  encode_huge_pile();
  return NULL;
}

int main(int argc, char **argv) {
  EXPECT(argc > 1);
  pthread_attr_t settings;
  EXPECT(pthread_attr_init(&settings) == 0 && pthread_attr_setstacksize(&settings, PROMISED_STACK) == 0);

  pthread_t threads[THREADS];
  for (int i = 0; i < THREADS; i++) EXPECT(pthread_create(&threads[i], &settings, make_calls, argv + 1) == 0);
  for (int i = 0; i < THREADS; i++) EXPECT(pthread_join(threads[i], NULL) == 0);
  pthread_attr_destroy(&settings);
}
