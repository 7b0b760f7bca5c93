// Checks that no typed deal or code, of any shape or size, takes more memory than README.md says.
#include "testing.h"

#define COUNT(array) (sizeof(array) / sizeof *(array))

enum { LONGEST_DEAL = 65536, HUGE_TEXT = 30000000, PROMISED_MEMORY = 4 << 20, REFUSAL_MEMORY = 1024 };

// A text is one of these starts, and then one of these pieces over and over. A piece may count up.
static const char *const starts[] = {"", "dog:", "contract:", "dealer:1\ntaker:1\ncontract:garde\ndog:\n"};
static const char *const pieces[] = {
  "\n", " ", "-", ",", "#", "a", "a ", "1S ", "\xff", "\xc2\xa0", "\xe2\x80\x93", "hand%d:\n", "trick%d:1S\n",
  "handful%d:single\n",
};

static void fill(uint8_t *text, size_t size, const char *start, const char *piece) {
  size_t at = strlen(start);
  memcpy(text, start, at);
  for (int number = 1; at < size; number++) {
    char next[32];
    const char *bytes = strchr(piece, '%') ? (snprintf(next, sizeof next, piece, number), next) : piece;
    while (*bytes && at < size) text[at++] = (uint8_t)*bytes++;
  }
}

static void encode(tarot_Bytes text) { tarot_encode(text); }
static void decode(tarot_Bytes code) { tarot_decode(code); }

// Expects a code of any size to be read in that memory, when a D or an O in it has to be tried.
static bool mends_within(uint8_t *text, size_t size, const char *code) {
  fill(text, size, code, " ");
  return within(PROMISED_MEMORY, decode, (tarot_Bytes){text, size}) == tarot_RETURNED;
}

// This is one slip from a deal's code, and no pair of changes gives another, so every pair is tried.
static const char every_pair[] = "OODOOOOOODDOODDDOOODODOODOOODDOODDOOODOOODDDDOODODDDODDDODDODOODOOOOOODDOOD";

int main(void) {
  static uint8_t text[HUGE_TEXT];
  if (!mends_within(text, sizeof text, "OAHSWPOETMXTUNDVXHMMEXPBXTOVAJJOGEQLRIOLHEUTIUDHCSGTLCIPGNQCOEVB") ||
      !mends_within(text, sizeof text, every_pair) ||
      !mends_within(text, sizeof text, "DODODODODODODODODODODODODODODODODODODODODODODODODO"
                                       "DODODODODODODODODODODODODODODODODODODODODODODODODO")) {
    fputs("trying a D for an O takes too much memory\n", stderr);
    return 1;
  }

  static const size_t sizes[] = {LONGEST_DEAL - 1, LONGEST_DEAL, LONGEST_DEAL + 1, HUGE_TEXT};
  for (size_t start = 0; start < COUNT(starts); start++) {
    for (size_t piece = 0; piece < COUNT(pieces); piece++) {
      fill(text, sizeof text, starts[start], pieces[piece]);
      for (size_t i = 0; i < COUNT(sizes); i++) {
        tarot_Bytes input = {text, sizes[i]};
        size_t limit = input.size > LONGEST_DEAL ? REFUSAL_MEMORY : PROMISED_MEMORY;
        if (within(limit, encode, input) != tarot_RETURNED || within(PROMISED_MEMORY, decode, input) != tarot_RETURNED) {
          fprintf(stderr, "start %zu and piece %zu take too much memory at %zu bytes\n", start, piece, input.size);
          return 1;
        }
      }
    }
  }
}
