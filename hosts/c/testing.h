// What the tests in C share.
#ifndef TESTING_H
#define TESTING_H

#include <stdio.h>
#include <stdlib.h>
#include <string.h>
#include "tarot.h"

#define EXPECT(condition) \
  ((condition) ? (void)0 : (fprintf(stderr, "%s:%d failed: %s\n", __FILE__, __LINE__, #condition), exit(1)))

static inline tarot_Bytes string_bytes(const char *string) {
  return (tarot_Bytes){(const uint8_t *)string, strlen(string)};
}

static inline tarot_Bytes text_bytes(tarot_Text text) { return (tarot_Bytes){(const uint8_t *)text.data, text.size}; }

static inline bool is_text(tarot_Text text, const char *expected) {
  return text.size == strlen(expected) && memcmp(text.data, expected, text.size) == 0;
}

// Frees the text, and returns whether it was the expected one.
static inline bool was(tarot_Text text, const char *expected) {
  bool is_same = is_text(text, expected);
  tarot_drop_Text(&text);
  return is_same;
}

// Makes the call with this much memory, as README.md says to, and returns how it ended. The heap owns
// what the library returns, so the call mustn't drop that.
static inline tarot_TryStatus within(size_t limit, void (*call)(tarot_Bytes), tarot_Bytes input) {
  tarot_Heap heap = {.limit = limit};
  tarot_TryStatus status = tarot_TRY(&heap, call(input));
  tarot_free_heap(&heap);
  return status;
}

#endif
