// A small command that calls the library, as the club's scoring program would.
#include <stdio.h>
#include <string.h>
#include "tarot.h"

enum { DONE, REFUSED, TROUBLE };

static const char usage[] =
  "usage: dealcode encode < DEAL   prints the code of a typed deal\n"
  "       dealcode replay CODE     prints the hands, the play and the score\n"
  "       dealcode typed CODE      prints the deal as it would be typed\n";

// The library's texts have a size, and no zero byte at the end.
static void put(tarot_Text text, FILE *stream) { fwrite(text.data, 1, text.size, stream); }

static int refuse(tarot_Text message) {
  put(message, stderr);
  fputc('\n', stderr);
  tarot_drop_Text(&message);
  return REFUSED;
}

static int encode(void) {
  // One byte over the limit is enough for the library to refuse a text, so the rest isn't read.
  static uint8_t input[tarot_max_typed_size + 1];
  size_t size = fread(input, 1, sizeof input, stdin);
  if (ferror(stdin)) {
    perror("can't read the deal");
    return TROUBLE;
  }

  tarot_TextOrRefusal code = tarot_encode((tarot_Bytes){input, size});
  if (code.kind == tarot_TextOrRefusal_failed) {
    tarot_Text message = tarot_refusal_message(&code.failed);
    tarot_drop_Refusal(&code.failed);
    return refuse(message);
  }

  put(code.ok, stdout);
  putchar('\n');
  tarot_drop_Text(&code.ok);
  return DONE;
}

static void put_first_line(tarot_Text text, FILE *stream) {
  const char *newline = memchr(text.data, '\n', text.size);
  fwrite(text.data, 1, newline ? (size_t)(newline + 1 - text.data) : text.size, stream);
}

static int decode(const char *code, bool as_typed) {
  tarot_ReplayOrBadCode replay = tarot_decode((tarot_Bytes){(const uint8_t *)code, strlen(code)});
  if (replay.kind == tarot_ReplayOrBadCode_failed) return refuse(tarot_bad_code_message(&replay.failed));

  // A changed letter is named in the text's first line, and not in the typed form.
  if (as_typed && replay.ok.changed_letter.is_some) put_first_line(replay.ok.text, stderr);
  put(as_typed ? replay.ok.typed : replay.ok.text, stdout);
  tarot_drop_Replay(&replay.ok);
  return DONE;
}

static int run(int argc, char **argv) {
  if (argc == 2 && strcmp(argv[1], "encode") == 0) return encode();
  if (argc == 3 && strcmp(argv[1], "replay") == 0) return decode(argv[2], false);
  if (argc == 3 && strcmp(argv[1], "typed") == 0) return decode(argv[2], true);
  fputs(usage, stderr);
  return TROUBLE;
}

int main(int argc, char **argv) {
  int status = run(argc, argv);
  if (fflush(stdout) != 0 || ferror(stdout)) {
    perror("can't write the result");
    return TROUBLE;
  }
  return status;
}
