#!/bin/sh
# Builds the library for C, and runs the C tests and the dealcode command.
set -eu

fail() {
  echo "$1" >&2
  exit 1
}

lines() { if [ -n "$1" ]; then printf '%s\n' "$1"; fi; }

# exits STATUS OUTPUT ERRORS ARGUMENT...
# Expects dealcode to exit with that status, and to write just those lines to each stream.
exits() {
  expected=$1 output=$2 errors=$3
  shift 3
  status=0
  dist/dealcode "$@" > dist/output 2> dist/errors || status=$?
  lines "$output" | diff - dist/output || fail "dealcode $* wrote the wrong output"
  lines "$errors" | diff - dist/errors || fail "dealcode $* wrote the wrong errors"
  [ "$status" = "$expected" ] || fail "dealcode $* exited with $status, and not $expected"
}

# answers OUTPUT ERRORS ARGUMENT...
answers() { exits 0 "$@"; }

# refused MESSAGE ARGUMENT...
refused() { exits 1 "" "$@"; }

# troubled START ARGUMENT...
# Expects dealcode to exit with 2, and with errors that begin that way. The rest is the system's reason.
# Standard output is left as the caller set it, which may be closed.
troubled() {
  start=$1
  shift
  status=0
  dist/dealcode "$@" 2> dist/errors || status=$?
  case "$status $(cat dist/errors)" in
    "2 $start"*) ;;
    *) fail "dealcode $* exited with $status, and said \"$(cat dist/errors)\"" ;;
  esac
}

# The tests in C.

# README.md tells callers how much stack to give a thread. test_stack.c is built with the figure that's
# written there, so that it can't promise too little. The words around "N MB of stack" may change.
megabytes=$(tr '\n' ' ' < README.md | grep -o '[0-9.]* MB of stack' | sort -u | cut -d ' ' -f 1)
case $megabytes in
  '' | *[!0-9]*) fail 'README.md should give one whole number as "N MB of stack"' ;;
esac

stet build --lib c tarot.stet -o dist/c
for program in dealcode test_tarot test_stack test_memory; do
  cc -O2 -Wall -Wextra -DPROMISED_STACK="($megabytes * 1024 * 1024)" \
    -iquote dist/c hosts/c/$program.c dist/c/tarot_rt.c dist/c/libtarot.a -pthread -o dist/$program
done

four_code=$(dist/dealcode encode < examples/four.txt)
dist/test_tarot "$four_code"
dist/test_stack $(for deal in examples/*.txt; do dist/dealcode encode < "$deal"; done)
dist/test_memory

# Right codes.

for deal in examples/*.txt; do
  code=$(dist/dealcode encode < "$deal")
  answers "$(grep -v '^#' "$deal")" "" typed "$code"
  dist/dealcode typed "$code" | answers "$code" "" encode
  dist/dealcode replay "$code" | grep '^Trick  *Player 1' > /dev/null
done
test "$(dist/dealcode replay "$four_code" | tail -n 1)" = "Scores: +80 +80 -240 +80"

# A slip between D and O.

# put_right CODE NUMBER
# Makes a slip at that letter, and expects each command that the usage says takes a code to name it.
put_right() {
  letter=$(echo "$1" | cut -c "$2")
  slip=$(echo "$1" | sed "s/./$(echo "$letter" | tr DO OD)/$2")
  notice="Letter $2 of the code was read as $letter."
  commands=$(dist/dealcode 2>&1 | sed -n 's/.*dealcode \([a-z]*\) CODE.*/\1/p')
  for command in ${commands:?the usage should list them}; do
    right=$(dist/dealcode "$command" "$1")
    case $command in
      replay) answers "$(lines "$notice"; lines "$right")" "" replay "$slip" ;;
      typed) answers "$right" "$notice" typed "$slip" ;;
      *) fail "this test should say where dealcode $command names a changed letter" ;;
    esac
  done
}

for deal in examples/*.txt; do
  code=$(dist/dealcode encode < "$deal")
  for number in $(echo "$code" | fold -w 1 | grep -n '[DO]' | cut -d : -f 1); do
    put_right "$code" "$number"
  done
done

# A code of nothing but Ds and Os has the most pairs of slips to rule out.
put_right OODOOOOOODDOODDDOOODODOODOOODDOODDOOODOOODDDDOODODDDODDDODDODOODOOOOOODDOOO 75

# Refusals.

sed 's/^trick 3: 6S 1S/trick 3: 6S T5/' examples/four.txt |
  refused "trick 3: player 1 played T5, but had to follow suit" encode
refused "the code has a wrong, missing or extra letter" replay TAROT

# A wrong command, and input or output that fails.

usage='usage: dealcode encode < DEAL   prints the code of a typed deal
       dealcode replay CODE     prints the hands, the play and the score
       dealcode typed CODE      prints the deal as it would be typed'
exits 2 "" "$usage"
exits 2 "" "$usage" replay
exits 2 "" "$usage" decode B
exits 2 "" "$usage" encode B
troubled "can't read the deal" encode < examples
troubled "can't write the result" replay B >&-

# Input that's far larger than any deal.

too_long="the text is too long to be a deal (over 65536 bytes)"
head -c 30000000 /dev/zero | tr '\0' '\n' | {
  refused "$too_long" encode
  # dealcode can't have kept what it hasn't read.
  test "$(wc -c)" -gt 29000000
}
refused "the code is too long to be a deal" replay "$(head -c 100000 /dev/zero | tr '\0' Z)"

with_dog_of() { sed '/^dog/d' examples/four.txt; printf 'dog: '; yes EX | head -n "$1" | tr '\n' ' '; }
with_dog_of 21000 | refused "the dog has 21,000 cards, and should have 6" encode
with_dog_of 1000000 | refused "$too_long" encode

with_tricks_to() { cat examples/four.txt; seq 19 "$1" | sed 's/.*/trick &: 1S 2S 3S 4S/'; }
with_tricks_to 2700 |
  refused "trick 19: player 2 played 1S, but had to play a card from their own hand" encode
with_tricks_to 200000 | refused "$too_long" encode

with_handfuls_to() { cat examples/four.txt; seq "$1" -1 5 | sed 's/.*/handful&:single/'; }
with_handfuls_to 3450 | refused "there's no player 5 to show a handful" encode

# dealcode passes on all of a text that's at the limit, and doesn't cut a longer one down to it.
padded_to() { { cat examples/four.txt; head -c "$1" /dev/zero | tr '\0' '#'; } | head -c "$1"; }
padded_to 65536 | answers "$four_code" "" encode
padded_to 65537 | refused "$too_long" encode
