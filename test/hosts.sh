#!/bin/sh
# Builds the library for C, and runs the C tests and the dealcode command.
set -eu

stet build --lib c tarot.stet -o dist/c
megabytes=$(tr '\n' ' ' < README.md | sed -n 's/.*give it \([0-9][0-9]*\) MB of stack.*/\1/p')
for program in dealcode test_tarot test_stack test_memory; do
  cc -O2 -Wall -Wextra -DPROMISED_STACK="(${megabytes:?README.md should give the stack} * 1024 * 1024)" \
    -iquote dist/c hosts/c/$program.c dist/c/tarot_rt.c dist/c/libtarot.a -pthread -o dist/$program
done

dist/test_tarot "$(dist/dealcode encode < examples/four.txt)"
dist/test_stack $(for deal in examples/*.txt; do dist/dealcode encode < "$deal"; done)
dist/test_memory

for deal in examples/*.txt; do
  code=$(dist/dealcode encode < "$deal")
  test "$(dist/dealcode typed "$code")" = "$(grep -v '^#' "$deal")"
  dist/dealcode replay "$code" | grep '^Trick  *Player 1' > /dev/null
done
test "$(dist/dealcode replay "$(dist/dealcode encode < examples/four.txt)" | tail -n 1)" = "Scores: +80 +80 -240 +80"

# Every command that its usage says takes a code names a changed letter, once, wherever that letter is.
commands=$(dist/dealcode 2>&1 | sed -n 's/.*dealcode \([a-z]*\) CODE.*/\1/p')
for deal in examples/*.txt; do
  code=$(dist/dealcode encode < "$deal")
  for number in $(echo "$code" | fold -w 1 | grep -n '[DO]' | cut -d : -f 1); do
    letter=$(echo "$code" | cut -c "$number")
    slip=$(echo "$code" | sed "s/./$(echo "$letter" | tr DO OD)/$number")
    for command in ${commands:?the usage should list them}; do
      said=$(dist/dealcode "$command" "$slip" 2>&1 | sed -n '/^Letter/p')
      if [ "$said" != "Letter $number of the code was read as $letter." ]; then
        echo "dealcode $command should name letter $number of $slip, but said \"$said\""
        exit 1
      fi
    done
  done
done

# A D for an O adds a line to the replay, and none to the typed form.
code=$(dist/dealcode encode < examples/four.txt)
slip=$(echo "$code" | sed 's/O/D/')
test "$(dist/dealcode replay "$slip")" = "$(echo 'Letter 20 of the code was read as O.'; dist/dealcode replay "$code")"
test "$(dist/dealcode typed "$slip" 2> /dev/null | dist/dealcode encode)" = "$code"

# Expects the command, given the code, to exit with 0 and write just that output and those errors.
answers() {
  dist/dealcode "$1" "$2" > dist/output 2> dist/errors
  printf '%s\n' "$3" | diff - dist/output
  if [ -n "$4" ]; then echo "$4"; fi | diff - dist/errors
}

# With the typed form, that line goes to standard error.
notice='Letter 20 of the code was read as O.'
answers typed "$code" "$(grep -v '^#' examples/four.txt)" ""
answers typed "$slip" "$(grep -v '^#' examples/four.txt)" "$notice"
answers replay "$slip" "$(echo "$notice"; dist/dealcode replay "$code")" ""

# A code of nothing but Ds and Os has the most pairs of slips to rule out.
slip=OODOOOOOODDOODDDOOODODOODOOODDOODDOOODOOODDDDOODODDDODDDODDODOODOOOOOODDOOD
answers typed "$slip" "$(dist/dealcode typed "${slip%D}O")" "Letter 75 of the code was read as O."

# Expects dealcode, with the arguments after the first, to exit with 1 and print just that message.
refused() {
  expected=$1
  shift
  status=0
  printed=$(dist/dealcode "$@" 2>&1) || status=$?
  if [ "$status" != 1 ] || [ "$printed" != "$expected" ]; then
    echo "expected \"$expected\", but got \"$printed\" and status $status"
    exit 1
  fi
}

sed 's/^trick 3: 6S 1S/trick 3: 6S T5/' examples/four.txt |
  refused "trick 3: player 1 played T5, but had to follow suit" encode
refused "the code has a wrong, missing or extra letter" replay TAROT

# Input that's far larger than any deal.
too_long="the text is too long to be a deal (over 65536 bytes)"
head -c 30000000 /dev/zero | tr '\0' '\n' | {
  refused "$too_long" encode
  # dealcode can't have kept what it hasn't read.
  test "$(wc -c)" -gt 29000000
}
refused "the code is too long to be a deal" replay "$(head -c 100000 /dev/zero | tr '\0' Z)"

with_dog_of() { sed '/^dog/d' examples/four.txt; printf 'dog: '; yes EX | head -n "$1" | tr '\n' ' '; }
with_dog_of 21000 | refused "the dog has 21,000 cards, and should have 6" encode
with_dog_of 1000000 | refused "$too_long" encode

with_tricks_to() { cat examples/four.txt; seq 19 "$1" | sed 's/.*/trick &: 1S 2S 3S 4S/'; }
with_tricks_to 2700 |
  refused "trick 19: player 2 played 1S, but had to play a card from their own hand" encode
with_tricks_to 200000 | refused "$too_long" encode

with_handfuls_to() { cat examples/four.txt; seq "$1" -1 5 | sed 's/.*/handful&:single/'; }
with_handfuls_to 3450 | refused "there's no player 5 to show a handful" encode

# dealcode passes on all of a text that's at the limit, and doesn't cut a longer one down to it.
padded_to() { { cat examples/four.txt; head -c "$1" /dev/zero | tr '\0' '#'; } | head -c "$1"; }
test "$(padded_to 65536 | dist/dealcode encode)" = "$(dist/dealcode encode < examples/four.txt)"
padded_to 65537 | refused "$too_long" encode
