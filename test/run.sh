#!/bin/sh
# Plays the built program, $PROGRAM. It runs in an empty folder.
set -e

# The text is wrapped, so a phrase is looked for with the line breaks taken out.
expect_text() {
  tr '\n' ' ' < out | grep -qF -- "$1" || { echo "expected '$1', but it ended:"; tail out; exit 1; }
}

# The README's first example.
printf '%s\n' east abandon up | "$PROGRAM" --seed 0 > out
expect_text 'Your skin parts, and you press eastward.  THE CRADLE The mud has waited'
expect_text '[Year 1, moon 2, a thousand fathoms down. The vent is at hand.]'

# The README's walkthrough, which spares everyone.
printf '%s\n' e a u e a n a n a u e a n a u e a vent top s a s a s a s a z z z vent top \
  n a u e a n a s a u e a s a vent top w a n a u | "$PROGRAM" --seed 0 > out
expect_text 'The eggs open.'
expect_text 'Thirty rooms, and she stands on them all.'
expect_text 'THE END'

# Thousands of years of dithering, a huge line and bytes that aren't text can't spoil the island.
{
  awk 'BEGIN {
    count = split("n e s w d a b z z vent top look map listen passage xyzzy", commands, " ")
    for (line = 0; line < 50000; line++) print commands[1 + int(rand() * count)]
  }'
  head -c 5000000 /dev/zero | tr '\0' x
  printf '\n\377\376\n'
  yes wait | head -n 50000
  yes crack | head -n 50
} > in
"$PROGRAM" --seed 1 < in > all
tail -n 5 all > out
expect_text 'THE END'

# A gift that is owed keeps through thousands of years of asking after it.
{
  printf '%s\n' north west
  yes "$(printf '%s\n' wishes 'call crab' 'call fish' wait)" | head -n 200000
  printf '%s\n' 'call worms' 'call worms'
  yes crack | head -n 50
} > in
"$PROGRAM" --seed 0 < in > all
tail -n 400 all > out
expect_text 'as a gift from the tubeworms.'
expect_text 'THE END'

# Once you prop every face, none slides in thousands of years, and a huge line can be a PROP too.
{
  printf '%s\n' n a u n a e a e a vent
  printf 'prop '
  head -c 5000000 /dev/zero | tr '\0' x
  echo
  yes "$(printf '%s\n' prop wait)" | head -n 200000
} > in
"$PROGRAM" --seed 3 < in > all
head -n 2000 all > out
expect_text 'The Ear groans, and leans on the stone at its foot, and holds.'
if grep 'With a groan' all; then exit 1; fi
