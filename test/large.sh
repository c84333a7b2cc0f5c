#!/bin/sh
# Runs the built program, $PROGRAM, on lists far beyond a newsletter's.
set -eu

# Prints $2 different words that are made of the letters in $1. 7919 is a prime, so its multiples
# don't repeat until every word has been made.
make_list() {
  awk -v letters="$1" -v count="$2" 'BEGIN {
    base = length(letters)
    for (i = 0; i < count; i++) {
      word = ""
      n = i * 7919
      for (place = 0; place < 6; place++) {
        word = word substr(letters, n % base + 1, 1)
        n = int(n / base)
      }
      print word, "Clue", i
    }
  }'
}

expect_answers() {
  count=$1
  shift
  "$PROGRAM" list out "$@"
  test "$(grep -c "class='number'" out/puzzle.svg)" = "$count"
  test "$(grep -c '' out/answers.txt)" = "$count"
}

make_list etaoinsrhldc 3000 > list
expect_answers 3000
expect_answers 100 --rows 10,10,10,10,10,10,10,10,10,10

# Words of two letters fit almost anywhere, so their combs are the most ambiguous.
make_list ab 64 > list
expect_answers 64
expect_answers 40 --rows 40
expect_answers 64 --arrows 1,32,64
expect_answers 40 --rows 40 --arrows 20

# Each of these clues gives away its own answer, and no other. slow/largest.sh passes a larger size.
size=${1:-3000}
make_list etaoinsrhldc "$size" | awk '{ print $0, "is for", $1 }' > list
expect_answers "$size" > summary
awk '{ print "warning: the clue on line", NR, "gives away", toupper($1) }' list > expected
tail -n +2 summary | cmp - expected

# So does each of these, which is in Hebrew and has an accent on every E.
make_list etaoinsrhldc "$size" | awk '{ word = $1; gsub(/e/, "é", word); print $1, "מי", word "?" }' > hebrew
"$PROGRAM" hebrew accented > summary
tail -n +2 summary | cmp - expected
test "$(grep -c "direction='rtl'" accented/puzzle.svg)" = "$size"

# With an arrow on every answer, the comb is the same and needs no starter.
mv out/answers.txt without_arrows
expect_answers "$size" --arrows "$(seq -s , "$size")" > summary
grep -q '^\([0-9,]*\) answers, 0 starter letters, \1 arrows$' summary
test "$(grep -c "class='arrow'" out/puzzle.svg)" = "$size"
cmp out/answers.txt without_arrows

# Half of the list is avoided, and a tenth of it is the theme, which is taken from that half.
head -n $((size / 2)) list > avoided
head -n $((size / 10)) list | cut -c 1-6 > theme
expect_answers $((size / 2)) --count $((size / 2)) --avoid avoided --theme "$(paste -s -d , theme)" > summary
cut -c 1-6 out/answers.txt | tr A-Z a-z > answers
test "$(grep -c -F -f theme answers)" = $((size / 10))
test "$(cut -c 1-6 avoided | grep -c -F -f answers)" = $((size / 10))
