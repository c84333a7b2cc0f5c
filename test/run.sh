#!/bin/sh
# Runs the built program, $PROGRAM, on the examples.
set -eu
examples=$(dirname "$0")/../examples

# The first puzzle in README.md.
"$PROGRAM" "$examples/hive.txt" hive > summary
test "$(cat summary)" = '19 answers, 0 starter letters'
grep -q 'Yard full of hives' hive/puzzle.svg
grep -q APIARY hive/key.svg

"$PROGRAM" "$examples/bank.txt" hexagon --rows 3,4,5,4,3 --title 'Bees & Quiz' > summary
grep -q '^19 answers' summary
grep -q 'Bees &amp; Quiz' hexagon/puzzle.svg

# An editor can make an old puzzle again, so only a change that's meant to redraw it may alter these.
test "$(cat hive/puzzle.svg hive/key.svg | cksum)" = '510020407 51341'
test "$(cat hexagon/puzzle.svg hexagon/key.svg | cksum)" = '186262641 44015'

# The arrows in README.md. This comb has no starter, so its key is just as it was without them.
"$PROGRAM" "$examples/bank.txt" easy --rows 3,4,5,4,3 --title 'Bees & Quiz' --arrows 1,10 > summary
grep -qx '19 answers, 0 starter letters, 2 arrows' summary
test "$(grep -c "class='arrow'" easy/puzzle.svg)" = 2
cmp easy/key.svg hexagon/key.svg

# The two months in README.md, and a third.
"$PROGRAM" "$examples/bank.txt" june --rows 3,4,5,4,3 > summary
"$PROGRAM" "$examples/bank.txt" july --rows 3,4,5,4,3 --theme apiary,waggle \
  --avoid june/answers.txt > summary
"$PROGRAM" "$examples/bank.txt" august --count 19 --theme swarms,smoker,buzzed,sticky \
  --avoid june/answers.txt --avoid july/answers.txt > summary
test "$(cat july/puzzle.svg july/key.svg | cksum)" = '1144968892 44166'
test "$(grep -c '^APIARY  \|^WAGGLE  ' july/answers.txt)" = 2
test "$(grep -c '^SWARMS  \|^SMOKER  \|^BUZZED  \|^STICKY  ' august/answers.txt)" = 4
cat june/answers.txt july/answers.txt august/answers.txt > all
test "$(grep -c '' all)" = 57
test -z "$(grep -v '^APIARY\|^WAGGLE\|^SWARMS\|^SMOKER\|^BUZZED\|^STICKY' all | sort | uniq -d)"

# June's own answers, as the theme, give the comb that a list of just those words does.
cut -c 1-6 june/answers.txt | tr A-Z a-z > theme
sed 's/^/^/' theme | grep -f - "$examples/bank.txt" > short
"$PROGRAM" short plain --rows 3,4,5,4,3 > summary
"$PROGRAM" "$examples/bank.txt" themed --rows 3,4,5,4,3 --theme "$(paste -s -d , theme)" > summary
cmp themed/key.svg plain/key.svg

# A list that's a link inside the folder, to a file outside it, is refused. The file itself isn't.
mkdir linked
ln -s ../short linked/list
status=0
"$PROGRAM" linked/list linked 2> complaint || status=$?
test "$status" = 2
grep -q 'access is denied' complaint
test "$(ls linked)" = list
"$PROGRAM" short linked > summary
