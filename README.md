# Words Around the Honeycomb

Makes honeycomb crosswords for a newsletter. Each six-letter answer circles its clue number, and shares one letter with each neighbor. The solver has to find where it begins and which way it runs. The program fills the comb, adds just enough starter letters, and draws the puzzle and its key in SVG.

## Making a puzzle
Build the program with `stet release -o out/honeycomb`. Then write a list, in UTF-8, with a word and its clue on each line:

    # Blank lines, and lines like this one, are skipped.
    nectar  Sweet reward at the bottom of a flower
    pollen  Gold dust carried home in leg baskets

This grows a comb that holds every word of a list, and saves tmp/may/puzzle.svg and tmp/may/key.svg:

    out/honeycomb examples/hive.txt tmp/may

This picks 19 words from a longer list, to fill a perfect hexagon:

    out/honeycomb examples/bank.txt tmp/june --rows 3,4,5,4,3 --title "June Puzzle" --seed 6

- `--rows` gives the number of answers in each row. It needs about four times as many words as it will use.
- `--seed` picks another puzzle. The same words in the same order, with the same seed, give the same comb, so you can mend a clue and run it again.
- `--title` is the heading of both pages.

A comb of 20 words takes under a second, and one of 20,000 about ten. The exit code is 1 if the list has a mistake or no comb was found, and 2 for a bad option or a file that can't be read or saved.

## How sure it is
**Proved,** for every puzzle that's made:
- Once the clues are answered, only one set of letters fits the comb and its starters.
- Every starter letter is needed: without it, a second set would fit.

**Checked on every run,** by a check that's proved to let no bad comb through:
- Every answer circles its own number, neighbors agree in every shared cell, and no word is used twice.

**Only tested:**
- Reading the list, finding a comb at all, and that the comb is one piece and has the words and the shape that were asked for.
- Which cells lie around each number, and that the pictures show the puzzle that was proved. The tests read the saved SVG files as a solver would, solve the puzzle with a separate plain solver, and compare that with the key.
- That no other choice of cells would need fewer starters. This is tested on small combs of real words, and may not hold for a very ambiguous comb.
- That a failed run, or two at once, never leaves a key beside another puzzle.
