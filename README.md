# Words Around the Honeycomb

Makes honeycomb crosswords for a newsletter. Each six-letter answer circles its clue number, and shares one letter with each neighbor. The solver has to find where it begins and which way it runs. The program fills the comb, adds just enough starter letters, and draws the puzzle and its key in SVG.

## Making a puzzle
Build the program with `stet release -o out/honeycomb`. Then write a list, in UTF-8, with a word and its clue on each line:

    # Blank lines, and lines like this one, are skipped.
    nectar  Sweet reward at the bottom of a flower
    pollen  Gold dust carried home in leg baskets

A list that repeats a word or a clue is refused. When clues are compared, ' ‘ ’ count as one mark, " “ ” as another, and the hyphen and the dashes from U+2010 to U+2015 as a third. An ellipsis (…) counts as three periods. Other look-alikes count as different. Clues are printed as you typed them.

Reading the list has three limits:
- The word ends at the first space, so `yellow jacket` is YELLOW.
- Any line break ends a line, even a Shift-Return inside a clue.
- Capitals follow Unicode's general rule, so type Turkish or Greek words in capitals.

This grows a comb that holds every word of a list, and saves puzzle.svg, key.svg and answers.txt in tmp/may:

    out/honeycomb examples/hive.txt tmp/may

answers.txt has a line for each answer, in number order: the word in capitals, two spaces, and its clue.

If one of the comb's answers has an accent, the puzzle's instructions tell the solver to keep the accents, since É and E are different letters. An accent is a nonspacing mark, whether it's typed apart or Unicode can split it from its letter. É, Ñ and İ have one, and Ø and ẞ don't.

A clue or title whose first letter is from a right-to-left alphabet, such as Hebrew or Arabic, reads from right to left on each of its lines.

## Month by month
These pick 19 words from one bank, to fill a perfect hexagon. July's has APIARY and WAGGLE, and repeats no other answer from June:

    out/honeycomb examples/bank.txt tmp/june --rows 3,4,5,4,3 --title "June Puzzle"
    out/honeycomb examples/bank.txt tmp/july --rows 3,4,5,4,3 --title "July Puzzle" --theme apiary,waggle --avoid tmp/june/answers.txt

After most other Junes, no hexagon of the words that are left holds those two, and the program says so. Then ask for `--count 19` in place of `--rows`.

- `--rows` gives the number of answers in each row. It needs about four times as many words as it will use, and seldom holds many theme words. The search may give up even where a comb exists.
- `--count` gives the number of answers in a tight, irregular comb, which holds many more. With neither this nor `--rows`, every word that isn't kept out is used.
- `--theme` names words of the list that must be in the comb, even if they're also avoided.
  - If they're as many as the rows take, you get the comb that a list of just those words, in your list's order, gives without `--theme`.
  - If they're fewer, the search never gives up where the same run without `--theme` makes a comb that has them all. But it may take as long as giving up would.
- `--avoid` keeps out the first word of each line of a file, and may be given several times. The file is read like a list, but needs no clues.
- `--seed` picks another puzzle. The same words in the same order, with the same options and seed, give the same comb, so you can mend a clue and run it again.
- `--title` is the heading of both pages.

## An easier month
`--arrows` takes clue numbers, and gives each the dot and arrow that it has in the key. The puzzle's instructions then say what an arrow means:

    out/honeycomb examples/bank.txt tmp/easy --rows 3,4,5,4,3 --arrows 1,10
    19 answers, 0 starter letters, 2 arrows

The answers, their numbers and their letters are the same with it as without, so you can read the key first and then choose. The starter letters may change, since one that the arrows make needless isn't given. A second `--arrows` adds to the first.

## Warnings and failures
If the title or a printed clue spells out one of the comb's answers, the puzzle is still made as written, and the exit code is 0. A line for each giveaway follows the summary on standard output:

    warning: the title gives away POLLEN
    warning: the clue on line 4 gives away KEEPER

Here, and only here, accents are ignored, so "Etoile" gives away ÉTOILE and "κυψέλη" gives away ΚΥΨΕΛΗ. SS still doesn't match ß.

A comb of 20 words takes under a second, and one of 20,000 about ten. A search for `--rows` takes about ten seconds to give up, and two or three times as long with theme words, or longer with dozens of them. The exit code is 1 if the list or a file to avoid has a mistake, a theme word isn't in the list, no comb was found, or `--arrows` names a number past the comb's last. It's 2 for a bad option, a file that can't be read or saved, or an input that would be saved over. It's 101 if the files were saved but the summary couldn't be printed.

## How sure it is
**Proved,** for every puzzle that's made:
- Once the clues are answered, exactly one set of letters fits the comb, its starters and its arrows.
- Every starter letter is needed: without it, a second set would fit, even with the arrows.
- A number's cells are the six hexagons that touch it, in clockwise order. A letter never lands on a number, and two answers share at most one cell.
- Every answer is a word of the list, with its own clue. The answers are put in reading order.
- Every file for `--avoid` is read, and none of its words is an answer, unless it's a theme word.
- No two answers have the same clue.
- You're warned of every answer that the title or one of the comb's clues spells out, and of nothing else. The summary and the warnings are printed only once the files are saved.
- The puzzle gets all of its starters and no other letter. The key gets the solution's letter in every cell.
- Just the answers that `--arrows` names get an arrow on the puzzle, and every answer gets one in the key. No puzzle is made if a number is past the comb's last.
- The two pictures and answers.txt are made from the same puzzle.

The proofs cover what goes into the puzzle. These jobs around it are only tested:
- Reading the words, clues and numbers from your files and options.
- Deciding which differences to ignore, such as capitals or accents, when looking for a repeated clue or a giveaway.
- Drawing the pages: where each letter appears, the number on each answer and clue, and which way each arrow points.
- Saving, including that the puzzle goes in puzzle.svg and the key in key.svg.

It isn't proved that a search ends or finds a comb. The search for starters has no limit, so a very ambiguous comb could take a long time.

**Checked on every run,** by checks that are proved to let no bad comb through:
- Every answer circles its own number, neighbors agree in every shared cell, no word is used twice, and the comb is one piece. This check is also proved to accept every comb that keeps those rules.
- The comb has every theme word, and just the number of answers that `--rows` or `--count` asks for, or else the run stops.
- With neither of those, the comb has every word that was read and isn't kept out, or else the run stops.

**Only tested:**
- That the search for repeated clues and giveaways ignores capitals, ligatures, the way an accent was typed, runs of spaces, the kinds of quote, dash and ellipsis above, and characters that can't be seen, that the search for giveaways ignores accents too, and that they ignore nothing else. A word with a character that can't be seen is refused.
- The warnings' wording, line numbers and order, and that none is repeated.
- Reading the list, the files to avoid, `--theme` and `--arrows`, finding a comb at all, naming the right words if none is found, and that `--rows` gives the shape that was asked for.
- That rows are only called impossible if no comb has every theme word. This is compared with a plain search, on combs of up to four answers.
- That with `--rows`, theme words don't lose a comb that's found without them, and that those which fill the rows give the comb that a list of them would.
- That three theme words from the example bank usually fill 3,4,5,4,3, that ten fit a tight `--count 19`, and that avoiding a word is the same as commenting it out.
- That `--arrows` changes no answer, number or letter of the key, that the highest number is named if it's past the last, and the summary's wording.
- That the lines of answers.txt are the answers and clues that a reader finds on the sheet, in number order.
- That the pictures show the puzzle that was proved. The tests work out where each mark of the SVG files lands on the page. They solve the puzzle with a separate plain solver, compare that with the key, and follow each arrow from its dot. One on the puzzle has to lead through the same cells as the key's.
- That the sheets can be read: nothing is off the page or on top of something else, no hole is left blank, cells can be told from wax in gray, and the instructions give the right number of starters, and speak of arrows and accents just when there are some. The tests use combs of up to 102 answers and lists of up to 10,000 clues, and estimate text by Arial's widths. They don't run a browser, and another font may be wider. Numbers from 10,000 on can touch their arrows.
- That each line of a right-to-left clue or title is marked to read that way, and no other text is. Putting its characters in order is left to the program that shows the picture.
- That the rest of the puzzle's file gives nothing away. With the same shape, clues and arrows, and no starters or accents, it's the same file whatever the answers are.
- That no other choice of cells would need fewer starters. This is tested on small combs of real words, and may not hold for a very ambiguous comb.
- That the same list and options still give the same two pictures. Those of two examples are pinned.
- That a failed run, or two at once, never leaves a key or answers.txt beside another puzzle, that a full disk leaves the three old files as they were, and that no input is saved over.
