# Words Around the Honeycomb

This program makes honeycomb crosswords for a beekeepers' newsletter. You give it six-letter words and their clues, and it draws a puzzle and its key in SVG.

The answers are numbered in reading order. Each circles its number, and shares one letter with each neighbor. The solver has to find where it begins and which way it runs. The puzzle gives just enough starter letters to leave one solution, and a tight comb often needs none.

## Your first puzzle
Build the program, and run it on the example list:

    stet release -o out/honeycomb
    out/honeycomb examples/hive.txt tmp/may

The second command prints:

    19 answers, 0 starter letters

It has used every word of the list, in a comb with an irregular outline, and saved three files in the folder tmp/may:
- puzzle.svg is the sheet for your readers. Open it in a browser to see or print it.
- key.svg is the solution.
- answers.txt has a line for each answer, in number order, with the word in capitals, two spaces and its clue.

## Writing your own list
A list is a text file in UTF-8, with a word and its clue on each line:

    # Blank lines, and lines like this one, are skipped.
    nectar  Sweet reward at the bottom of a flower
    pollen  Gold dust carried home in leg baskets

Words are shown in capitals, and clues are printed as you typed them. A list that repeats a word or a clue is refused.

## Choosing the puzzle
The command is `honeycomb WORDS FOLDER`, followed by any of these options:
- `--title` sets the heading of both pages.
- `--seed` picks another puzzle. The same words in the same order, with the same options and seed, give the same comb, so you can mend a clue and run it again.
- `--rows` picks words for a regular comb, and gives the number of answers in each row. Such a comb seldom holds many theme words.
- `--count` picks that many words for a tight, irregular comb, which holds many more theme words. With neither this nor `--rows`, every word that isn't kept out is used.
- `--theme` names words of the list that must be in the comb, even if they're also avoided.
- `--avoid` keeps out the words in a file, such as an earlier answers.txt, and may be given several times. The file is read like a list, but needs no clues.
- `--arrows` takes clue numbers, and gives each the dot and arrow that it has in the key. A second `--arrows` adds to the first.

### Month by month
These pick 19 words from one bank, to fill a perfect hexagon. July's has APIARY and WAGGLE, and repeats no other answer from June:

    out/honeycomb examples/bank.txt tmp/june --rows 3,4,5,4,3 --title "June Puzzle"
    out/honeycomb examples/bank.txt tmp/july --rows 3,4,5,4,3 --title "July Puzzle" --theme apiary,waggle --avoid tmp/june/answers.txt

After most other Junes, no hexagon of the words that are left holds those two, and the program says so. Then ask for `--count 19` in place of `--rows`.

### An easier month
This shows where answers 1 and 10 begin, and the puzzle's instructions say what an arrow means:

    out/honeycomb examples/bank.txt tmp/easy --rows 3,4,5,4,3 --arrows 1,10

It prints:

    19 answers, 0 starter letters, 2 arrows

The answers, their numbers and their letters are the same with arrows as without, so you can read the key first and then choose. A starter letter that the arrows make needless isn't given.

## Warnings and failures
If the title or a printed clue spells out one of the comb's answers, the puzzle is still made as written. A line for each giveaway follows the summary on standard output:

    warning: the title gives away POLLEN
    warning: the clue on line 4 gives away KEEPER

The exit code says how the run ended:
- It's 0 if the puzzle was made, even with warnings.
- It's 1 if the list or a file to avoid has a mistake, a theme word isn't in the list, no comb was found, or `--arrows` names a number past the comb's last.
- It's 2 for a bad option, a file that can't be read or saved, or an input that would be saved over.
- It's 101 if the files were saved but the summary couldn't be printed.

## Limits
These limits apply to your files:
- A spreadsheet's heading row is read as a word and its clue, and a `#` after a clue is part of the clue.
- The word ends at the first space, so `yellow jacket` is YELLOW, and "jacket" begins its clue.
- Any of Unicode's line breaks ends a line, even a Shift-Return inside a clue.
- Capitals follow Unicode's general rule, so type Turkish or Greek words in capitals.
- A file for `--avoid` takes one word on each line, with its accents. The rest of the line is ignored, and ECLAIR doesn't keep out ÉCLAIR.
- An input that's a link inside FOLDER to a file outside it is refused, so name the file itself.

These apply to the searches:
- `--rows` needs four to six times as many words as it uses, and may give up even where a comb exists. That takes about ten seconds, and two or three times as long with theme words, or longer with dozens of them.
- Theme words never make `--rows` give up where the same run without them makes a comb that has them all, unless they're as many as the rows take. Then you get the comb that a list of just those words gives, in your list's order.
- Without `--rows`, a comb of 20 words takes under a second, and one of 20,000 takes about ten. The search for starter letters has no limit, so a very ambiguous comb could take a long time.

## Accents, alphabets and punctuation
É and E are different letters, so if one of the comb's answers has an accent, the puzzle tells the solver to keep the accents. É, Ñ and İ have one, however they're typed, and Ø and ẞ don't. Only the search for giveaways ignores accents, so "Etoile" gives away ÉTOILE. Even there, SS doesn't match ß.

A clue or title whose first letter is from a right-to-left alphabet, such as Hebrew or Arabic, reads from right to left on each of its lines.

When clues are compared, ' ‘ ’ count as one mark, " “ ” as another, and the hyphen and the dashes from U+2010 to U+2015 as a third. An ellipsis (…) counts as three periods. Other look-alikes count as different. NOTES.md has the rest of the fine print.

## How sure it is
These rules are **proved** for every puzzle that's made:
- Once the clues are answered, exactly one set of letters fits the comb, its starters and its arrows. Without any one starter, a second set would fit.
- A number's cells are the six hexagons that touch it. A letter never lands on a number, two answers share at most one cell, and the answers are put in reading order.
- Every answer is a word of the list, with its own clue, and no two have the same clue. No word from a file for `--avoid` is an answer, unless it's a theme word.
- The puzzle gets all of its starters and no other letter, and just the arrows that you asked for. The key gets every letter and every arrow. Both pictures and answers.txt are made from the same puzzle.
- You're warned of every answer that the title or one of the comb's clues spells out, and of nothing else. The summary and the warnings are printed only once the files are saved.

The searches aren't proved to end or to find a comb, so what they find is **checked on every run.** The checks are proved to pass a comb only if it's one piece, every answer circles its number, neighbors agree in every shared cell and no word is used twice. It also has to have every theme word and the number of answers that you asked for, or with neither `--rows` nor `--count`, every word that isn't kept out.

Everything else is **only tested:**
- Reading your files and options is tested, and so is which differences, such as capitals or accents, are ignored in a repeated clue or a giveaway.
- The searches are tested to find a comb of the right shape and to give the same puzzle again. On small combs, the tests also check that rows are called impossible only when they are, and that real words get the fewest starters possible.
- The drawing is tested by reading the SVG files back and solving them with a separate solver. Those tests check each letter, number, clue and arrow, that nothing overlaps or leaves the page, and that the puzzle's file gives nothing else away. They don't run a browser, and they assume Arial, so another font may be wider. Numbers from 10,000 on can touch their arrows.
- Saving is tested with full disks, crashes and two runs at once. Each file gets the right contents, no key or answers.txt is left beside another puzzle, and no input is saved over.
- The wording and order of the messages, and the lines of answers.txt, are tested too.
