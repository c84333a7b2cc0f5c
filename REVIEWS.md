# Reviews

## 2027-01-09, at 942d8c6
**No bug was found.**

What was tried, all through the built program:
- About 2,600 random puzzles of up to 150 answers, each with and without `--arrows`, and mixed with `--rows`, `--count`, `--theme`, `--avoid` and `--seed`. The lists had real words, words like BANANA and MURMUR, and words of two to four different letters. A separate solver read the SVG files. Each puzzle had one solution, which was the key's, and every starter was needed. The arrows were the key's, never changed the comb, and never raised the number of starters.
- 226 themes of two to seven words that make a comb by themselves. `--count` found a comb for each, from lists of 96 and 2,697 words.
- Odd numbers for the options, markup and control characters in clues, UTF-16 and Latin-1 lists, and two sheets in a browser.
- Pipes and links as inputs, answers.txt as its own input under several names, a link or a folder in place of key.svg, a write that's cut short, and 24 runs at once into one folder. No file was lost or mismatched. A full disk wasn't tried, and the runs were root's, so a read-only file proved nothing.
- Large and very ambiguous combs. With four runs at a time, 20,000 words took 23 s, and `--rows 2000` took 3 s. The slowest was 35 s, to give up on `--rows 40,40` with 80 theme words. No search for starters stalled.

For the owner to decide. README.md or NOTES.md allows each of these, and each ends with exit code 0 and no warning of it:
1. **A line break in a clue can make a false answer.** With a Shift-Return (U+2028) after "leg" in `pollen Gold dust carried home in a leg basket made of hairs`, POLLEN's clue is cut short, and the comb gains BASKET, clued "made of hairs". It takes a six-letter word after the break. Any other is refused.
2. **A two-word answer loses its second word to the clue.** `yellow jacket  Striped wasp` prints the clue "jacket Striped wasp" for YELLOW.
3. **A Greek or Turkish giveaway can be missed, when the word is typed in capitals as README.md advises.** The clue "Το φέρνουν στην κυψέλη" isn't said to give away ΚΥΨΕΛΗ, nor "Bal çiçeği" ÇİÇEĞİ. Likewise, "STRASSE" isn't said to give away `straße`.
4. **Two clues that differ only in the kind of apostrophe both get printed,** as with "Keeper's joy" and "Keeper’s joy". A reader can't tell which word goes with which number.

Neither file speaks of this one:

5. **Clues in Hebrew are laid out from left to right.** The words read properly, but the question mark of `דבורים מי עושה דבש?` lands at the clue's beginning, and a bracket at a line's end is misplaced too.

## 2027-01-09, at 11ec63c
**No bug was found.** This review looked where the one above didn't.

What was tried, all through the built program:
- 300 random lists and options gave the same pictures from `stet build`, from `stet release`, and from the builds before each of the last three tickets, where those had the options. Avoiding words was always the same as commenting them out, and answers.txt always read back as a list.
- 600 lists made from a known comb of up to five rows of five, most with theme words. `--rows` never called one impossible, though it gave up on 31, as in case 9. `--count` found a comb for all 600.
- Read-only and unreadable files and folders, this time with their permissions enforced. A refused save left all three files as they were. Also hard links, a pipe in place of answers.txt, folder names that aren't UTF-8, and 1,500 `--avoid` files. A full disk still wasn't tried.
- 1,500 runs, each sent Ctrl-C, SIGTERM or SIGKILL at a random moment. No file was cut short or left beside another puzzle, and the next run cleared the temporary files away.
- 5,105 accented, cased or compound letters of Unicode, through answers.txt and back as a list and as `--avoid`. Titles with control characters or bad UTF-8 gave well-formed SVG.
- Long rows, and words that fit nowhere. The slowest took 36 s, with four runs at a time, to give up on 40 rows of 40.

For the owner to decide, numbered on from above. The first three end with exit code 0 and no warning:

6. **A solver who leaves accents off capitals can find a second solution.** NOTES.md says that É doesn't match E, but the sheet doesn't, and French crosswords ignore accents. The list of `entrée` and `nectar` prints "the answers fit in just one way", and they fit in three if É is written as E. With 40 French words, that happened for 63 of 100 seeds at `--count 12`, and for 43 at `--count 19`.
7. **A word to avoid can still become an answer.** The line `nectar pollen` in a file for `--avoid` keeps out only NECTAR. `ECLAIR` there doesn't keep out `éclair`, nor does `κυψέλη` keep out `ΚΥΨΕΛΗ`. This takes a file that's typed by hand, and not an answers.txt.
8. **A heading or an editor's note gets printed.** A spreadsheet's first row, `Answer`, a tab and `Clue`, puts ANSWER in the comb. `nectar  Sweet drink  # used in May, too easy` prints the note as part of the clue.

The rest make no puzzle:

9. **Many theme words make `--rows` give up on a comb that it finds at once without them.** Make June as README.md does. With its answers.txt as the list, `--rows 3,4,5,4,3` takes 0.01 s, and uses all 19 words. Add those same 19 as `--theme`, and it gives up after 20 s, advising more words. With the whole bank as the list, it gives up too. The first of those failed for 10 of 10 Junes.
10. **A list that can be read is refused, if it's a link inside FOLDER to a file outside it.** After `ln -s ../bank.txt july/bank.txt`, `honeycomb july/bank.txt july` exits with 2 and "access is denied", and tells the editor to change package.stet. `honeycomb july/bank.txt august` works. The same goes for `--avoid`, and for a linked list in the current folder when FOLDER is `.`. It's the program's access limits at work, and neither README.md nor NOTES.md mentions it.
11. **README.md's "about four times as many words" is too few for a hexagon.** With four times as many random English words, the hexagons of 19, 37 and 61 answers were filled in 4, 2 and 1 of 8 tries. With six times as many, it was 8, 8 and 7.
12. **Ctrl-C at the moment of saving can remove the old key and answers.txt,** as NOTES.md allows of a kill. That moment is about a millisecond long here, and running the command again saves all three.
