# Reviews

## 2027-01-09, at 942d8c6
**No bug was found.**

What was tried, all through the built program:
- About 2,600 random puzzles of up to 150 answers, each with and without `--arrows`, and mixed with `--rows`, `--count`, `--theme`, `--avoid` and `--seed`. The lists had real words, words like BANANA and MURMUR, and words of two to four different letters. A separate solver read the SVG files. Each puzzle had one solution, which was the key's, and every starter was needed. The arrows were the key's, never changed the comb, and never raised the number of starters.
- 226 themes of two to seven words that make a comb by themselves. `--count` found a comb for each, from lists of 96 and 2,697 words.
- Odd numbers for the options, markup and control characters in clues, UTF-16 and Latin-1 lists, and two sheets in a browser.
- Pipes and links as inputs, answers.txt as its own input under several names, a link or a folder in place of key.svg, a write that's cut short, and 24 runs at once into one folder. No file was lost or mismatched. A full disk wasn't tried, and the runs were root's, so a read-only file proved nothing.
- Large and very ambiguous combs. With four runs at a time, 20,000 words took 23 s, and `--rows 2000` took 3 s. The slowest was 35 s, to give up on `--rows 40,40` with 80 theme words. No search for starters stalled.

For the owner to decide. README.md or NOTES.md allows each of these, and each ends with exit code 0 and no warning of it:
1. **A line break in a clue can make a false answer.** With a Shift-Return (U+2028) after "leg" in `pollen Gold dust carried home in a leg basket made of hairs`, POLLEN's clue is cut short, and the comb gains BASKET, clued "made of hairs". It takes a six-letter word after the break. Any other is refused.
2. **A two-word answer loses its second word to the clue.** `yellow jacket  Striped wasp` prints the clue "jacket Striped wasp" for YELLOW.
3. **A Greek or Turkish giveaway can be missed, when the word is typed in capitals as README.md advises.** The clue "Το φέρνουν στην κυψέλη" isn't said to give away ΚΥΨΕΛΗ, nor "Bal çiçeği" ÇİÇEĞİ. Likewise, "STRASSE" isn't said to give away `straße`.
4. **Two clues that differ only in the kind of apostrophe both get printed,** as with "Keeper's joy" and "Keeper’s joy". A reader can't tell which word goes with which number.

Neither file speaks of this one:

5. **Clues in Hebrew are laid out from left to right.** The words read properly, but the question mark of `דבורים מי עושה דבש?` lands at the clue's beginning, and a bracket at a line's end is misplaced too.
