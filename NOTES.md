# Notes

## Open questions
None.

## Rules that must always hold
1. Every answer circles its own number, from some cell, one way or the other.
2. Neighboring answers agree in every shared cell, and the comb is one piece.
3. No word is used twice, and no two clues on a sheet are the same.
4. Once the clues are answered, there is only one way to enter them that keeps the puzzle's starters and follows its arrows. Readings that put the same letters in the same cells, as with BANANA, are one way, and the key shows one of them.
5. Every starter letter is needed: without it there would be a second way, even for a solver who follows the arrows. That's what "just enough" means, so they needn't be the fewest possible.
6. Apart from the editor's title and clues, the puzzle gives away nothing but its starters, its arrows and whether any answer has an accent.
7. The editor is warned of every answer that the title or a printed clue gives away, whatever its accents, and of nothing else.
8. A puzzle has every theme word, no avoided word unless it's a theme word, and just the number of answers that was asked for.
9. Just the answers that `--arrows` names have an arrow on the puzzle, and each is the same as in the key. Arrows never change which answers are in the comb, their numbers, or where their letters lie.
10. The key is the solution of the puzzle beside it, and answers.txt gives exactly that puzzle's answers and clues. Neither ever lies beside another puzzle.
11. A puzzle can be made again. The same words, options and seed give the same comb, whatever the clues are, and avoiding a word gives the comb that commenting out its line would. A later version saves the same three files, apart from what a ticket asks to change.

## Other rules
### Words and letters
- A word is six letters of any alphabet. ß is one letter, shown as ẞ. A printer's ligature, such as ﬂ, counts as the letters that it joins, but a digraph that's typed as one character, such as the Dutch Ĳ, fills one cell. Look-alikes from two alphabets, such as a Latin and a Cyrillic A, are different letters. Spaces, hyphens, digits and invisible letters are refused.
- A letter has an accent if its canonical decomposition (NFD) has a nonspacing mark. So Й and が have one, and the digraph Ǆ doesn't.
- In capitals, Turkish i and ı both become I, and Greek keeps its accents. A word that's typed in capitals is shown as typed.

### The list
- A list with a bad line, a missing clue, a repeated word or a repeated clue is refused whole, whatever the options, even if that line's word is avoided. Every such line is named once, in the list's order, and a repeat points to the first line that has it.
- Letters in clues are compared as they are in words, and a run of spaces counts as one. The characters that Unicode calls ignorable, such as a soft hyphen or a zero-width space, are ignored. Any difference that neither this nor README.md allows, even a question mark, makes another clue.
- A line that's refused for its word, or for having no clue, has its clue compared with no other. A line that's refused for a repeated clue still counts as using its word.

### Giveaways
- A text gives an answer away if the answer's six letters stand together in it, in order, compared as clues are but without accents. So "Beekeeper's" gives away KEEPER, but "keep erasing" doesn't. Every nonspacing mark counts as an accent, even Hebrew's vowel points.
- An answer's own clue is searched too, and so is the default title.
- The title's warnings come first, and then the clues', by their line in the list, where blank lines and comments count. Within one text, each answer is named once, as the key shows it, in the order of first appearance. Answers that differ only by accents are each named, in Unicode's order. A run that fails to make or save its puzzle prints no warning.

### Choosing the words
- Every word in the files for `--avoid` that isn't six letters is named with its file and line, once the list itself has no mistake.
- Theme words are compared as the list's words are. Their order and repeats make no difference, nor do spaces around them, and a second `--theme` adds to the first. Messages name them in Unicode's order.
- Theme words that aren't in the list are reported first, then that no word is left, then too many theme words, and then too few words. The words that are counted are those that aren't kept out.

### Finding a comb
- With neither `--rows` nor `--count`, a word that no place is found for stops the run. The words outside the largest comb that was found are named.
- With `--count`, a failure names the theme words outside the largest comb that was found, or all of them if no two words could be joined.
- Neither of those two searches tries every comb, so another seed may find one.
- With `--rows`, a failure says whether the words can't fill the shape or the search gave up. The search is limited by a count of steps and not by the clock.
- With `--rows`, theme words that fill the rows first get the search that a list of just those words would. If that gives up, or they're fewer, a search is steered toward them. If that gives up too, the comb that the list gives without `--theme` is taken, if it has them all. Any of these searches may show that the words can't fill the shape.
- Rows are centered. Where the grid doesn't allow that, as in 3,3,3, they're staggered.

### Arrows
- The starters are chosen afresh for the arrows, so `--arrows` may move some, on the puzzle and in the key's bold letters.
- A number for `--arrows` is written in the digits 0 to 9, with no sign, and may begin with zeros. However large it is, it's a number past the comb's last and not a bad option, and the highest such number is named. An empty one, as in `1,,2`, is a bad option.

### The sheets
- The page is 800 pixels wide, or wider if the comb needs it, and as long as its clues.
- Holes and narrow inlets of the comb are drawn as dark cells, some with a bee, and take no letter.
- The instructions' line on accents comes just before their last, and isn't in the key.
- A right-to-left clue's lines stand against the left of their column, beside the number. In the key, the clue's first letter decides the direction and not the answer's, so such a clue has its answer at the right. Digits, punctuation and letters that can't be seen don't count as a first letter.

### Saving
- The folder is made if it's missing, and an earlier puzzle.svg, key.svg and answers.txt there are replaced, and keep their permissions. If one can't be written, as on a full disk or where it's read-only or a symbolic link, all three stay as they were. Ctrl-C, a kill or a disk error at the moment when they're swapped may leave a puzzle with no key or no answers.txt.
- A run is refused if its list, or a file for `--avoid`, is one of the three that it would save, under any name.
