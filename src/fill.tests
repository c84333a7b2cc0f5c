import ./model { Circle }
import ./samples { bank_list, entry, has_all, is_one_piece, words_of }

fn shape_of(rows: Str) -> Shape { Shape.read(rows) else panic("the test's shape is valid") }

fn filled(
  entries: [Entry],
  rows: Str,
  seed: Int = 1,
  effort: Int = usual_effort,
  theme: [Entry] = [],
) -> Comb {
  fill_comb(entries, shape_of(rows), random.new(seed), effort, words_of(theme))
}

type Length = Int where 1 <= it <= 4

test "any small shape is filled from the bank, in one piece" (
  seed: u32,
  first: Length,
  more: [Length],
) {
  bank = words.parse_list(bank_list)
  lengths: List<Int> = [first] + more.first_items(2).map(length => Int(length))
  rows = lengths.map(length => "{length}").join(",")
  made = filled(bank, rows, seed)
  expect Shape.read(rows)?.sites() == made.answers.map(answer => answer.site)
  expect made.answers.chunks_by(answer => answer.site.row).map(row => row.size) == lengths
  expect made.answers.all(answer => bank.has(answer.entry))
  expect is_one_piece(made.answers)
}

test "the only three words that close a triangle are found" {
  entries = ["abcdef", "zzzzzy", "ghiajk", "azzyzz", "lmnobi"].map(entry)
  made = filled(entries, "2,1", seed: each(0..10))
  expect made.answers.map(answer => words.text_of(answer.entry.word)).sorted()
    == ["ABCDEF", "GHIAJK", "LMNOBI"]
}

test "a search that fails says whether it tried everything" {
  hive = words.parse_list(samples.hive_list)
  expect filled(hive[..7], "2,3,2") fails :impossible
  expect filled(hive[..7], "2,3,2", effort: 1) fails :gave_up
}

test "a search that gave up isn't called impossible" {
  expect FillError.gave_up.messages()
    == ["gave up on filling those rows; add words, or try a smaller comb or another seed"]
}

// Tries every word at every site.
fn can_fill(sites: [Site], unused: [Entry], theme: [Entry], circles: [Circle]) -> Bool {
  if model.ways_to_enter(circles, Map()).is_empty() { return false }
  site = sites.first() else return theme.all(entry => not unused.has(entry))
  unused.any(entry => {
    circle = Circle {
      word: entry.word.map(letter => letter),
      cells: site.cells().map(cell => (cell.x, cell.y)),
    }

    can_fill(sites[1..], unused.filter(other => other != entry), theme, circles + [circle])
  })
}

table SmallShape | rows: Str {
  one            | "1"
  pair           | "2"
  line           | "3"
  triangle       | "2,1"
  diamond        | "2,2"
}

test "rows are filled with every theme word, or else no comb has them all" (
  seed: u32,
  small: SmallShape,
) {
  set_time_limit(120s)
  var rng = random.new(seed)
  sites = shape_of(small.rows).sites()
  entries = rng.sample(words.parse_list(bank_list), sites.size + 1)
  theme = rng.sample(entries, rng.between(1, sites.size))
  made = filled(entries, small.rows, seed, theme: theme) catch error {
    expect error is :impossible and not can_fill(sites, entries, theme, [])
    return
  }

  expect made.answers.map(answer => answer.site) == sites
  expect has_all(made, theme)
}

test "three theme words from the bank usually fill a hexagon, even with little effort" {
  set_time_limit(120s)
  var rng = random.new(1), successes = 0
  bank = words.parse_list(bank_list)
  for seed in 0..12 {
    theme = rng.sample(bank, 3)
    made = filled(bank, "3,4,5,4,3", seed, usual_effort / 20, theme) catch :gave_up { continue }
    expect has_all(made, theme)
    successes += 1
  }

  expect successes >= 9
}

test "twelve of a hexagon's own answers as its theme don't lose it" {
  set_time_limit(120s)
  (bank, effort) = (words.parse_list(bank_list), usual_effort / 100)
  theme = filled(bank, "3,4,5,4,3", 1, effort).answers[..12].map(answer => answer.entry)
  made = filled(bank, "3,4,5,4,3", 1, effort, theme)
  expect has_all(made, theme)
}

table Outline | rows: Str {
  line        | "5"
  flower      | "2,3,2"
  oval        | "3,4,3"
  hexagon     | "3,4,5,4,3"
}

// With so little effort searches often give up, and which of them does is largely luck.
const little_effort = 20_000

fn entries_of(made: Comb) -> List<Entry> { made.answers.map(answer => answer.entry) }

test "no choice of a comb's own answers as the theme makes the search fail" (
  seed: u32,
  outline: Outline,
) {
  set_time_limit(120s)
  var rng = random.new(seed)
  bank = words.parse_list(bank_list)
  plain = filled(bank, outline.rows, seed, little_effort) catch :gave_up { return }
  theme = rng.sample(entries_of(plain), rng.between(1, plain.answers.size - 1))
  made = filled(bank, outline.rows, seed, little_effort, theme)
  expect has_all(made, theme)
}

test "theme words that fill the rows give the comb that they'd give as the whole list" (
  seed: u32,
  outline: Outline,
) {
  set_time_limit(120s)
  var rng = random.new(seed), bank = words.parse_list(bank_list)
  rng.shuffle(edit bank)
  theme = entries_of(filled(bank, outline.rows, seed, little_effort) catch :gave_up { return })
  short_list = bank.filter(entry => theme.has(entry))
  plain = filled(short_list, outline.rows, seed, little_effort) catch :gave_up { return }
  expect filled(bank, outline.rows, seed, little_effort, theme) == plain
}

// Few seeds are unlucky in one search and lucky in the other. This is one of them.
test "theme words that fill the rows may still make a comb where a list of them gives up" {
  entries = words.parse_list(bank_list)[..7]
  expect filled(entries, "7", seed: 19, effort: 1) fails :gave_up
  expect filled(entries, "7", seed: 19, effort: 1, theme: entries).answers.size == 7
}
