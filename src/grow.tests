import ./comb { joints_of }
import ./samples { bank_list, entry, has_all, hive_list, is_one_piece, words_of }
import ./six

fn grown(entries: [Entry], seed: Int, effort: Int) -> Comb {
  var rng = random.new(seed)
  grow_comb(entries, edit rng, effort)
}

type Count = Int where 1 <= it <= 19

test "every word is used with its own clue, in a comb of one piece" (seed: u32, count: Count) {
  entries = words.parse_list(hive_list).first_items(count).sorted_by(entry => entry.word)
  filled = grown(entries, seed, effort: 100)
  expect filled.answers.map(answer => answer.entry).sorted_by(entry => entry.word) == entries
  expect is_one_piece(filled.answers)
}

// A straggling chain of these 19 words would share 18 cells, and long searches reach 31.
test "the comb is tight" {
  filled = grown(words.parse_list(hive_list), seed: 1, effort: usual_effort)
  expect joints_of(filled.answers).size >= 29
}

test "two words with nothing in common are joined through a third" {
  filled = grown(["abcdef", "ghijkl", "axxgxx"].map(entry), seed: each(0..10), effort: 100)
  expect filled.answers.size == 3 and is_one_piece(filled.answers)
}

// A cell lies between two numbers, so it can't join three words.
test "a word is left over if the only letter it could share is taken" {
  expect grown(["abcdef", "aghijk", "almnop"].map(entry), seed: 1, effort: 100) fails LeftOver {
    words: [_],
  }
}

test "a word that shares no letter is the one left over, and not all the others" {
  entries = ["actual", "layout", "newdir"].map(entry)
  expect grown(entries, seed: each(1..=3), effort: usual_effort) fails LeftOver {
    words: [['N', 'E', 'W', 'D', 'I', 'R']],
  }
}

test "two awkward words aren't joined to each other if that shuts out the rest" {
  entries = ["abcdex", "fghijx", "xmxmmm"].map(entry)
  expect grown(entries, seed: each(1..=3), effort: usual_effort).answers.size == 3
}

// Words that are known to make a comb. Their shared cells hold X or Y. A word's other cells all
// have different letters, which makes it awkward, or all have the same one, which makes it easy.
fn words_of_a_comb(count: Int, edit rng: Rng) -> List<Entry> {
  var sites: List<Site> = [Site { column: 0, row: 0 }]
  while sites.size < count {
    sites.push_unique(sites[rng.below(sites.size)].neighbor(rng.below(6)))
  }

  var letters = Map<Hexagon, Char>()
  List.filled_by(count, at => {
    (site, step) = (sites[at], rng.below(2))
    made_up: Word = six.of(side => {
      own = Char.of(u32(0x4e00 + 6 * at + step * side)) else panic("these are Chinese characters")
      if not sites.has(site.neighbor(side)) { return own }
      letters.get_or_insert(site.cell(side), if rng.chance(0.5) { 'X' } else { 'Y' })
    })

    Entry { word: made_up, clue: "A clue", line: at + 1 }
  })
}

fn left_over_from(entries: [Entry], seed: Int) -> List<Word> {
  _ = grown(entries, seed, usual_effort) catch LeftOver(left) { return left.words }
  []
}

type CombSize = Int where 3 <= it <= 4
type StrangerCount = Int where 0 <= it <= 2

test "a small comb is found, and just the words that don't belong in it are left over" (
  seed: u32,
  size: CombSize,
  stranger_count: StrangerCount,
) {
  var rng = random.new(seed)
  strangers = ["пчёлка", "трутни"].first_items(stranger_count).map(entry)
  entries = strangers + words_of_a_comb(size, edit rng)
  expect left_over_from(entries, seed) == strangers.map(stranger => stranger.word)
}

fn counted(
  entries: [Entry],
  count: Int,
  theme: [Entry],
  seed: Int,
  effort: Int = usual_effort,
) -> Comb {
  var rng = random.new(seed)
  grow_to_count(entries, count, words_of(theme), edit rng, effort)
}

// A perfect hexagon shares 42 cells, and a straggling chain 18.
test "ten theme words from the bank fit a tight comb of 19" {
  set_time_limit(120s)
  seed = each(1..=5)
  var rng = random.new(seed)
  bank = words.parse_list(bank_list)
  theme = rng.sample(bank, 10)
  filled = counted(bank, 19, theme, seed)
  expect filled.answers.size == 19 and has_all(filled, theme) and is_one_piece(filled.answers)
  expect joints_of(filled.answers).size >= 35
}

test "the other words vary with the seed" {
  bank = words.parse_list(bank_list)
  picks = List.filled_by(5, seed => {
    counted(bank, 4, bank[..1], seed, effort: 10_000).answers
      .map(answer => answer.entry.line)
      .sorted()
  })

  expect Set.of(picks).size == 5
}

// Most of the bank's words would fit beside NECTAR, but only one leads on, by its Latin A.
test "theme words are joined through the only chain of words that will do" {
  bank = words.parse_list(bank_list)
  chain = ["aбвгде", "гжзлик", "лмнопр"].map(entry)
  filled = counted(bank + chain, 4, [bank[0], chain[2]], seed: each(0..5), effort: 10_000)
  expect has_all(filled, chain + [bank[0]])
}

fn expect_comb_is_found(seed: Int, size: Int, stranger_count: Int) {
  var rng = random.new(seed)
  strangers = ["пчёлка", "трутни"].first_items(stranger_count).map(entry)
  members = words_of_a_comb(size, edit rng)
  theme = rng.sample(members, rng.between(0, size))
  filled = counted(strangers + members, size, theme, seed)
  expect filled.answers.size == size and has_all(filled, members)
}

test "whichever of a comb's words are the theme, a comb of its size is found" (
  seed: u32,
  size: CombSize,
  stranger_count: StrangerCount,
) {
  expect_comb_is_found(seed, size, stranger_count)
}

test "theme words aren't always placed first, since that can shut out the rest" {
  expect_comb_is_found(seed: 1961369579, size: 4, stranger_count: 0)

  entries = ["xabcde", "xfgxhi", "xjkxlm", "xnopqr"].map(entry)
  expect counted(entries, 4, [entries[0], entries[3]], seed: each(0..5)).answers.size == 4
}

test "a theme word that fits nowhere is the one that's named" {
  hive = words.parse_list(hive_list)
  stranger = entry("пчёлка")
  (count, others) = each((2, 0), (5, 0), (3, 1), (5, 4))
  _ = counted(
    [stranger] + hive,
    count,
    [stranger] + hive[..others],
    seed: each(1..=3),
    effort: 10_000,
  ) catch error {
    expect error == NoComb { count, unplaced: [stranger.word] }
    return
  }

  panic("a comb was made")
}
