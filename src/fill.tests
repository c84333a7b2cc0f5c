import ./samples { bank_list, entry, is_one_piece }

fn filled(entries: [Entry], rows: Str, seed: Int = 1, effort: Int = usual_effort) -> Comb {
  var rng = random.new(seed)
  fill_comb(entries, Shape.read(rows) else panic("the test's shape is valid"), edit rng, effort)
}

type Length = Int where 1 <= it <= 4

test "any small shape is filled from the bank, in one piece" (
  seed: u32,
  first: Length,
  more: [Length],
) {
  bank = words.parse_list(bank_list)
  lengths: List<Int> = [first] + more.first_items(2).map(length => Int(length))
  rows = lengths.map(length => "{length}").join(",")
  made = filled(bank, rows, seed)
  expect Shape.read(rows)?.sites() == made.answers.map(answer => answer.site)
  expect made.answers.chunks_by(answer => answer.site.row).map(row => row.size) == lengths
  expect made.answers.all(answer => bank.has(answer.entry))
  expect is_one_piece(made.answers)
}

test "the only three words that close a triangle are found" {
  entries = ["abcdef", "zzzzzy", "ghiajk", "azzyzz", "lmnobi"].map(entry)
  made = filled(entries, "2,1", seed: each(0..10))
  expect made.answers.map(answer => words.text_of(answer.entry.word)).sorted()
    == ["ABCDEF", "GHIAJK", "LMNOBI"]
}

test "a search that fails says whether it tried everything" {
  hive = words.parse_list(samples.hive_list)
  expect filled(hive, "10,10") fails :too_few_words(20, 19)
  expect filled(hive[..7], "2,3,2") fails :impossible
  expect filled(hive[..7], "2,3,2", effort: 1) fails :gave_up
}
