// Grows a comb that holds every word of the list, or a given number of them. It keeps filling the
// snuggest corner that a word fits. Then, many times over, it tears out some words and grows them
// back, in search of a tighter comb.
import random { Rng }
import ./board { Board, Move, Position, Required }
import ./comb { Comb }
import ./grid { Hexagon, Site }
import ./six
import ./words { Entry, Word }

// The words that no place was found for.
pub data LeftOver { words: List<Word> }

pub fn LeftOver.messages(self) -> List<Text> {
  @words.map(word => "found no place where {words.text_of(word)} shares a letter with the comb")
}

// No comb of `count` answers was found. `unplaced` has the theme words that found no place.
pub data NoComb { count: Int, unplaced: List<Word> }

pub fn NoComb.messages(self) -> List<Text> {
  @unplaced.map(word => "found no place for theme word {words.text_of(word)}")
    + ["found no comb of {@count} answers; add words, or try another count or seed"]
}

// A comb of `count` answers. It has every required word, and any others make up the number.
data Goal { count: Int, required: Required }

// The rounds of regrowing, times the number of words. More gives slightly tighter combs.
const usual_effort = 500_000

// Lower is better, and `left_over` counts first.
data Score { left_over: Int, looseness: Int }

Score is Ordered

pub fn grow_comb(entries: [Entry], edit rng: Rng, effort: Int = usual_effort) -> Comb {
  require not entries.is_empty()

  // The comb has every word of the list, with its own clue, and no other.
  claim if succeeds {
    every entry in entries {
      any answer in result.answers { answer.entry == entry }
    }
  }

  claim if succeeds {
    every answer in result.answers { entries.has(answer.entry) }
  }

  goal = Goal {
    count: entries.size,
    required: Set.of(List.filled_by(entries.size, at => Position(at))),
  }

  best = search(entries, goal, edit rng, effort)
  left_over = best.unused_words()
  if not left_over.is_empty() { fail LeftOver { words: left_over } }
  best.to_comb()
}

// Grows a comb of `count` answers, from the theme words and any others.
pub fn grow_to_count(
  entries: [Entry],
  count: Int,
  theme: Set<Word>,
  edit rng: Rng,
  effort: Int = usual_effort,
) -> Comb {
  require 1 <= count <= entries.size and theme.size <= count

  // Each answer is a word of the list, with its own clue.
  claim if succeeds {
    every answer in result.answers { entries.has(answer.entry) }
  }

  // It has the number of answers that was asked for, and each of the list's theme words.
  claim if succeeds {
    result.answers.size == count and every entry in entries {
      if theme.has(entry.word) {
        any answer in result.answers { answer.entry == entry }
      }
    }
  }

  goal = Goal { count, required: board.positions_of(theme, entries) }
  best = search(entries, goal, edit rng, effort)
  left_out = best.unused_words().filter(word => theme.has(word))
  if best.placed.size != count or not left_out.is_empty() {
    // A word that no other could be joined to hasn't found a place either.
    unplaced = if best.placed.size == 1 { theme.keys() } else { left_out }
    fail NoComb { count, unplaced: unplaced.sorted() }
  }

  best.to_comb()
}

// Returns the best comb that was found, which may fall short of the goal.
fn search(entries: [Entry], goal: Goal, edit rng: Rng, effort: Int) -> Board {
  claim result.entries == entries

  ease = ease_of_each(entries)
  var current = Board(entries)
  grow(edit current, goal, ease, edit rng)

  var best = current.placed, best_score = score_of(current, goal)
  var kept = best, kept_score = best_score
  for _ in 0..rounds_for(entries.size, effort) {
    if should_start_over(current, goal, edit rng) {
      start_over(edit current, goal, edit rng)
    } else {
      tear_out_some(edit current, edit rng)
      grow(edit current, goal, ease, edit rng)
    }

    score = score_of(current, goal)
    if score < best_score {
      best = current.placed
      best_score = score
    }

    if is_worth_keeping(score, kept_score, edit rng) {
      kept = current.placed
      kept_score = score
    } else {
      current.reset_to(kept)
    }
  }

  current.reset_to(best)
  current
}

// A short list has few combs to try.
fn rounds_for(word_count: Int, effort: Int) -> Int {
  min(effort / word_count, 100 * word_count.pow(2))
}

// The more words are left over, the likelier it is that the fault lies with those that were placed.
fn should_start_over(current: Board, goal: Goal, edit rng: Rng) -> Bool {
  left_over = goal.count - current.placed.size
  left_over > 0 and rng.below(goal.count) < left_over
}

// This favors no word. Otherwise the same awkward ones would go first, and shut out the rest again.
// So could the required ones, so it may begin with a few words of any kind.
fn start_over(edit current: Board, goal: Goal, edit rng: Rng) {
  current.reset_to(Map())
  while spare_room(current, goal) > 0 and rng.chance(0.75) {
    fill_corners(edit current, current.placed.size + 1, edit rng, (_, _) => 1)
  }

  grow(edit current, goal, List.filled(current.entries.size, 1), edit rng)
}

// A looser comb is sometimes kept, so that the search can get out of a dead end.
fn is_worth_keeping(score: Score, before: Score, edit rng: Rng) -> Bool {
  if score.left_over != before.left_over { return score.left_over < before.left_over }
  rng.chance((F64(before.looseness - score.looseness) / 4.0).exp())
}

// How common each word's letters are in the list.
fn ease_of_each(entries: [Entry]) -> List<Int> {
  var counts = Map<Char, Int>()
  for entry in entries {
    for letter in entry.word { counts.increment(letter) }
  }

  entries.map(entry => entry.word.sum(letter => counts[letter]))
}

// The required words go first, with whatever words it takes to link them.
fn grow(edit current: Board, goal: Goal, ease: [Int], edit rng: Rng) {
  loop {
    size = goal.count - spare_room(current, goal)
    fill_corners(edit current, size, edit rng, (_, move) => if goal.required.has(move.position) {
      ease[move.position]
    } else {
      none
    })

    if spare_room(current, goal) == 0 { return }
    if current.placed.size == size or not add_link(edit current, goal, edit rng) { break }
  }

  add_spare_words(edit current, goal, spare_room(current, goal), edit rng, (_, _) => true)
}

// How many more words may go in that aren't required.
fn spare_room(current: Board, goal: Goal) -> Int {
  goal.count - current.placed.size - current.waiting(goal.required).size
}

fn add_spare_words(
  edit current: Board,
  goal: Goal,
  count: Int,
  edit rng: Rng,
  is_useful: fn(Site, Move) -> Bool,
) {
  fill_corners(edit current, current.placed.size + count, edit rng, (site, move) => {
    if not goal.required.has(move.position) and is_useful(site, move) { 1 } else { none }
  })
}

// Adds a word that leaves a letter open for a waiting word, or failing that, for a word that could
// lead to one, and so on. Returns false if there's none.
fn add_link(edit current: Board, goal: Goal, edit rng: Rng) -> Bool {
  filled = Set.of(current.placed.keys())
  waiting = current.waiting(goal.required).map(position => current.entries[position].word)
  var leads = Set.of(waiting.flat_map(word => word))
  loop {
    add_spare_words(edit current, goal, 1, edit rng, (site, move) => {
      six.of(side => leads.has(move.ring[side]) and not filled.has(site.neighbor(side))).has(true)
    })

    if current.placed.size > filled.size { return true }
    further = Set.of(
      current.entries
        .filter(entry => entry.word.any(letter => leads.has(letter)))
        .flat_map(entry => entry.word)
    )
    if further.size == leads.size { return false }
    leads = further
  }
}

// Adds words until the comb has `size`, or none fits. `ease_of` is none for a move that's ruled
// out.
fn fill_corners(edit current: Board, size: Int, edit rng: Rng, ease_of: fn(Site, Move) -> Int?) {
  var frontier = Map<Site, Int>()
  if current.placed.is_empty() { frontier[Site { column: 0, row: 0 }] = 0 }
  for site, _ in current.placed { add_neighbors(edit frontier, current, site) }

  middle = middle_of(frontier.keys())
  while current.placed.size < size {
    site = frontier.keys().min_by(site => (-frontier[site], remoteness(site, middle))) else return
    _ = frontier.swap_remove(site)

    // Awkward words tend to go first, while there are still words to fit around them.
    chances = current.moves_at(site)
      .filter_map(move => (move, F64(try ease_of(site, move)) * (1.0 + rng.float())))
    (chosen, _) = chances.min_by(((_, chance)) => chance) else continue
    current.place(site, chosen)
    add_neighbors(edit frontier, current, site)
  }
}

// The frontier has the empty sites beside the comb, each with its number of filled neighbors.
fn add_neighbors(edit frontier: Map<Site, Int>, current: Board, site: Site) {
  for neighbor in site.neighbors() {
    if not current.placed.has(neighbor) { frontier[neighbor] = current.neighbor_count(neighbor) }
  }
}

// Tears out a patch, some of the words that stick out, and whatever that cuts off from the rest.
fn tear_out_some(edit current: Board, edit rng: Rng) {
  patch = (rng.choice(current.placed.keys()) else panic("a grown comb has a word")).center()
  reach = rng.below(60)
  var spared = Set<Site>()
  for site, _ in current.placed {
    sticks_out = current.neighbor_count(site) <= 2 and rng.chance(0.5)
    if not sticks_out and remoteness(site, patch) > reach { spared.add(site) }
  }

  piece = if rng.choice(spared.keys()) is some(site) { piece_around(site, spared) } else { Set() }
  current.reset_to(current.placed.filter((site, _) => piece.has(site)))
}

fn piece_around(first: Site, sites: Set<Site>) -> Set<Site> {
  var piece = Set.of([first]), waiting: List<Site> = [first]
  while waiting.pop() is some(site) {
    for neighbor in site.neighbors() {
      if sites.has(neighbor) and piece.add(neighbor) { waiting.push(neighbor) }
    }
  }

  piece
}

fn middle_of(sites: [Site]) -> Hexagon {
  Hexagon {
    x: sites.sum(site => site.center().x) / sites.size,
    y: sites.sum(site => site.center().y) / sites.size,
  }
}

// A squared distance, in which height counts extra, since the clues go below the comb.
fn remoteness(site: Site, from: Hexagon) -> Int {
  center = site.center()
  (center.x - from.x).pow(2) + 5 * (center.y - from.y).pow(2)
}

fn score_of(current: Board, goal: Goal) -> Score {
  sites = current.placed.keys()
  middle = middle_of(sites)
  open_sides = sites.sum(site => 6 - current.neighbor_count(site))
  spread = sites.sum(site => remoteness(site, middle)) / sites.size

  // Shared letters alone would favor a sprawling comb. These weights were chosen by eye.
  Score { left_over: goal.count - sites.size, looseness: 4 * open_sides + spread }
}
