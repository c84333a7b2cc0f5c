// Grows a comb that holds every word of the list. It keeps filling the snuggest corner that a word
// fits. Then, many times over, it tears out some words and grows them back, in search of a tighter
// comb.
import random { Rng }
import ./board { Board }
import ./comb { Comb }
import ./grid { Hexagon, Site }
import ./words { Entry, Word }

// The words that no place was found for.
pub data LeftOver { words: List<Word> }

// The rounds of regrowing, times the number of words. More gives slightly tighter combs.
const usual_effort = 500_000

// Lower is better, and `left_over` counts first.
data Score { left_over: Int, looseness: Int }

Score is Ordered

pub fn grow_comb(entries: [Entry], edit rng: Rng, effort: Int = usual_effort) -> Comb {
  require not entries.is_empty()

  // The comb has every word of the list, with its own clue, and no other.
  claim if succeeds {
    every entry in entries {
      any answer in result.answers { answer.entry == entry }
    }
  }

  claim if succeeds {
    every answer in result.answers { entries.has(answer.entry) }
  }

  ease = ease_of_each(entries)
  var current = Board(entries)
  grow(edit current, ease, edit rng)

  var best = current.placed, best_score = score_of(current)
  var kept = best, kept_score = best_score
  for _ in 0..rounds_for(entries.size, effort) {
    if should_start_over(current, edit rng) {
      start_over(edit current, edit rng)
    } else {
      tear_out_some(edit current, edit rng)
      grow(edit current, ease, edit rng)
    }

    score = score_of(current)
    if score < best_score {
      best = current.placed
      best_score = score
    }

    if is_worth_keeping(score, kept_score, edit rng) {
      kept = current.placed
      kept_score = score
    } else {
      current.reset_to(kept)
    }
  }

  current.reset_to(best)
  left_over = current.unused_words()
  if not left_over.is_empty() { fail LeftOver { words: left_over } }
  current.to_comb()
}

// A short list has few combs to try.
fn rounds_for(word_count: Int, effort: Int) -> Int {
  min(effort / word_count, 100 * word_count.pow(2))
}

// The more words are left over, the likelier it is that the fault lies with those that were placed.
fn should_start_over(current: Board, edit rng: Rng) -> Bool {
  left_over = current.entries.size - current.placed.size
  left_over > 0 and rng.below(current.entries.size) < left_over
}

// This favors no word. Otherwise the same awkward ones would go first, and shut out the rest again.
fn start_over(edit current: Board, edit rng: Rng) {
  current.reset_to(Map())
  grow(edit current, List.filled(current.entries.size, 1), edit rng)
}

// A looser comb is sometimes kept, so that the search can get out of a dead end.
fn is_worth_keeping(score: Score, before: Score, edit rng: Rng) -> Bool {
  if score.left_over != before.left_over { return score.left_over < before.left_over }
  rng.chance((F64(before.looseness - score.looseness) / 4.0).exp())
}

// How common each word's letters are in the list.
fn ease_of_each(entries: [Entry]) -> List<Int> {
  var counts = Map<Char, Int>()
  for entry in entries {
    for letter in entry.word { counts.increment(letter) }
  }

  entries.map(entry => entry.word.sum(letter => counts[letter]))
}

fn grow(edit current: Board, ease: [Int], edit rng: Rng) {
  var frontier = Map<Site, Int>()
  if current.placed.is_empty() { frontier[Site { column: 0, row: 0 }] = 0 }
  for site, _ in current.placed { add_neighbors(edit frontier, current, site) }

  middle = middle_of(frontier.keys())
  while current.placed.size < current.entries.size {
    site = frontier.keys().min_by(site => (-frontier[site], remoteness(site, middle))) else return
    _ = frontier.swap_remove(site)

    // Awkward words tend to go first, while there are still words to fit around them.
    moves = current.moves_at(site)
    chances = moves.map(move => F64(ease[move.entry]) * (1.0 + rng.float()))
    chosen = chances.find_min_by(chance => chance) else continue
    current.place(site, moves[chosen])
    add_neighbors(edit frontier, current, site)
  }
}

// The frontier has the empty sites beside the comb, each with its number of filled neighbors.
fn add_neighbors(edit frontier: Map<Site, Int>, current: Board, site: Site) {
  for neighbor in site.neighbors() {
    if not current.placed.has(neighbor) { frontier[neighbor] = current.neighbor_count(neighbor) }
  }
}

// Tears out a patch, some of the words that stick out, and whatever that cuts off from the rest.
fn tear_out_some(edit current: Board, edit rng: Rng) {
  patch = (rng.choice(current.placed.keys()) else panic("a grown comb has a word")).center()
  reach = rng.below(60)
  var spared = Set<Site>()
  for site, _ in current.placed {
    sticks_out = current.neighbor_count(site) <= 2 and rng.chance(0.5)
    if not sticks_out and remoteness(site, patch) > reach { spared.add(site) }
  }

  piece = if rng.choice(spared.keys()) is some(site) { piece_around(site, spared) } else { Set() }
  current.reset_to(current.placed.filter((site, _) => piece.has(site)))
}

fn piece_around(first: Site, sites: Set<Site>) -> Set<Site> {
  var piece = Set.of([first]), waiting: List<Site> = [first]
  while waiting.pop() is some(site) {
    for neighbor in site.neighbors() {
      if sites.has(neighbor) and piece.add(neighbor) { waiting.push(neighbor) }
    }
  }

  piece
}

fn middle_of(sites: [Site]) -> Hexagon {
  Hexagon {
    x: sites.sum(site => site.center().x) / sites.size,
    y: sites.sum(site => site.center().y) / sites.size,
  }
}

// A squared distance, in which height counts extra, since the clues go below the comb.
fn remoteness(site: Site, from: Hexagon) -> Int {
  center = site.center()
  (center.x - from.x).pow(2) + 5 * (center.y - from.y).pow(2)
}

fn score_of(current: Board) -> Score {
  sites = current.placed.keys()
  middle = middle_of(sites)
  open_sides = sites.sum(site => 6 - current.neighbor_count(site))
  spread = sites.sum(site => remoteness(site, middle)) / sites.size

  // Shared letters alone would favor a sprawling comb. These weights were chosen by eye.
  Score { left_over: current.entries.size - sites.size, looseness: 4 * open_sides + spread }
}
