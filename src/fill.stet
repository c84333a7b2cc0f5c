// Fills a comb of a given shape with words picked from the list, by backtracking.
import random { Rng }
import ./board { Board, Move, Position, Required }
import ./comb { Comb }
import ./grid { Site }
import ./shape { Shape }
import ./words { Entry, Word }

pub type FillError =
  | impossible  // every way was tried
  | gave_up

pub fn FillError.messages(self) -> List<Text> {
  match self {
    :impossible => ["these words can't fill those rows; add words, or ask for a smaller comb"]
    :gave_up => ["gave up on filling those rows; add words, or try a smaller comb or another seed"]
  }
}

// The dead ends to put up with, times the number of words, since each costs more in a longer list.
const usual_effort = 100_000_000

data Step { site: Site, move: Move }

// A step that was taken at this site, and those that are still to be tried in its place.
data Choice { site: Site, untried: List<Step> }

// An empty site, and the moves that fit there.
data Opening { site: Site, moves: List<Move> }

type Outcome = filled | impossible | gave_up

// One way to look for the comb: the words to pick from, and those to keep a site for.
data Plan { entries: List<Entry>, required: Required }

pub fn fill_comb(
  entries: [Entry],
  outline: Shape,
  rng: Rng,
  effort: Int = usual_effort,
  theme: Set<Word> = Set(),
) -> Comb {
  require theme.size <= outline.size() <= entries.size

  // Each answer is a word of the list, with its own clue.
  claim if succeeds {
    every answer in result.answers { entries.has(answer.entry) }
  }

  // It has the number of answers that was asked for, and each of the list's theme words.
  claim if succeeds {
    result.answers.size == outline.size() and every entry in entries {
      if theme.has(entry.word) {
        any answer in result.answers { answer.entry == entry }
      }
    }
  }

  sites = outline.sites()
  for plan in plans_for(entries, theme, outline.size()) {
    var current = Board(plan.entries)
    match attempt(edit current, sites, plan.required, rng, effort) {
      :impossible => fail FillError.impossible
      :gave_up => continue
      :filled => {}
    }

    if current.placed.size != outline.size() or not current.waiting(plan.required).is_empty() {
      panic("the search fills every site, and keeps one for each required word")
    }

    // A plan that doesn't require the theme words may have left one out.
    if not current.unused_words().any(word => theme.has(word)) { return current.to_comb() }
  }

  fail FillError.gave_up
}

// The plans to try in turn. Requiring the theme words helps when they're few, but with many it can
// miss a comb that a plain search finds at once. No plan rules out a comb that has them all, so if
// one is impossible, there's no such comb.
fn plans_for(entries: [Entry], theme: Set<Word>, size: Int) -> List<Plan> {
  claim every plan in result {
    (every entry in plan.entries { entries.has(entry) }) and every entry in entries {
      if theme.has(entry.word) { plan.entries.has(entry) }
    }
  }

  var plans = List<Plan>()

  // If the theme words fill the rows, no other word is of any use.
  theme_entries = entries.filter(entry => theme.has(entry.word))
  if theme_entries.size == size { plans.push(Plan { entries: theme_entries, required: Set() }) }

  plans.push(Plan { entries, required: board.positions_of(theme, entries) })

  // With no theme word, or no other word, this would only repeat a plan from above.
  if 0 < theme.size < entries.size { plans.push(Plan { entries, required: Set() }) }
  plans
}

// Every attempt draws the same random numbers, so one that requires nothing finds just the comb
// that it would with no theme.
fn attempt(
  edit current: Board,
  sites: [Site],
  required: Required,
  start: Rng,
  effort: Int,
) -> Outcome {
  // A bad early choice can take very long to back out of, so the search starts over now and then.
  var rng = start, patience = 100
  loop {
    outcome = search(edit current, sites, required, patience, edit rng)
    patience *= 2
    if outcome is not :gave_up or patience > effort / current.entries.size { return outcome }
  }
}

// `patience` is the number of dead ends to allow.
fn search(
  edit current: Board,
  sites: [Site],
  required: Required,
  patience: Int,
  edit rng: Rng,
) -> Outcome {
  current.reset_to(Map())
  var trail = List<Choice>(), dead_ends = 0
  while current.placed.size < sites.size {
    var steps = hardest_choice(current, sites, required)
    rng.shuffle(edit steps)
    while steps.is_empty() {
      Choice { site, untried } = trail.pop() else return :impossible
      current.remove(site)
      steps = untried
      dead_ends += 1
    }

    if dead_ends > patience { return :gave_up }
    step = steps.pop() else panic("the choice has a step")
    current.place(step.site, step.move)
    trail.push(Choice { site: step.site, untried: steps })
  }

  :filled
}

// Every site needs a word, and every required word needs a site. This lists the ways to meet
// whichever need has the fewest, so a search that has tried them all has missed no comb.
fn hardest_choice(current: Board, sites: [Site], required: Required) -> List<Step> {
  openings = openings_in(current, sites)
  tightest = openings.min_by(opening => opening.moves.size) else panic("a shape is one piece")
  waiting = current.waiting(required)
  if not waiting.is_empty() {
    steps = steps_for(hardest_word(waiting, openings), current, sites)
    has_spare_site = current.placed.size + waiting.size < sites.size
    if steps.size <= tightest.moves.size or not has_spare_site { return steps }
  }

  tightest.moves.map(move => Step { site: tightest.site, move })
}

// The sites beside the words so far, or the middle one if there are none.
fn openings_in(current: Board, sites: [Site]) -> List<Opening> {
  open: List<Site> = if current.placed.is_empty() {
    [sites[sites.size / 2]]
  } else {
    sites.filter(site => not current.placed.has(site) and current.neighbor_count(site) > 0)
  }

  open.map(site => Opening { site, moves: current.moves_at(site) })
}

// Only the openings tell the words apart, since any word fits a site that has no neighbor yet.
fn hardest_word(waiting: [Position], openings: [Opening]) -> Position {
  var counts = Map.of(waiting, position => (position, 0))
  for opening in openings {
    for move in opening.moves {
      if edit counts.get(move.position) is some(count) { count += 1 }
    }
  }

  waiting.min_by(position => counts[position]) else panic("a word is waiting")
}

fn steps_for(position: Position, current: Board, sites: [Site]) -> List<Step> {
  sites
    .filter(site => not current.placed.has(site))
    .flat_map(site => current.moves_of(position, site).map(move => Step { site, move }))
}
