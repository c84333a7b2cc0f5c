// Fills a comb of a given shape with words picked from the list, by backtracking.
import random { Rng }
import ./board { Board, Move }
import ./comb { Comb }
import ./grid { Site }
import ./shape { Shape }
import ./words { Entry }

pub type FillError =
  | too_few_words(needed: Int, found: Int)
  | impossible  // every way was tried
  | gave_up

// The dead ends to put up with, times the number of words, since each costs more in a longer list.
const usual_effort = 100_000_000

// A site, and the moves there that are still to be tried.
data Choice { site: Site, moves: List<Move> }

type Outcome = filled | exhausted | out_of_patience

pub fn fill_comb(
  entries: [Entry],
  outline: Shape,
  edit rng: Rng,
  effort: Int = usual_effort,
) -> Comb {
  // Each answer is a word of the list, with its own clue.
  claim if succeeds {
    every answer in result.answers { entries.has(answer.entry) }
  }

  if outline.size() > entries.size { fail FillError.too_few_words(outline.size(), entries.size) }

  // A bad early choice can take very long to back out of, so the search starts over now and then.
  sites = outline.sites()
  var current = Board(entries), patience = 100
  loop {
    match search(edit current, sites, patience, edit rng) {
      :filled => return current.to_comb()
      :exhausted => fail FillError.impossible
      :out_of_patience if patience * 2 > effort / entries.size => fail FillError.gave_up
      :out_of_patience => patience *= 2
    }
  }
}

// `patience` is the number of dead ends to allow.
fn search(edit current: Board, sites: [Site], patience: Int, edit rng: Rng) -> Outcome {
  current.reset_to(Map())
  var trail = List<Choice>(), dead_ends = 0
  while current.placed.size < sites.size {
    var choice = hardest_choice(current, sites)
    rng.shuffle(edit choice.moves)
    while choice.moves.is_empty() {
      choice = trail.pop() else return :exhausted
      current.remove(choice.site)
      dead_ends += 1
    }

    if dead_ends > patience { return :out_of_patience }
    current.place(choice.site, choice.moves.pop() else panic("the choice has a move"))
    trail.push(choice)
  }

  :filled
}

// The site beside the words so far that has the fewest moves. The first word goes in the middle.
fn hardest_choice(current: Board, sites: [Site]) -> Choice {
  open: List<Site> = if current.placed.is_empty() {
    [sites[sites.size / 2]]
  } else {
    sites.filter(site => not current.placed.has(site) and current.neighbor_count(site) > 0)
  }

  open
      .map(site => Choice { site, moves: current.moves_at(site) })
      .min_by(choice => choice.moves.size)
    else panic("a shape is one piece")
}
