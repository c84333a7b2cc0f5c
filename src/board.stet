// A comb that's being filled, and the words that could still go in it.
import ./comb { Answer, Comb }
import ./grid { Side, Site, opposite }
import ./ring { Placement, Ring }
import ./words { Entry, Word }

// Where a word stands among a board's entries, counting from 0.
pub type Position = Size

// The words that a search has to place.
pub type Required = Set<Position>

pub fn positions_of(wanted: Set<Word>, entries: [Entry]) -> Set<Position> {
  var positions = Set<Position>()
  for position, entry in entries {
    if wanted.has(entry.word) { positions.add(position) }
  }

  positions
}

// One way to enter one word.
pub data Move { position: Position, placement: Placement, ring: Ring }

fn Move.fits(self, letters: [(Side, Char)]) -> Bool {
  letters.all(((side, letter)) => @ring[side] == letter)
}

const moves_per_word = ring.placements().size

pub type Board {
  pub readonly entries: List<Entry>,
  pub readonly placed: Map<Site, Move>,
  is_used: List<Bool>,
  moves: List<Move>,  // in the order of their words
  moves_with: Map<(Side, Char), List<Move>>,
}

pub fn Board.new(entries: [Entry]) -> Board {
  claim result.entries == entries

  var moves = List<Move>(), moves_with = Map<(Side, Char), List<Move>>()
  for position, entry in entries {
    for placement in ring.placements() {
      move = Move { position, placement, ring: ring.wrap(entry.word, placement) }
      moves.push(move)
      for side in 0..6 {
        moves_with.get_or_insert((side, move.ring[side]), []).push(move)
      }
    }
  }

  Board { entries, placed: Map(), is_used: List.filled(entries.size, false), moves, moves_with }
}

pub fn Board.neighbor_count(self, site: Site) -> Int {
  site.neighbors().count(neighbor => @placed.has(neighbor))
}

// The letters that a site's neighbors have put in its cells.
fn Board.letters_around(self, site: Site) -> List<(Side, Char)> {
  var letters = List<(Side, Char)>()
  for side in 0..6 {
    if @placed.get(site.neighbor(side)) is some(move) {
      letters.push((side, move.ring[opposite(side)]))
    }
  }

  letters
}

// Every way to put an unused word around a site.
pub fn Board.moves_at(self, site: Site) -> List<Move> {
  letters = @letters_around(site)
  first = letters.first() else return @moves.filter(move => not @is_used[move.position])
  candidates = @moves_with.get(first) else return []
  candidates.filter(move => not @is_used[move.position] and move.fits(letters))
}

// Every way to put one word around a site.
pub fn Board.moves_of(self, position: Position, site: Site) -> List<Move> {
  letters = @letters_around(site)
  @moves[moves_per_word * position..][..moves_per_word].filter(move => move.fits(letters))
}

// The required words that aren't placed yet.
pub fn Board.waiting(self, required: Required) -> List<Position> {
  required.filter_map(position => if @is_used[position] { none } else { position })
}

pub fn Board.place(edit self, site: Site, move: Move) {
  @placed[site] = move
  @is_used[move.position] = true
}

pub fn Board.remove(edit self, site: Site) {
  move = @placed.swap_remove(site) else panic("only a filled site is emptied")
  @is_used[move.position] = false
}

// Goes back to some or all of the words that were placed at an earlier time.
pub fn Board.reset_to(edit self, placed: Map<Site, Move>) {
  for _, move in @placed { @is_used[move.position] = false }
  @placed.clear()
  for site, move in placed { @place(site, move) }
}

// This looks at what's placed, so that a slip in `is_used` can't drop a word unnoticed.
pub fn Board.unused_words(self) -> List<Word> {
  claim every at in 0..@entries.size {
    result.has(@entries[at].word) or any _, move in @placed { move.position == at }
  }

  used = Set.of(@placed.map((_, move) => move.position))
  var unused = List<Word>()
  for at, entry in @entries {
    if not used.has(at) { unused.push(entry.word) }
  }

  unused
}

pub fn Board.to_comb(self) -> Comb {
  claim result.answers.size == @placed.size
  claim every answer in result.answers { @entries.has(answer.entry) and @placed.has(answer.site) }
  claim every site, move in @placed {
    any answer in result.answers {
      answer.site == site and answer.entry == @entries[move.position]
    }
  }

  answers = @placed.map((site, move) => Answer {
    site,
    entry: @entries[move.position],
    placement: move.placement,
  })

  Comb.of(answers) else panic("the searches make only moves that fit, and keep to one piece")
}
