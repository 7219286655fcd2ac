// The part of the sentence that's inside the amoeba, and how it's folded.
import json { Json }
import ./cell { Cell, Direction }
import ./sentence { Word }

// `cells[i]` is where the word `first + i` lies, so a coil has no way to skip or reorder words.
pub type Coil { pub readonly first: Int = 0, pub readonly cells: List<Cell> = [] }
  claim 0 <= @first and @first + @cells.size <= sentence.length
  // The sentence is never torn, and no word lies on top of another.
  claim every i in 1..@cells.size { @cells[i - 1].touches(@cells[i]) }
  // allow(slow-guard): a coil has thirty words at most.
  claim every later in 0..@cells.size {
    every earlier in 0..later { @cells[earlier] != @cells[later] }
  }

pub Coil is Json

pub fn Coil.new() -> Coil { Coil {} }

// The position just past the newest word, which is also how many have left the sign.
pub fn Coil.end(self) -> Int { @first + @cells.size }

pub fn Coil.words(self) -> List<Word> {
  claim every word: Word { result.has(word) == @holds(word) }

  sentence.span(@first, @end())
}

pub fn Coil.holds(self, word: Int) -> Bool { @first <= word < @end() }

pub fn Coil.cell_of(self, word: Int) -> Cell? {
  if @holds(word) { @cells[word - @first] } else { none }
}

pub fn Coil.are_touching(self, a: Word, b: Word) -> Bool {
  @holds(a) and @holds(b) and @cells[a - @first].touches(@cells[b - @first])
}

// How much membrane it takes to wrap the coil, at one unit for every two bare sides. A word has six
// sides, and each pair of words that touch covers two, so a tighter coil needs less.
pub fn Coil.stretch(self) -> Int {
  claim 2 * result == 6 * @cells.size - covered_sides(@cells, @cells)

  var contacts = 0
  for i, cell in @cells {
    invariant 0 <= contacts <= i * sentence.length
    invariant 2 * contacts == covered_sides(@cells[..i], @cells[..i])

    proof one_more_covers(@cells[..i], @cells[..i + 1])
    contacts += @cells[..i].count(earlier => earlier.touches(cell))
  }

  3 * @cells.size - contacts
}

// The stretch of the tightest coil of this many words: the square root of 12n − 3, rounded up.
pub fn least_stretch(words: Int) -> Int {
  require 1 <= words <= sentence.length
  claim result > 0 and (result - 1) * (result - 1) < 12 * words - 3 <= result * result

  (12 * words - 4).isqrt() + 1
}

// How many sides of these cells have one of the others against them.
spec fn covered_sides(cells: [Cell], others: [Cell]) -> Int {
  cells.sum(cell => others.count(other => cell.touches(other)))
}

proof fn one_more_covers(cells: [Cell], others: [Cell]) {
  require others.size > 0

  spec newest = others[others.size - 1]
  claim covered_sides(cells, others)
    == covered_sides(cells, others[..others.size - 1]) + cells.count(cell => cell.touches(newest))
  claim cells.count(cell => newest.touches(cell)) == cells.count(cell => cell.touches(newest))

  if cells.size > 0 { one_more_covers(cells[..cells.size - 1], others) }
}

// Lays the sign's next word beside the newest one. It's none if there's no such word, or no room.
pub fn Coil.swallowing(self, direction: Direction) -> Coil? {
  claim if result is some(coil) {
    coil.first == @first and coil.end() == @end() + 1 and coil.cells[..@cells.size] == @cells
  }

  // Any empty cell beside the newest word will do, and the word lies in the one that was chosen.
  claim (result is not none) == (@end() < sentence.length and has_room_after(self, direction))
  claim if result is some(coil) and @cells.last() is some(newest) {
    coil.cells.last() == newest.step(direction)
  }

  target = if @cells.last() is some(newest) { newest.step(direction) } else { Cell {} }
  if @end() == sentence.length or @cells.has(target) { return none }
  Coil { first: @first, cells: @cells + [target] }
}

spec fn has_room_after(coil: Coil, direction: Direction) -> Bool {
  if coil.cells.last() is some(newest) { not coil.cells.has(newest.step(direction)) }
}

// Cuts the coil after its oldest `count` words, and leaves every word where it lay.
pub fn Coil.cut(self, count: Int) -> (Coil, Coil) {
  require 0 <= count <= @cells.size
  claim result.0.cells + result.1.cells == @cells and result.0.cells.size == count
  claim result.0.first == @first and result.1.first == @first + count

  (
    Coil { first: @first, cells: @cells[..count] },
    Coil { first: @first + count, cells: @cells[count..] },
  )
}

// Moves a word one step into an empty cell. It has to stay in touch with the sentence on one side,
// and the other side trails after it like a rope.
pub fn Coil.tugging(self, word: Word, direction: Direction) -> Coil? {
  claim (result is not none)
    == (@cell_of(word) is some(here) and has_room_for(self, word, here.step(direction)))
  claim if result is some(coil) { coil.first == @first and coil.end() == @end() }
  claim if result is some(coil) {
    @holds(word) and coil.cells[word - @first] == @cells[word - @first].step(direction)
  }

  claim if result is some(coil) {
    every i in word - @first + 1..@cells.size { trails(@cells, coil.cells, i, i - 1) }
  }

  claim if result is some(coil) {
    every i in 0..word - @first { trails(@cells, coil.cells, i, i + 1) }
  }

  target = (try @cell_of(word)).step(direction)
  if @cells.has(target) { return none }

  at = word - @first
  if at == 0 or @cells[at - 1].touches(target) {
    Coil { first: @first, cells: @trail_newer(at, target) }
  } else if at == @cells.size - 1 or target.touches(@cells[at + 1]) {
    Coil { first: @first, cells: @trail_older(at, target) }
  } else {
    none
  }
}

// Either end of the coil can go to any empty cell, and another word to one beside a neighbor.
spec fn has_room_for(coil: Coil, word: Word, target: Cell) -> Bool {
  if coil.cells.has(target) { return false }
  older = coil.cell_of(word - 1) else return true
  newer = coil.cell_of(word + 1) else return true
  target.touches(older) or target.touches(newer)
}

// A word stays put while it's in touch with its leader, and otherwise takes its leader's old cell.
spec fn trails(before: [Cell], after: [Cell], at: Int, leader: Int) -> Bool {
  after[at] == if after[leader].touches(before[at]) { before[at] } else { before[leader] }
}

// Each newer word slides into the cell of the one before it, until one is still in touch.
fn Coil.trail_newer(self, at: Int, target: Cell) -> List<Cell> {
  var cells = copy @cells
  cells[at] = target
  for i in at + 1..cells.size {
    if cells[i - 1].touches(cells[i]) { break }
    cells[i] = @cells[i - 1]
  }

  cells
}

fn Coil.trail_older(self, at: Int, target: Cell) -> List<Cell> {
  var cells = copy @cells
  cells[at] = target
  for i in reverse 0..at {
    if cells[i].touches(cells[i + 1]) { break }
    cells[i] = @cells[i + 1]
  }

  cells
}
