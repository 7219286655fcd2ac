// Looks for safe tugs that get the amoeba what it wants. It only proposes, since the tale judges
// each tug when it's made, and it can miss a way that exists.
import ./belief { Belief }
import ./cell { Cell, Direction }
import ./coil { Coil }
import ./sentence { Word }
import ./tale { Move, Tale }

const most_tugs = 24
const leads_to_keep = 80

pub type Wish = believe(Belief) | make_room

data Lead { coil: Coil, tugs: List<Move>, gap: Int, stretch: Int }

// This is a beam search. Each round tries every tug on the most promising coils from the last one.
pub fn find_tugs(tale: Tale, wish: Wish) -> List<Move>? {
  if not wish.is_conceivable(tale.coil) { return none }

  start = Lead { coil: tale.coil, tugs: [], gap: wish.gap(tale.coil, tale.membrane), stretch: 0 }
  var leads: List<Lead> = [start]
  var seen = Set<List<Cell>>()
  for _ in 0..=most_tugs {
    if leads.first_where(lead => lead.gap == 0) is some(found) { return found.tugs }

    var next = List<Lead>()
    for lead in leads { next.append(follow(lead, wish, tale.membrane, edit seen)) }
    next.sort_by(lead => (lead.gap, lead.stretch))
    next.truncate(leads_to_keep)
    leads = next
  }

  none
}

fn follow(lead: Lead, wish: Wish, membrane: Int, edit seen: Set<List<Cell>>) -> List<Lead> {
  var leads = List<Lead>()
  for word in lead.coil.words() {
    for direction in Direction.all {
      coil = lead.coil.tugging(word, direction) else continue
      stretch = coil.stretch()
      if stretch > membrane or seen.has(coil.cells) { continue }
      seen.add(coil.cells)
      gap = wish.gap(coil, membrane)
      leads.push(Lead { coil, tugs: lead.tugs + [Move.tug(word, direction)], gap, stretch })
    }
  }

  leads
}

// No fold can bring a belief about unless all of its words are inside.
pub fn Wish.is_conceivable(self, coil: Coil) -> Bool {
  match self {
    :believe(wanted) => wanted.words().all(word => coil.holds(word))
    :make_room => coil.end() < sentence.length
  }
}

// A rough measure of how far off the wish is, which is zero once it has come true.
fn Wish.gap(self, coil: Coil, membrane: Int) -> Int {
  match self {
    :believe(wanted) => {
      cells = wanted.words().filter_map(word => coil.cell_of(word))
      var gap = 0
      for i in 1..cells.size { gap += cells[i - 1].distance(cells[i]) - 1 }
      gap
    }
    :make_room => if has_room(coil, membrane) { 0 } else { 1 }
  }
}

fn has_room(coil: Coil, membrane: Int) -> Bool {
  Direction.all.any(
    direction => coil.swallowing(direction) is some(fuller) and fuller.stretch() <= membrane
  )
}
