// What the page makes of the browser's storage, which anyone can edit.
import json { Json }
import ./cell { Cell }
import ./ending { Ending }
import ./session { Steps }
import ./tale { Tale }

// A move goes one cell at most, so no play gets this far. Nor does it get from here to where a
// cell's numbers would overflow.
const farthest = 1_000_000_000

// Reading a Tale also tests its claims.
pub fn read_tale(text: Str) -> Tale? {
  claim if result is some(believed) {
    every lying in believed.coil.cells {
      Int(lying.column).abs() <= farthest and Int(lying.row).abs() <= farthest
    }
  }

  saved = try json.try_decode<Tale>(text)
  if is_near_the_start(saved) { saved } else { none }
}

fn is_near_the_start(tale: Tale) -> Bool {
  tale.coil.cells.all(lying => lying.distance(Cell {}) <= farthest)
}

// Steps are saved apart from their tale, so that damage to them can't harm it. So they have to say
// which tale they lead to.
data Trail { tale: Tale, steps: Steps }
Trail is Json { is_saved = true }

pub fn write_steps(tale: Tale, steps: Steps) -> Text { json.encode(Trail { tale, steps }) }

// It's none if the steps are damaged, or are some other tale's.
pub fn read_steps(tale: Tale, text: Str) -> Steps? {
  claim if result is some(steps) {
    every step in steps { is_near_the_start(step) }
  }

  saved = try json.try_decode<Trail>(text)
  if saved.tale == tale and saved.steps.all(step => is_near_the_start(step)) {
    saved.steps
  } else {
    none
  }
}

// A name that isn't an ending's is left out, so that it doesn't cost the player the rest.
pub fn read_endings(text: Str) -> List<Ending>? {
  names = try json.try_decode<List<Text>>(text)
  known = names.filter(name => Ending.from_name(name) is not none)

  // Decoding them as Endings is what has `stet check` stop a change that would lose saved ones.
  json.try_decode<List<Ending>>(json.encode(known))
}

pub fn endings_found(saved: [Ending]) -> List<Ending> {
  claim every outcome: Ending { result.has(outcome) == saved.has(outcome) }
  claim result.size == Ending.all.count(outcome => saved.has(outcome))

  Ending.all.filter(outcome => saved.has(outcome))
}
