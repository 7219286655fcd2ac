// What the page makes of the browser's storage, which anyone can edit.
import json
import ./cell { Cell }
import ./ending { Ending }
import ./tale { Tale }

// A move goes one cell at most, so no play gets this far. Nor does it get from here to where a
// cell's numbers would overflow.
const farthest = 1_000_000_000

// Reading a Tale also tests its claims.
pub fn read_tale(text: Str) -> Tale? {
  claim if result is some(believed) {
    every lying in believed.coil.cells {
      Int(lying.column).abs() <= farthest and Int(lying.row).abs() <= farthest
    }
  }

  saved = try json.try_decode<Tale>(text)
  if saved.coil.cells.all(lying => lying.distance(Cell {}) <= farthest) { saved } else { none }
}

// A name that isn't an ending's is left out, so that it doesn't cost the player the rest.
pub fn read_endings(text: Str) -> List<Ending>? {
  names = try json.try_decode<List<Text>>(text)
  known = names.filter(name => Ending.from_name(name) is not none)

  // Decoding them as Endings is what has `stet check` stop a change that would lose saved ones.
  json.try_decode<List<Ending>>(json.encode(known))
}

pub fn endings_found(saved: [Ending]) -> List<Ending> {
  claim every outcome: Ending { result.has(outcome) == saved.has(outcome) }
  claim result.size == Ending.all.count(outcome => saved.has(outcome))

  Ending.all.filter(outcome => saved.has(outcome))
}
