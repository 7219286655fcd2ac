import ./cell { Direction }
import ./coil { Coil }

// YOU, and then a word in each of these directions that has room for one.
pub fn coiled(directions: [Direction]) -> Coil {
  var laid = Coil().swallowing(:right) else panic("an empty coil has room")
  for direction in directions {
    if laid.swallowing(direction) is some(longer) { laid = longer }
  }

  laid
}
