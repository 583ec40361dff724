// Finds the clearings that a method could do without.
import ./flow { Node }
import ./search { Entry }
import ./steps { Place }
import ./watch { Watch }

// Returns those of the lines whose clearing of the figure can be left out, all at the same time. Of
// two that make each other unnecessary, it's the one that's listed first.
pub fn clearings(nodes: [Node], watch: Watch, start: Entry, lines: [Place]) -> List<Place> {
  var without = copy watch
  for line in lines {
    without.left_out.push(line)
    if not search.is_safe(nodes, without, start) { _ = without.left_out.pop() }
  }

  without.left_out
}
