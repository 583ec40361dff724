// Finds the clearings that a method could do without.
import ./flow { Node }
import ./search { Entry }
import ./steps { Place }
import ./watch { Watch }

// Returns those of the lines whose clearing of the figure can be left out, all at the same time. Of
// two that make each other unnecessary, it's the one that's listed first.
pub fn clearings(nodes: [Node], watch: Watch, start: Entry, lines: [Place]) -> List<Place> {
  claim result.is_empty() or search.no_path_harms(nodes, Watch { ..watch, left_out: result }, start)

  var spared = List<Place>()
  for line in lines {
    without = Watch { ..copy watch, left_out: copy spared + [line] }
    if search.is_safe(nodes, without, start) { spared = without.left_out }
  }

  spared
}

// Returns whether the figure is safe with none of its clearings at all.
pub fn can_do_without_any(nodes: [Node], watch: Watch, start: Entry) -> Bool {
  lines =
    nodes.filter_map(node => if node.move is :acts(:clears(_), _) { node.place } else { none })
  search.is_safe(nodes, Watch { ..copy watch, left_out: lines }, start)
}
