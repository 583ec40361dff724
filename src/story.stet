// Tells a path in words.
import ./flow { Node }
import ./outline { Class }
import ./search { Entry }
import ./steps { Action, Place }
import ./trail { Stop }
import ./watch { Watch }

pub data Event { place: Place, depth: Size, text: Text }

// A path that ends by using a stale figure, or else by leaving it stale.
pub data Story { ends_in_use: Bool, events: List<Event> }

pub fn of_each_harm(class: Class, nodes: [Node], watch: Watch, start: Entry) -> List<Story> {
  claim result.is_empty() == search.no_path_harms(nodes, watch, start)

  can_clear = trail.can_clear(nodes, start.routine, watch.figure)
  trails = trail.to_each_harm(nodes, watch, start)
  stories = trails.map(stops => tell(stops, can_clear, class, nodes, watch))
  stories.sorted_by(story => story.events.map(event => event.place.line))
}

fn tell(stops: [Stop], can_clear: Bool, class: Class, nodes: [Node], watch: Watch) -> Story {
  var events = List<Event>(), ends_in_use = false
  for at, stop in stops {
    node = nodes[stop.node]
    ends_in_use = node.move is not :ends(_) | :acts(:lets_go(_), _)
    is_entered = stops.get(at + 1) is some(next) and next.depth > stop.depth
    text = match node.move {
      // If nothing clears the figure, then it doesn't matter how the path came to the change.
      :acts(:remark(remark), _) => if can_clear or stop.state == :stale {
        copy remark
      } else {
        continue
      }
      :acts(action, _) => describe(action, stop, class, node, watch) else continue
      :calls(callee, _)
          if not is_entered and stop.state == :empty and stops[at + 1].state == :fresh => {
        "calls {class.routines[callee].name}, which recalculates {class.figures[watch.figure].name}"
      }
      :calls(callee, _) if is_entered or stops[at + 1].state != stop.state => {
        "calls {class.routines[callee].name}"
      }
      :ends(:returns) => "{class.routines[node.routine].name} returns"
      :calls(_, _) | :ends(_) => continue
    }

    events.push(Event { place: node.place, depth: stop.depth, text })
  }

  Story { ends_in_use, events }
}

// Returns none for an action that has no bearing on the figure.
fn describe(action: Action, stop: Stop, class: Class, node: Node, watch: Watch) -> Text? {
  name = class.figures[watch.figure].name
  effect = watch.effect_of(node)
  matters = stop.state == :empty or (stop.state == :stale and effect == :uses)
  match action {
    _ if effect == :nothing => none
    :changes(ingredient) => "changes {class.name_of(ingredient)}"
    :clears(_) => "clears {name}"
    :stores(_) => "stores a value for {name}"
    :reads(:figure(used)) | :calculates(used) if matters => {
      verb = if stop.state == :stale { "uses" } else { "recalculates" }
      if used == watch.figure { return "{verb} {name}" }
      "asks for {class.figures[used].name}, which {verb} {name}"
    }
    :reads(:any_field) if matters => "may recalculate {name}"
    :yields if matters => "yields, and its caller may ask for {name}"
    :lets_go(holder) if stop.state == :stale => "lets go of `{holder}`"
    else => none
  }
}
