// The rule for one figure: what each step of a method does to its stored answer.
import ./flow { Node }
import ./ingredients { Ingredients }
import ./steps { Action, Ingredient, Place }

// What's stored for a figure.
pub type State = empty | fresh | stale

pub type Effect =
  | nothing
  | outdates  // an ingredient changes
  | empties   // the stored answer is thrown away
  | fills     // an answer is stored, if there's none
  | uses      // the same, and then the stored answer is used

pub table after(state: State, effect: Effect) -> State {
  _      | :empties        => :empty
  :fresh | :outdates       => :stale
  :empty | :fills or :uses => :fresh
  _      | _               => state
}

pub spec fn after_all(start: State, effects: [Effect]) -> State {
  last = effects.last() else return start
  after(after_all(start, effects[..effects.size - 1]), last)
}

// An answer is there at this point if each clearing so far was followed by a recalculation.
pub spec fn is_remembered(effects: [Effect], at: Int) -> Bool {
  every cleared in 0..at {
    if effects.get(cleared) == Effect.empties {
      any i in cleared..at {
        effects.get(i) == Effect.fills or effects.get(i) == Effect.uses
      }
    }
  }
}

// This is the rule as the specification words it. A path leaves a figure stale exactly if it has a
// change with no clearing after it, and each clearing before it was undone by a recalculation.
pub proof fn stale_means_uncleared(effects: [Effect]) {
  claim (after_all(:fresh, effects) != :empty) == is_remembered(effects, effects.size)
  claim (after_all(:fresh, effects) == :stale) == any change in 0..effects.size {
    effects[change] == :outdates
      and is_remembered(effects, change)
      and every later in change..effects.size { effects[later] != :empties }
  }

  if effects.size > 0 {
    earlier = effects[..effects.size - 1]
    stale_means_uncleared(earlier)
  }
}

// The harm, without the states: count the changes, and note which count an answer was stored at.
pub spec data Memory { changes: Int, stored_at: Int? }

pub spec fn memory_after(start: Memory, effects: [Effect]) -> Memory {
  last = effects.last() else return start
  memory = memory_after(start, effects[..effects.size - 1])
  match last {
    :nothing => memory
    :outdates => Memory { ..memory, changes: memory.changes + 1 }
    :empties => Memory { ..memory, stored_at: none }
    :fills | :uses => if memory.stored_at is none {
      Memory { ..memory, stored_at: memory.changes }
    } else {
      memory
    }
  }
}

// No answer from before a change survives a path that isn't called stale, whether or not the figure
// was really remembered at the start.
pub proof fn no_old_answer_survives(effects: [Effect], was_stored: Bool) {
  spec memory =
    memory_after(Memory { changes: 0, stored_at: if was_stored { 0 } else { none } }, effects)
  claim if memory.stored_at is some(count) {
    after_all(:fresh, effects) == :stale
      or (after_all(:fresh, effects) == :fresh and count == memory.changes)
  }

  if effects.size > 0 {
    no_old_answer_survives(effects[..effects.size - 1], was_stored)
  }
}

// A figure to follow through a method. `users` are the figures that are built on it.
pub data Watch {
  figure: Size,
  built_on: Ingredients,
  users: Set<Int>,
  only_change: (Place, Ingredient)? = none,  // if it's set, other changes are ignored
  left_out: List<Place> = [],                // the lines whose clearing of the figure is ignored
  harmless: List<Place> = [],                // the lines whose changes are ignored, in claims
}

// There's a watch for each figure, in order, and none of them ignores anything.
pub spec fn are_whole(watches: [Watch]) -> Bool {
  every figure, watched in watches {
    watched.figure == figure
      and watched.only_change is none
      and watched.left_out.is_empty()
      and watched.harmless.is_empty()
  }
}

pub fn of(figure: Size, built_on: [Ingredients]) -> Watch {
  claim result.figure == figure and identical(result.built_on, built_on[figure])
  claim result.only_change is none and result.left_out.is_empty() and result.harmless.is_empty()
  claim every other, behind in built_on {
    result.users.has(other) == behind.all.has(:figure(figure))
  }

  var users = Set<Int>()
  for other, behind in built_on {
    invariant every i: Int {
      users.has(i) == (0 <= i < other and built_on[i].all.has(:figure(figure)))
    }

    if behind.all.has(:figure(figure)) { users.add(other) }
  }

  Watch { figure, built_on: built_on[figure], users }
}

// A field whose name is computed may be any field, whether it's the one read or the one changed.
pub spec fn may_be_behind(changed: Ingredient, figure: Size, behind: Set<Ingredient>) -> Bool {
  match changed {
    :figure(other) => other != figure and behind.has(changed)
    :field(_) => behind.has(changed) or behind.has(:any_field)
    :any_field => behind.size > 0
  }
}

pub fn Watch.effect_of(self, node: Node) -> Effect {
  // Each change to something that may be behind the figure counts, and no other step does.
  claim (result == :outdates)
    == (node.move is :acts(:changes(changed), _)
      and may_be_behind(changed, @figure, @built_on.all)
      and not @harmless.has(node.place)
      and (@only_change is none or @only_change == (node.place, changed)))

  // It's used wherever it's asked for, or a figure that's built on it is, or the caller may ask.
  // So may anyone, once a name lets go of the object.
  claim (result == :uses)
    == (node.move is :acts(done, _)
      and (done == :yields
        or done is :lets_go(_)
        or done == :reads(:figure(@figure))
        or (done is :reads(:figure(used)) and @users.has(used))
        or (done is :calculates(other) and other != @figure and @users.has(other))))

  // Each other step that may store an answer undoes a clearing.
  claim (result == :fills)
    == (node.move is :acts(done, _)
      and (done == :stores(@figure)
        or done == :calculates(@figure)
        or done == :reads(:any_field)
        or done == :may_remember))

  // Nothing counts as a clearing but one of this very figure.
  claim (result == :empties)
    == (node.move is :acts(done, _)
      and (done == :finds_empty(@figure)
        or (done == :clears(@figure) and not @left_out.has(node.place))))

  :acts(action, _) = node.move else return :nothing
  match action {
    :changes(ingredient) if @only_change is some(only) and only != (node.place, ingredient) =>
      :nothing
    :changes(ingredient) if @is_outdated_by(ingredient) and not @harmless.has(node.place) =>
      :outdates
    :clears(figure) if figure == @figure and not @left_out.has(node.place) => :empties
    :finds_empty(figure) if figure == @figure => :empties
    :stores(figure) | :calculates(figure) if figure == @figure => :fills
    :reads(:figure(figure)) if figure == @figure => :uses

    // Working out one figure works out those that it's built on.
    :reads(:figure(figure)) | :calculates(figure) if @users.has(figure) => :uses
    :reads(:any_field) | :may_remember => :fills
    :yields | :lets_go(_) => :uses
    :changes(_) | :clears(_) | :finds_empty(_) | :stores(_) | :calculates(_) | :reads(_) => :nothing
    :may_change(_, _) | :relies_on(_) | :remark(_) | :passes => :nothing
  }
}

pub fn Watch.is_outdated_by(self, changed: Ingredient) -> Bool {
  // A calculation may look at its own store, but setting a figure doesn't make that figure stale.
  changed != :figure(@figure) and @built_on.include(changed)
}
