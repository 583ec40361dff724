// The rule for one figure: what each step of a method does to its stored answer.
import ./flow { Node }
import ./ingredients { Ingredients }
import ./steps { Action, Ingredient, Place }

// What's stored for a figure.
pub type State = empty | fresh | stale

pub type Effect =
  | nothing
  | outdates  // an ingredient changes
  | empties   // the stored answer is thrown away
  | fills     // an answer is stored, if there's none
  | uses      // the same, and then the stored answer is used

pub table after(state: State, effect: Effect) -> State {
  _      | :empties        => :empty
  :fresh | :outdates       => :stale
  :empty | :fills or :uses => :fresh
  _      | _               => state
}

// A figure to follow through a method. `users` are the figures that are built on it.
pub data Watch {
  figure: Size,
  built_on: Ingredients,
  users: Set<Int>,
  only_change: (Place, Ingredient)? = none,  // if it's set, other changes are ignored
  left_out: List<Place> = [],                // the lines whose clearing of the figure is ignored
}

pub fn of(figure: Size, built_on: [Ingredients]) -> Watch {
  var users = Set<Int>()
  for other, behind in built_on {
    if behind.all.has(:figure(figure)) { users.add(other) }
  }

  Watch { figure, built_on: built_on[figure], users }
}

pub fn Watch.effect_of(self, node: Node) -> Effect {
  :acts(action, _) = node.move else return :nothing
  match action {
    :changes(ingredient) if @only_change is some(only) and only != (node.place, ingredient) =>
      :nothing
    :changes(ingredient) if @is_outdated_by(ingredient) => :outdates
    :clears(figure) if figure == @figure and not @left_out.has(node.place) => :empties
    :finds_empty(figure) if figure == @figure => :empties
    :stores(figure) | :calculates(figure) if figure == @figure => :fills
    :reads(:figure(figure)) if figure == @figure => :uses

    // Working out one figure works out those that it's built on.
    :reads(:figure(figure)) | :calculates(figure) if @users.has(figure) => :uses
    :reads(:any_field) => :fills
    :yields => :uses
    :changes(_) | :clears(_) | :finds_empty(_) | :stores(_) | :calculates(_) | :reads(_) => :nothing
    :may_change(_, _) | :relies_on(_) | :remark(_) | :passes => :nothing
  }
}

pub fn Watch.is_outdated_by(self, changed: Ingredient) -> Bool {
  // A calculation may look at its own store, but setting a figure doesn't make that figure stale.
  changed != :figure(@figure) and @built_on.include(changed)
}
