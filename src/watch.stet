// The rule for one figure: what each step of a method does to its stored answer.
import ./flow { Node }
import ./ingredients { Ingredients }
import ./steps { Action, Ingredient, Place }

// What's stored for a figure.
pub type State = empty | fresh | stale

pub type Effect =
  | nothing
  | outdates  // an ingredient changes
  | empties   // the stored answer is thrown away
  | fills     // an answer is stored, if there's none
  | uses      // the same, and then the stored answer is used

pub table after(state: State, effect: Effect) -> State {
  _      | :empties        => :empty
  :fresh | :outdates       => :stale
  :empty | :fills or :uses => :fresh
  _      | _               => state
}

// A figure to follow through a method. `users` are the figures that are built on it.
pub data Watch {
  figure: Size,
  built_on: Ingredients,
  users: Set<Int>,
  only_change: (Place, Ingredient)? = none,  // if it's set, other changes are ignored
  left_out: List<Place> = [],                // the lines whose clearing of the figure is ignored
}

pub fn of(figure: Size, built_on: [Ingredients]) -> Watch {
  var users = Set<Int>()
  for other, behind in built_on {
    if behind.all.has(:figure(figure)) { users.add(other) }
  }

  Watch { figure, built_on: built_on[figure], users }
}

pub fn Watch.effect_of(self, node: Node) -> Effect {
  :acts(action, _) = node.move else return :nothing
  match action {
    :changes(ingredient) => if @is_outdated_by(ingredient, node.place) {
      :outdates
    } else {
      :nothing
    }
    :clears(figure) => if figure == @figure and not @left_out.has(node.place) {
      :empties
    } else {
      :nothing
    }
    :finds_empty(figure) => if figure == @figure { :empties } else { :nothing }
    :stores(figure) => if figure == @figure { :fills } else { :nothing }

    // Working out one figure works out those that it's built on.
    :reads(:figure(figure)) => if figure == @figure or @users.has(figure) {
      :uses
    } else {
      :nothing
    }
    :calculates(figure) if figure == @figure => :fills
    :calculates(figure) => if @users.has(figure) { :uses } else { :nothing }
    :yields => :uses
    :reads(:any_field) => :fills
    :reads(:field(_)) | :remark(_) | :passes => :nothing
  }
}

fn Watch.is_outdated_by(self, changed: Ingredient, place: Place) -> Bool {
  if @only_change is some(only) and only != (place, changed) { return false }

  // A calculation may look at its own store, but setting a figure doesn't make that figure stale.
  changed != :figure(@figure) and @built_on.include(changed)
}
