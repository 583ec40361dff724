// What a method does, with everything left out that can't matter to a remembered figure.

// `file` is a position in the list of sources.
pub data Place { file: Size, line: Size }

// A figure is given by its position in its class's list. `any_field` is a field whose name is only
// known when the code runs.
pub type Ingredient = field(Text) | figure(Size) | any_field

pub type Action =
  | reads(Ingredient)
  | changes(Ingredient)
  | clears(Size)                   // throws that figure's stored answer away
  | finds_empty(Size)              // has learned on this path that the figure has no stored answer
  | stores(Size)                   // stores an answer for the figure
  | calculates(Size)               // works the figure out if need be, and ignores the answer
  | yields                         // lets the caller run, which may use any figure
  | lets_go(Text)                  // this name gives up the object, whose figures stay as they are
  | may_remember                   // a name takes up an object, which may remember any figure
  | may_change(Ingredient, Text?)  // runs unknown code, which is quoted if it's worth a mention
  | relies_on(Text)                // reads what another object's method may change
  | remark(Text)                   // does nothing, but tells a reader which way a path went
  | passes                         // does nothing

// `breaks_down` is an exception that the method doesn't raise itself, such as one from a library.
pub type Ending = returns | raises(Text) | breaks_down

pub type Jump = leaves_block(Size) | ends(Place, Ending)

pub type Step =
  | act(Place, Action)
  | call(Place, Size)         // runs the routine at that position
  | choice(List<List<Step>>)  // takes any one of the branches
  | repeat(List<Step>)        // goes round until a jump leaves it
  | block(Size, List<Step>)   // has a label, by which a jump can leave it
  | jump(Jump)
  | attempt(List<Step>, List<Handler>)
  | finally(List<Step>, List<Step>)  // runs the second list however the first one ends

// `catches` names the exceptions that are sure to be caught. Any other one may be.
pub data Handler { catches: List<Text>, catches_all: Bool, steps: List<Step> }

// The body of a function. It returns at `last_line` if its steps run out.
pub data Routine { name: Text, place: Place, last_line: Place, steps: List<Step> }

pub fn Routine.has_line(self, place: Place) -> Bool {
  place.file == @place.file and @place.line <= place.line <= @last_line.line
}
