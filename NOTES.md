# Notes

## Open questions
None.

## Rules that must always hold
1. A change makes every figure that's built on it stale, however indirectly. Changing a list or a dictionary
   in place, as by appending, counts as changing it.
2. A method passes only if no path through it leaves a stale figure behind, or uses one, apart from what a
   `stale-ok:` mark accepts. So a clearing before the change counts only if the figure isn't recalculated in
   between. With `--outside`, the same goes for a function's changes to a known name's object.
3. A mark excuses only the figures that it names, and only for the changes on its own line.
4. Taking out all the clearings that are called unnecessary for a method never leaves a figure stale, within
   the limits that README.md gives. With `--outside`, it never makes a function that's checked forget.
5. No clearing of a figure is called unnecessary for a method that may change it, going by names. Nor is one
   in a method that's called on another object by any function that may change it.
6. A method that may change a figure, and never clears it, is always mentioned in the report, however many
   guesses there are.
7. Guesses from names never alter the tables, the paths that forget or the exit code.
8. With `--outside`, a change to an object that has no known name is mentioned. Without it, no outside code is
   checked or mentioned, and no time goes on it.
9. The code that's checked is never run or changed, and a file that can't be read never passes.
10. A subclass gets the same findings however its base is imported, and wherever the command is run.
11. A short file gets its report promptly, however often its functions wrap one another. What a wrapped
    function reads or changes still counts.

## Other rules
Paths
- A `raise` or an `assert` is a path. So is a call that fails inside a `try` which catches it.
- Every branch may be taken, unless its test is of a constant, such as a helper's `clear=False`. So
  `if changed: clear()` is reported, even if `changed` is set beside each change.
- The caller may use any figure at a `yield`. Other tasks aren't assumed to at an `await`.
- Of several methods with one name, a call goes to the last. The others are checked on their own.
- `__getattr__` is followed for a name that the class never assigns.
- `raise NotImplementedError` stands for a subclass's code, and counts as a return.
- For each change and figure, one short path is shown to each `return` or `raise`, and to each line
  that's the first to use the stale figure. Exceptions that come out of helpers share one path.
- When a helper's generator stops at a `yield`, no `except` of its own runs, and its caller goes on. That can
  fault a caller which uses it all up.
- A context manager doesn't stop at its `yield`. If a generator stops inside `with self._editing():`, that
  manager's clearing only counts if it's in a `finally`.
- A context manager that isn't the class's own isn't taken to catch anything, apart from `suppress`.
- A function that's passed to unknown code, as to `map`, may be given the other arguments or their items.
- A closure that a function returns may or may not be what's called, so its clearing isn't sure to run. Past three
  versions of one closure from one call in a method, the rest count as one, which may run all that they wrap.
- A method or a closure is checked on its own, even if it's private, if it's kept as a callback or
  handed back to the caller. So is a closure that has a decorator, and that's never named again.

Figures
- A lazily set field isn't a figure if it's only given a constant, an empty collection or a
  parameter. Nor is a public one that other methods also work out values for.
- A member may be made from a module's function by `cached_property`, `lru_cache` or `staticmethod` too. What a
  factory or `partial` makes for a property is unknown code.
- Resetting a flag brings the old answer back, unless the method may also work the figure out. It's
  listed as a change to "benefit's flag". So two figures that are worked out apart can't share one.
- A figure that passes `self` to unknown code, or reads a field by a computed name, is built on every
  field. One that only adds to a field, such as a counter or a log, isn't built on that.
- A parameter is a part of a memo's key if the key is made from it in any way, or if the memo stores it and
  compares it with the next. A decorator's memo has all of the method's parameters in its key, or none.
- A memo is built on all that may have gone into an argument earlier in the caller, and on the tests that choose
  among different arguments there. It isn't built on a test that only decides whether it's called.
- Clearing a figure that's built on no field counts as changing it, for those built on it.

Changes and clearings
- A field changes as a whole: `self.plan.name = x` makes a figure that reads `self.plan.rate` stale.
- After `self.rows = rows`, `rows` is a name for the field, if either is seen to hold a collection.
- The body of a class that's defined inside a method isn't followed.
- `add = self.rows.append` is a change, and so is each call of `add`.
- An item that's popped from a copy of a field is still the field's. A copy that goes through
  `enumerate`, `zip` or `items`, or is nested four deep, may be taken for the field itself.
- A library function's argument counts the same by keyword as by position. If it's left to `**given`,
  it may be anything in `given`.
- What a function of itertools, heapq, operator, random or collections returns may hold the items of
  its arguments. What other code outside the files returns is taken to be new.
- A change through a variable that's only sometimes `self`, as in `m = other or self`, is treated like
  one by unknown code. But in `for m in (self, spouse)`, it counts.
- `self.history.record(x)` is a change if every method named `record` in the files changes its object.
- Removing a computed name, or one computed key of a cache, clears nothing.
- Setting a figure by hand makes those built on it stale, and isn't a clearing, unless it's set by
  the very expression that the figure uses. So `self.x = None` doesn't clear a `cached_property`.
- `del self.x` counts though it raises if `x` isn't remembered. Inside a `try`, it may skip the rest.
- Using a figure counts as recalculating all those behind it. So does `hasattr` on a `cached_property`.
- If one piece of code clears several figures, as `self._cache.clear()` does, and any of them is
  needed, the report says to keep the line.
- No clearing is called unnecessary in a constructor, in a method that only clears, for a figure that
  the method forgets or would without its marks, or where unknown code may have changed an ingredient.
  That's code which is given the object, a method of the ingredient, a method that's chosen by a computed
  name, or a call that's given the ingredient and whose result is ignored.

Marks
- The names end at the first one that no comma follows. So `stale-ok: benefit (frozen, years ago)` only names
  `benefit`. A name that's no figure's doesn't end them.
- Each mark in a comment counts, as both do in `# stale-ok: years (frozen)  # stale-ok: benefit (paid out)`.

Going by names
- Attributes and module variables share one set of names. A function, a class, a module and a
  built-in aren't variables.
- Naming a method or a function counts as calling it, and a closure is a part of the function that
  it's written in. A branch counts even if a constant rules it out.
- A change by a helper, a base class, a module's function, or a static or class method that's called through
  a class's name has its own line. One that's made through a call on another object has the call's line, even
  if that object may be of the same class.
- A constructor counts as another object's method, and so does `put` in `Rules.put(rules, self.periods)`.
- A list keeps its name in a local variable, as an argument and as a result, but a copy doesn't.
- `member.plan.title = x` changes `title`. It changes `plan` too only if the figure hands a `plan` to
  code outside the files, or puts it in an f-string.
- `self` is a method's first parameter, `super()`, or a local name that's sure to be one of them. It
  isn't `cls`, `type(self)`, or a function's parameter that happens to be given the object. A module's
  variable isn't written on `self`, so it counts for a figure's own field of the same name.
- What a method returns is written on whatever it's called on. So `spouse.all_periods().pop()` counts
  for a figure's own `periods`, and `self.all_periods().pop()` doesn't.
- A figure that's built on every field may be changed by any change that isn't written on `self`.
- Making an object doesn't count as changing the fields that its constructor assigns.
- Filling or clearing a hand-written memo is an assignment like any other.
- A computed name, as in `setattr(period, name, x)`, may be any name, and is listed as `any field`. So
  may what's read and changed by a function that's nested too deeply to follow.
- A special method that an operator or a built-in may call on another object, as `sorted` calls
  `__lt__`, stops a clearing from being called unnecessary. It doesn't give a line.
- A guess that several methods lead to counts once toward a figure's 20.
- On one line, the guesses come after the other things that aren't followed, in the order of the figures.
- A caller that counts on a method may be a constructor, and may call before it changes. The method
  may be private, a property's setter, or any of several with one name. If it has parameters, it's
  taken to run any clearing in its helpers, whatever it's passed.
- A line that several methods of a class need is to be kept for the first that such a caller counts on,
  if there is one.
- A line that another class needs is to be kept "for Officer.pay". That class's constructor needs it
  if it would leave the figure stale with none of its clearings.

With `--outside`
- A variable that's given several classes is known if they share one in the files. `cls(...)` and `Self` mean
  the method's class or a subclass. An annotated property counts as a field, and an annotated method of
  `self`, of a known name or of an annotated field counts as a function.
- A comprehension's variable may be a known name. So may a nested function's, whose check is named
  `inner(m)`. A nested function counts as private.
- A member's own private method is judged on its own if only outside code calls it.
- A private function is only spared for the parameter that's followed, and only if it never assigns to it.
- A method of `self` may be any subclass's version of it.
- A closure that's kept or handed back is checked on its own, as `later in correct(member)`.
- A change inside a public method is still the caller's if the class doesn't judge it: one that's made by the
  caller's closure, to a field that the caller passes in, or by a method that the object's class overrides.
- A figure may be used through a variable that only sometimes holds the object, though it's not cleared so.
- A name that only holds new objects gets rows as a constructor does, for just the changes that forget or are
  accepted. Setting a figure by hand still counts as remembering it.
- A context manager's clearing doesn't count if the name is assigned inside its `with`.
- A check needs a listed line if it would forget without it, if it forgets or accepts that figure anyway, or if
  it gives the object or an ingredient to unknown code. It's named without its class in "keep the line".
- Rules 5 and 6 are about the class's own methods. No guesses are made for these checks.
- An unchecked change may be in place, or made by a function, a static or class method, or a method of `self`
  that's given the field.
  `x.plan.rate = 1` changes `plan` too. A computed name is listed as `any field`, unless it's only removed.
  For a figure that's built on every field, the names are those of the class's own fields.

Files
- `import *` goes by `__all__` if that's written out. A circle of imports is followed once round, as if each
  module had run to its end.
- `Base = Member` is followed for a class or a module, and not for a function, or if the name is declared `global`.
- In a folder, hidden folders and site-packages are skipped. A link to a Python file mustn't lead
  outside it.
- A file, a class or an outside function that can't be read, as when it's nested hundreds deep, is named on
  standard error, and the rest are still checked. Finding no Python file is an error too.
