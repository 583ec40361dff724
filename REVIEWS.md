# Reviews
A bug is taken out once it's fixed, so the numbers have gaps.

## 2027-01-09, at 0539d26
Tried with `stet build`:
- About 100 small classes and outside functions, each also run in Python to see whether its figure went stale.
- A base class imported in nine ways, and five packages of Python's library with `--outside`.
- Marks: in strings, on statements of several lines, with names that begin alike or aren't ASCII, with CR, CRLF, a BOM
  and Latin-1, with `--outside`, and on 3,000 lines. They were right, apart from bug 9.
- A file that's missing, cut short, piped in, linked to or given twice.

### Bugs, worst first
Unless an example is whole, add it to the end of this file. In Python, read `m.benefit`, make the call, and read it
again. "Passes" means exit code 0, with nothing under "Not followed".

```python
from functools import cached_property
class Member:
    def __init__(self):
        self.salary, self.periods = 60, [[1], [2]]
    @cached_property
    def benefit(self):
        return self.salary + sum(map(sum, self.periods))
    def _clear(self):
        self.__dict__.pop("benefit", None)
```

**4. A change is missed when a module's function is passed as a value.**
```python
    def _each(self, action):
        for row in self.periods: action(row)
    def top_up(self):
        self._each(add_bonus)
def add_bonus(row): row.append(5)
```
- Right: `top_up` forgets `benefit` (rules 2 and 4), as is reported for `self._each(lambda row: add_bonus(row))`.
- Got: "No method changes an ingredient", and it passes. Python gives 63 where 73 is right. A function that's given to `map`
  or `partial`, or chosen by `f = add if up else drop`, is missed too.

**5. What a helper does to its caller's local list is missed.**
```python
    def _collect(self, found): found.extend(self.periods)
    def top_up(self):
        rows = []
        self._collect(rows)
        for row in rows: row.append(5)
    def _drain(self, todo): todo.pop()
    def settle(self, claim):
        todo = [claim]
        self._drain(todo)
        if not todo: self.salary += 10
```
- Right: `top_up` and `settle` both forget `benefit`. README.md says that it follows helpers and local names for a field,
  and NOTES.md that every branch may be taken unless its test is of a constant.
- Got: for each, "No method changes an ingredient", and it passes. Python gives 63 where 73 is right. If `top_up` also sets
  some other field and clears `benefit`, that clearing is called unnecessary.

**6. A caught exception that skips the clearing is missed, if it doesn't come from a call.**
```python
    def load(self, text, name):
        try:
            parts = name.split()
            self.salary = int(text)
            self.first, self.last = parts
            self._clear()
        except ValueError:
            pass
```
- Right: `load` forgets `benefit`, since "clearing counts only if it happens on every path" (SPEC.md).
- Got: it passes, though `m.load("90", "Cher")` leaves 63 where 93 is right. So does `self.plan_name = plan.name` in the
  unpacking's place under `except Exception`, with `plan` None. Under `except AttributeError`, that one is reported.

**7. A class's list of names to clear is trusted, though a subclass replaces it on the object.**
```python
    _derived = ("benefit",)
    def promote(self):
        self.salary += 10
        for name in self._derived: self.__dict__.pop(name, None)
class Officer(Member):
    def __init__(self):
        super().__init__()
        self._derived = ("bonus",)
```
- Right: `Officer`'s `promote` forgets `benefit` (rule 2).
- Got: "The same as Member", and it passes. An `Officer` gives 63 where 73 is right.

**8. A recalculation by `{self!r}` is missed if the class has `__str__` too.**
```python
    def __str__(self): return "member"
    def __repr__(self): return f"Member({self.benefit})"
    def promote(self):
        self._clear()
        print(f"before: {self!r}")
        self.salary += 10
```
- Right: `promote` forgets `benefit`, which is recalculated before the change (rule 3). That's reported without `__str__`.
- Got: it passes. Python gives 63 where 73 is right. `__format__` is missed in the same way.

**9. One file that's reached by two paths counts twice.** Take a.py with one accepted line, and run
`figures a.py "$PWD/a.py"`, or name a folder that has a.py and a link to it.
- Right: "1 line is accepted.", since the ticket counts each source line once.
- Got: "2 lines are accepted." Its classes, and its methods that forget, are doubled too. The exit code is right.

### Known gaps, for the owner to decide
README.md or NOTES.md names each of these. Each was tried, and passes while Python gives a stale figure.
- **A helper's generator is taken to run where it's called.** If `_benefits` yields `self.benefit` each year, then
  `for b in self._benefits(): self.salary += 10`, with a clearing after the loop, gets 63, 63, 63 and not 63, 73, 83. A
  projection could well be written so, and README.md's limits only name generator expressions, which are missed too.
- **A call that fails, and that nothing catches, isn't a path.** `self.salary = 90; self.day = int(text); self._clear()`
  leaves the old benefit for a caller that catches the error and goes on.
- **A private method isn't checked on its own once one caller is followed.** If `promote` calls `_on_raise` and clears, then
  `return getattr(self, "_on_" + kind)()` and a table of handlers pass without clearing. With `--outside`, so do
  `m._on_raise()` on an item from `enumerate`, and a private function's caller whose parameter has no annotation.
- **A link to a folder is skipped without a word.** A folder whose classes are all behind one gives "No remembered figures
  were found", and exit code 0.
- Two fields that hold one list, an item that's changed by its old name, `row += more` on an item, an old answer that's put
  back by hand, and a memo whose test needs two things reset.

## 2027-01-09, a second review, at f945852
The code hasn't changed, so bugs 1 to 9 stand, and the numbers go on from there. Tried with `stet build`:
- About 70 small classes and outside functions, also run in Python. They try ways to write a memo, a property and a
  clearing, special methods, and tasks.
- 18 ways to change another object or a module's variable, with and without a clearing. None broke README.md's promise.
- Two packages with a module of the same name, odd names of files, a broken link or a pipe in a folder, and a full disk.
- 206 modules of Python's library, with a figure put in their classes and `--outside`. None crashed or took over 10 s.
- Deep loops and `with` blocks, loops over constants, and hundreds of figures in a class.

### Bugs, worst first
Unless an example is whole, add it to the end of the first review's `Member`. "Passes" is as it was there. Unless it says
otherwise, make a `Member`, read `benefit`, call `promote` and read it again: Python gives 63 where 73 is right.

**13. A loop that's meant to clear every `cached_property`, and clears none, passes.**
```python
    def promote(self):
        self.salary += 10
        for name, value in list(self.__dict__.items()):
            if isinstance(value, cached_property): del self.__dict__[name]
```
- Right: `promote` forgets `benefit` (rule 2). The object holds the answers, so the test is never true.
- Got: it passes. So does `isinstance(getattr(self, name), cached_property)` for each name in `dir(self)`.

**14. A recalculation is missed if it's through a variable that's only sometimes `self`.**
```python
    def promote(self, spouse=None):
        self._clear()
        family = [self]
        if spouse: family.append(spouse)
        self.before = sum(m.benefit for m in family)
        self.salary += 10
```
- Right: `promote` forgets `benefit`, which is recalculated before the change (SPEC.md, and rule 3).
- Got: it passes. So do `(spouse or self).benefit`, and `Plan([self]).liability()` where that adds up the benefits.

**15. Clearing a memo on the class counts as clearing it on the object.** This file is whole:
```python
class Member:
    salary, extra, _benefit = 60, 3, None
    @property
    def benefit(self):
        if self._benefit is None: self._benefit = self.salary + self.extra
        return self._benefit
    @classmethod
    def promote(cls):
        cls.extra += 10
        cls._benefit = None
```
- Right: `promote` forgets `benefit` (rule 2). Every object keeps its own `_benefit`.
- Got: it passes, with a row that says that nothing is forgotten.

**16. A subclass's version of a cached helper isn't read.** This file is whole, and it's an `Officer` that goes stale:
```python
from functools import lru_cache
class Member:
    def __init__(self):
        self.salary, self.bonus = 60, 0
        self.benefit = lru_cache(maxsize=None)(self._benefit)
    def _benefit(self): return self.salary + 3
class Officer(Member):
    def _benefit(self): return self.salary + self.bonus + 3
    def promote(self): self.bonus += 10
```
- Right: `Officer`'s `benefit()` is built on `bonus`, and `promote` forgets it (rule 1).
- Got: "The same as Member", and it passes.

**17. A figure is left out if its memo helper is called by keyword.** This file is whole:
```python
class Member:
    def __init__(self): self.salary, self.periods, self._cache = 60, [1], {}
    def _memo(self, key, work):
        if key not in self._cache: self._cache[key] = work()
        return self._cache[key]
    @property
    def years(self): return self._memo("years", lambda: sum(self.periods))
    @property
    def benefit(self): return self._memo(key="benefit", work=lambda: self.salary + 3)
    def promote(self): self.salary += 10
```
- Right: `promote` forgets `benefit`, as is reported without the keywords.
- Got: `years` is the only figure, and it passes.

**18. Setting a flag to a computed value can bring an old answer back unseen.** This file is whole:
```python
class Member:
    salary, name, _dirty = 60, "Ann", True
    @property
    def benefit(self):
        if self._dirty:
            self._benefit = self.salary + 3
            self._dirty = False
        return self._benefit
    def promote(self): self.salary, self._dirty = 70, True
    def rename(self, name):
        self._dirty = name != self.name
        self.name = name
```
- Right: `rename` is reported, as it is for `self._dirty = False` (NOTES.md, "Resetting a flag").
- Got: it passes. After `promote()` and `rename("Ann")`, the old benefit stays.

**19. Other methods that pass, though they leave `benefit` stale (rules 2 to 4).** Each should be said to forget it.
- In a `@dataclass` with the field `salary: int = 0`, `def reset(self): self.__init__()`. `Member(60)` gives 63, and not 3.
- A `__setstate__` that does `self.__dict__.update(state)` and then `self.salary += 10`. The pickle has the old benefit.
- `task = asyncio.create_task(self._raise()); self._clear(); before = self.benefit; await task`, where `_raise` changes
  the salary.
- `with self:` around `self.salary += 10; self.day = int(text); self._clear()`, where the class's own `__exit__` returns
  `True`, and `text` is "x".
- `self.salary, self._benefit = 70, self._work_out()`, where the memo stores `self._work_out()`. That runs first.
- `list(map(self.periods.remove, gone))`. With `[[1]]`, it gives 63 and not 62.
- `give_raise = promote` in the class's body, where `promote(self)` is a function in the file that changes the salary.
- `super(Staff, self).changed()` after a change in `Officer(Staff)`, where only `Staff.changed` clears.
- A loop that clears each name in `Member._FIGURES`, where a subclass has a longer `_FIGURES`. Its own figure stays stale.

**20. A `__setattr__` that stores first is taken to store last.**
```python
    def __setattr__(self, name, value):
        super().__setattr__(name, value)
        self._clear()
        if name == "salary" and "periods" in vars(self): print(self.benefit)
    def promote(self): self.salary += 10
```
- Right: it passes. Python prints 73, and no path leaves the figure stale.
- Got: "promote leaves benefit stale", by a path that changes the salary after `__setattr__` returns, and exit code 1.
  And `super().__setattr__("salary", 70)` in a `__setattr__`, when `grade` is set, isn't seen, so `self.grade = 2` passes.

### Known gaps, for the owner to decide
README.md or NOTES.md names each of the first three. Each was tried, and passes while Python gives a stale figure.
- **Some common memos give "No remembered figures were found", and exit code 0.** They are
  `return self._benefit or self._work_out()` where the helper stores it, a flag that's named `_needs_update`, a memo
  inside a closure, and `if self._dirty: self._benefit, self._dirty = ..., False`. So does `self._cache[year][age]`, which
  isn't pointed out though it's named like a cache.
- **A figure that calls a function kept in a field isn't built on what that reads.** After
  `self.formula = self._final_pay`, a `benefit` that returns `self.formula()` isn't built on `salary`. README.md only
  warns of this for deleting clearings, and not under "Limits".
- **A list that's changed by another object that holds it.** After `n = Editor(self.periods).add()`, the clearing is called
  unnecessary, though `Editor` is in the same file.
- **Nested loops over constant names are slow.** Two loops over 250 country codes, in a five-line method, take 34 s. States
  by states by months take 10 s, or 42 s and over 1 GB with five empty subclasses. The answers were right.
