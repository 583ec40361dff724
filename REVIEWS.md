# Reviews

## 2027-01-09, at 0539d26
Tried with `stet build`:
- About 100 small classes and outside functions, each also run in Python to see whether its figure went stale.
- A base class imported in nine ways, and five packages of Python's library with `--outside`.
- Marks: in strings, on statements of several lines, with names that begin alike or aren't ASCII, with CR, CRLF, a BOM
  and Latin-1, with `--outside`, and on 3,000 lines. They were right, apart from bug 9.
- A file that's missing, cut short, piped in, linked to or given twice.

### Bugs, worst first
Unless an example is whole, add it to the end of this file. In Python, read `m.benefit`, make the call, and read it
again. "Passes" means exit code 0, with nothing under "Not followed".

```python
from functools import cached_property
class Member:
    def __init__(self):
        self.salary, self.periods = 60, [[1], [2]]
    @cached_property
    def benefit(self):
        return self.salary + sum(map(sum, self.periods))
    def _clear(self):
        self.__dict__.pop("benefit", None)
```

**1. A needed clearing is called unnecessary when another class's static method changes the list.**
```python
    def add(self, period):
        self.count = Periods.insert_sorted(self.periods, period)
        self.__dict__.pop("benefit", None)
class Periods:
    @staticmethod
    def insert_sorted(periods, period):
        periods.append(period)
        return len(periods)
```
- Right: `add` changes `periods`, by code in the same file, and needs its clearing (SPEC.md, and rules 4 and 5).
- Got: "line 12  add clears benefit, but changes nothing that it's built on". Delete that line, and `m.add([5])` leaves 63
  where 68 is right. The file then passes, with `--outside` too. As a module's function, `insert_sorted` is followed.

**2. A subclass isn't checked at all if its base is imported through another module.** With `Member` in
pension/member.py, `from .member import Member` in pension/\_\_init\_\_.py, and this whole pension/staff/officer.py:
```python
from .. import Member
class Officer(Member):
    def promote(self): self.salary *= 2
```
- Right: `figures pension` says that `promote` forgets `benefit`, and exits with 1, as it does with
  `from ..member import Member`. README.md says that it follows "base classes in any of the files", and lists unknown ones.
- Got: it passes, and `Officer` is nowhere in the report. The same goes for `from .api import Member`, where api.py imports
  it, and for `Base = Member`. With `from . import Member` or `from pension import Member` in pension/officer.py, the answer
  depends on where it's run: `figures pension` finds the fault, but `cd pension; figures .` passes.

**3. A loop that wraps a function uses up all of the machine's memory.** This file is whole:
```python
from functools import cached_property
def logged(step):
    return lambda x: step(x)
class Member:
    @cached_property
    def benefit(self): return self.salary / 60
    def adjust(self, rules):
        step = lambda x: x
        for rule in rules:
            step = logged(step)
        self.salary = step(self.salary)
```
- Right: `adjust` forgets `benefit`, and the run exits with 1 within a second.
- Got: no report. It held 4.7 GB after 10 seconds. Left alone on a machine with 23 GB, its Python process was killed, and
  the program panicked with exit code 101. **Only try it under `timeout 5`.** The last ticket's note suspected this.

**4. A change is missed when a module's function is passed as a value.**
```python
    def _each(self, action):
        for row in self.periods: action(row)
    def top_up(self):
        self._each(add_bonus)
def add_bonus(row): row.append(5)
```
- Right: `top_up` forgets `benefit` (rules 2 and 4), as is reported for `self._each(lambda row: add_bonus(row))`.
- Got: "No method changes an ingredient", and it passes. Python gives 63 where 73 is right. A function that's given to `map`
  or `partial`, or chosen by `f = add if up else drop`, is missed too.

**5. What a helper does to its caller's local list is missed.**
```python
    def _collect(self, found): found.extend(self.periods)
    def top_up(self):
        rows = []
        self._collect(rows)
        for row in rows: row.append(5)
    def _drain(self, todo): todo.pop()
    def settle(self, claim):
        todo = [claim]
        self._drain(todo)
        if not todo: self.salary += 10
```
- Right: `top_up` and `settle` both forget `benefit`. README.md says that it follows helpers and local names for a field,
  and NOTES.md that every branch may be taken unless its test is of a constant.
- Got: for each, "No method changes an ingredient", and it passes. Python gives 63 where 73 is right. If `top_up` also sets
  some other field and clears `benefit`, that clearing is called unnecessary.

**6. A caught exception that skips the clearing is missed, if it doesn't come from a call.**
```python
    def load(self, text, name):
        try:
            parts = name.split()
            self.salary = int(text)
            self.first, self.last = parts
            self._clear()
        except ValueError:
            pass
```
- Right: `load` forgets `benefit`, since "clearing counts only if it happens on every path" (SPEC.md).
- Got: it passes, though `m.load("90", "Cher")` leaves 63 where 93 is right. So does `self.plan_name = plan.name` in the
  unpacking's place under `except Exception`, with `plan` None. Under `except AttributeError`, that one is reported.

**7. A class's list of names to clear is trusted, though a subclass replaces it on the object.**
```python
    _derived = ("benefit",)
    def promote(self):
        self.salary += 10
        for name in self._derived: self.__dict__.pop(name, None)
class Officer(Member):
    def __init__(self):
        super().__init__()
        self._derived = ("bonus",)
```
- Right: `Officer`'s `promote` forgets `benefit` (rule 2).
- Got: "The same as Member", and it passes. An `Officer` gives 63 where 73 is right.

**8. A recalculation by `{self!r}` is missed if the class has `__str__` too.**
```python
    def __str__(self): return "member"
    def __repr__(self): return f"Member({self.benefit})"
    def promote(self):
        self._clear()
        print(f"before: {self!r}")
        self.salary += 10
```
- Right: `promote` forgets `benefit`, which is recalculated before the change (rule 3). That's reported without `__str__`.
- Got: it passes. Python gives 63 where 73 is right. `__format__` is missed in the same way.

**9. One file that's reached by two paths counts twice.** Take a.py with one accepted line, and run
`figures a.py "$PWD/a.py"`, or name a folder that has a.py and a link to it.
- Right: "1 line is accepted.", since the ticket counts each source line once.
- Got: "2 lines are accepted." Its classes, and its methods that forget, are doubled too. The exit code is right.

### Known gaps, for the owner to decide
README.md or NOTES.md names each of these. Each was tried, and passes while Python gives a stale figure.
- **A helper's generator is taken to run where it's called.** If `_benefits` yields `self.benefit` each year, then
  `for b in self._benefits(): self.salary += 10`, with a clearing after the loop, gets 63, 63, 63 and not 63, 73, 83. A
  projection could well be written so, and README.md's limits only name generator expressions, which are missed too.
- **A call that fails, and that nothing catches, isn't a path.** `self.salary = 90; self.day = int(text); self._clear()`
  leaves the old benefit for a caller that catches the error and goes on.
- **A private method isn't checked on its own once one caller is followed.** If `promote` calls `_on_raise` and clears, then
  `return getattr(self, "_on_" + kind)()` and a table of handlers pass without clearing. With `--outside`, so do
  `m._on_raise()` on an item from `enumerate`, and a private function's caller whose parameter has no annotation.
- **A link to a folder is skipped without a word.** A folder whose classes are all behind one gives "No remembered figures
  were found", and exit code 0.
- Two fields that hold one list, an item that's changed by its old name, `row += more` on an item, an old answer that's put
  back by hand, and a memo whose test needs two things reset.
