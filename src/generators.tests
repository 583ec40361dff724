// A helper's generator may stop at any `yield`.
import ./samples { forgets, indent, method, paths, printed, unnecessary }

test "a generator that's left early skips the clearing after its loop" {
  code = """
    from functools import cached_property


    class Member:
        @cached_property
        def years(self):
            return sum(self.periods)

        def _drain(self):
            while self.periods:
                yield self.periods.pop()
            self.__dict__.pop("years", None)

        def take_last(self):
            return next(self._drain())
    """
  expect printed("member.py", code) == """
    Member (member.py:4)

      Figure  Kept by           Built on  And through those
      years   @cached_property  periods

      Method     Changes  At       Must clear  Forgets
      take_last  periods  line 11  years       years

      Paths that forget
        take_last leaves years stale:
          line 15  calls _drain
          line 10    `self.periods` is true
          line 11    changes periods
          line 11    _drain returns
          line 15  take_last returns

    1 remembered figure in 1 class: 1 method forgets, 0 clearings are unnecessary.

    """
}

test "clearing before each yield is enough, and a context manager still runs to its end" {
  code = """
    from contextlib import contextmanager
    from functools import cached_property


    class Member:
        @cached_property
        def years(self):
            return sum(self.periods)

        def _drain(self):
            while self.periods:
                period = self.periods.pop()
                self.__dict__.pop("years", None)
                yield period

        def take_last(self):
            return next(self._drain())

        @contextmanager
        def _editing(self):
            yield
            self.__dict__.pop("years", None)

        def add(self, period):
            with self._editing():
                self.periods.append(period)
    """
  expect printed("member.py", code) == """
    Member (member.py:5)

      Figure  Kept by           Built on  And through those
      years   @cached_property  periods

      Method     Changes  At       Must clear  Forgets
      take_last  periods  line 12  years       -
      add        periods  line 26  years       -

    1 remembered figure in 1 class: 0 methods forget, 0 clearings are unnecessary.

    """
}

// A class whose method f uses up a generator that has this body, from line 9 on.
fn with_generator(body: Str) -> Text {
  method("return list(self._steps(x))") + indent("def _steps(self, x):\n{indent(body)}")
}

test "a generator may stop at any yield, even if its caller uses it all up" {
  expect paths(with_generator("self.salary = x\n{each("yield", "yield from x")}\ndel self.benefit"))
    == ["benefit: 7 calls _steps / >9 changes salary / >10 _steps returns / 7 f returns"]
}

test "its finally still runs, and its caller goes on" {
  expect forgets(with_generator("self.salary = x\ntry: yield\nfinally: del self.benefit")) == ""

  steps = "    def _steps(self, x): self.salary = x; yield"
  expect forgets(method("next(self._steps(x))\ndel self.benefit") + steps) == ""
}

test "of a clearing before a yield and one after it, the first is the one that's needed" {
  expect unnecessary(with_generator("self.salary = x\ndel self.benefit\nyield\ndel self.benefit"))
    == ["f: 12 benefit"]
}

test "a generator that stops inside a context manager only runs that one's finally" {
  code = with_generator("with self._editing():\n    self.salary = x\n    yield")
    + "    @contextmanager\n    def _editing(self):\n"
  expect forgets("{code}        yield\n        del self.benefit") == "f: benefit"
  expect forgets("{code}        try: yield\n        finally: del self.benefit") == ""
}
