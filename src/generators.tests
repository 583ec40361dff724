// A helper's generator may stop at any `yield`.
import ./samples { printed }

test "a generator that's left early skips the clearing after its loop" {
  code = """
    from functools import cached_property


    class Member:
        @cached_property
        def years(self):
            return sum(self.periods)

        def _drain(self):
            while self.periods:
                yield self.periods.pop()
            self.__dict__.pop("years", None)

        def take_last(self):
            return next(self._drain())
    """
  expect printed("member.py", code) == """
    Member (member.py:4)

      Figure  Kept by           Built on  And through those
      years   @cached_property  periods

      Method     Changes  At       Must clear  Forgets
      take_last  periods  line 11  years       years

      Paths that forget
        take_last leaves years stale:
          line 15  calls _drain
          line 10    `self.periods` is true
          line 11    changes periods
          line 11    _drain returns
          line 15  take_last returns

    1 remembered figure in 1 class: 1 method forgets, 0 clearings are unnecessary.

    """
}

test "clearing before each yield is enough, and a context manager still runs to its end" {
  code = """
    from contextlib import contextmanager
    from functools import cached_property


    class Member:
        @cached_property
        def years(self):
            return sum(self.periods)

        def _drain(self):
            while self.periods:
                period = self.periods.pop()
                self.__dict__.pop("years", None)
                yield period

        def take_last(self):
            return next(self._drain())

        @contextmanager
        def _editing(self):
            yield
            self.__dict__.pop("years", None)

        def add(self, period):
            with self._editing():
                self.periods.append(period)
    """
  expect printed("member.py", code) == """
    Member (member.py:5)

      Figure  Kept by           Built on  And through those
      years   @cached_property  periods

      Method     Changes  At       Must clear  Forgets
      take_last  periods  line 12  years       -
      add        periods  line 26  years       -

    1 remembered figure in 1 class: 0 methods forget, 0 clearings are unnecessary.

    """
}
