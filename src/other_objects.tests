// Whole reports on classes whose methods change other objects, or a module's variables.
import ./samples { printed }

test "a clearing is needed after a change to an object that was passed in" {
  code = """
    from functools import cached_property


    class Member:
        @cached_property
        def years(self):
            return sum(p.end - p.start for p in self.periods)

        def correct(self, period, end):
            period.end = end
            self.audit.append("corrected")
            self.__dict__.pop("years", None)

        def annotate(self, period, note):
            period.note = note
            self.audit.append("noted")
            self.__dict__.pop("years", None)
    """
  expect printed("member.py", code) == """
    Member (member.py:4)

      Figure  Kept by           Built on  And through those
      years   @cached_property  periods

      No method changes an ingredient.

      Unnecessary clearings
        line 17  annotate clears years, but changes nothing that it's built on

    1 remembered figure in 1 class: 0 methods forget, 1 clearing is unnecessary.

    """
}

test "a clearing is needed after a change through another field" {
  code = """
    from functools import cached_property


    class Member:
        @cached_property
        def years(self):
            return sum(p.end - p.start for p in self.periods)

        def hire(self, period):
            self.current = period
            self.by_id[period.id] = period
            self.periods.append(period)
            self.__dict__.pop("years", None)

        def leave(self, day):
            self.current.end = day
            self.__dict__.pop("years", None)

        def correct_start(self, id, day):
            self.by_id[id].start = day
            self.__dict__.pop("years", None)
    """
  expect printed("member.py", code) == """
    Member (member.py:4)

      Figure  Kept by           Built on  And through those
      years   @cached_property  periods

      Method  Changes  At       Must clear  Forgets
      hire    periods  line 12  years       -

    1 remembered figure in 1 class: 0 methods forget, 0 clearings are unnecessary.

    """
}

test "a clearing is needed after a change to what another object's method reads" {
  code = """
    from functools import cached_property


    class Member:
        def benefit(self):
            return self.plan.rate * self.salary


    class Plan:
        @cached_property
        def liability(self):
            return sum(member.benefit() for member in self.members)

        def amend(self, rate):
            self.rate = rate
            self.__dict__.pop("liability", None)

        def correct_salary(self, member, salary):
            member.salary = salary
            self.corrections += 1
            self.__dict__.pop("liability", None)

        def rename(self, title):
            self.title = title
            self.__dict__.pop("liability", None)
    """
  expect printed("plan.py", code) == """
    Plan (plan.py:9)

      Figure     Kept by           Built on  And through those
      liability  @cached_property  members

      No method changes an ingredient.

      Unnecessary clearings
        line 25  rename clears liability, but changes nothing that it's built on

    1 remembered figure in 1 class: 0 methods forget, 1 clearing is unnecessary.

    """
}

test "a clearing is needed after a call of another object's method" {
  code = """
    from functools import cached_property


    class Period:
        def close(self, day):
            self.end = day


    class Member:
        @cached_property
        def years(self):
            return sum(p.end - p.start for p in self.periods)

        def leave(self, period, day):
            period.close(day)
            self.status = "left"
            self.__dict__.pop("years", None)
    """
  expect printed("member.py", code) == """
    Member (member.py:9)

      Figure  Kept by           Built on  And through those
      years   @cached_property  periods

      No method changes an ingredient.

      Not followed
        line 12  years is built on `p.end`, which Period.close can change from outside this object

    1 remembered figure in 1 class: 0 methods forget, 0 clearings are unnecessary.
    1 thing wasn't followed.

    """
}
