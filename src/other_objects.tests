// Whole reports on classes whose methods change other objects, or a module's variables.
import ./samples { guessed, member, printed, unnecessary }

test "a clearing is needed after a change to an object that was passed in" {
  code = """
    from functools import cached_property


    class Member:
        @cached_property
        def years(self):
            return sum(p.end - p.start for p in self.periods)

        def correct(self, period, end):
            period.end = end
            self.audit.append("corrected")
            self.__dict__.pop("years", None)

        def annotate(self, period, note):
            period.note = note
            self.audit.append("noted")
            self.__dict__.pop("years", None)
    """
  expect printed("member.py", code) == """
    Member (member.py:4)

      Figure  Kept by           Built on  And through those
      years   @cached_property  periods

      No method changes an ingredient.

      Unnecessary clearings
        line 17  annotate clears years, but changes nothing that it's built on

    1 remembered figure in 1 class: 0 methods forget, 1 clearing is unnecessary.

    """
}

test "a clearing is needed after a change through another field" {
  code = """
    from functools import cached_property


    class Member:
        @cached_property
        def years(self):
            return sum(p.end - p.start for p in self.periods)

        def hire(self, period):
            self.current = period
            self.by_id[period.id] = period
            self.periods.append(period)
            self.__dict__.pop("years", None)

        def leave(self, day):
            self.current.end = day
            self.__dict__.pop("years", None)

        def correct_start(self, id, day):
            self.by_id[id].start = day
            self.__dict__.pop("years", None)
    """
  expect printed("member.py", code) == """
    Member (member.py:4)

      Figure  Kept by           Built on  And through those
      years   @cached_property  periods

      Method  Changes  At       Must clear  Forgets
      hire    periods  line 12  years       -

    1 remembered figure in 1 class: 0 methods forget, 0 clearings are unnecessary.

    """
}

test "a clearing is needed after a change to what another object's method reads" {
  code = """
    from functools import cached_property


    class Member:
        def benefit(self):
            return self.plan.rate * self.salary


    class Plan:
        @cached_property
        def liability(self):
            return sum(member.benefit() for member in self.members)

        def amend(self, rate):
            self.rate = rate
            self.__dict__.pop("liability", None)

        def correct_salary(self, member, salary):
            member.salary = salary
            self.corrections += 1
            self.__dict__.pop("liability", None)

        def rename(self, title):
            self.title = title
            self.__dict__.pop("liability", None)
    """
  expect printed("plan.py", code) == """
    Plan (plan.py:9)

      Figure     Kept by           Built on  And through those
      liability  @cached_property  members

      No method changes an ingredient.

      Unnecessary clearings
        line 25  rename clears liability, but changes nothing that it's built on

    1 remembered figure in 1 class: 0 methods forget, 1 clearing is unnecessary.

    """
}

test "a clearing is needed after a call of another object's method" {
  code = """
    from functools import cached_property


    class Period:
        def close(self, day):
            self.end = day


    class Member:
        @cached_property
        def years(self):
            return sum(p.end - p.start for p in self.periods)

        def leave(self, period, day):
            period.close(day)
            self.status = "left"
            self.__dict__.pop("years", None)
    """
  expect printed("member.py", code) == """
    Member (member.py:9)

      Figure  Kept by           Built on  And through those
      years   @cached_property  periods

      No method changes an ingredient.

      Not followed
        line 12  years is built on `p.end`, which Period.close can change from outside this object

    1 remembered figure in 1 class: 0 methods forget, 0 clearings are unnecessary.
    1 thing wasn't followed.

    """
}

test "a method that may change a figure, and never clears it, is mentioned" {
  code = """
    from functools import cached_property


    class Member:
        def benefit(self):
            return self.plan.rate * self.salary


    class Plan:
        @cached_property
        def liability(self):
            return sum(member.benefit() for member in self.members)

        def amend(self, rate):
            self.rate = rate

        def correct_salary(self, member, salary):
            member.salary = salary
    """
  expect printed("plan.py", code) == """
    Plan (plan.py:9)

      Figure     Kept by           Built on  And through those
      liability  @cached_property  members

      No method changes an ingredient.

      Not followed
        line 15  `rate` changes here, and liability may be built on it
        line 18  `salary` changes here, and liability may be built on it

    1 remembered figure in 1 class: 0 methods forget, 0 clearings are unnecessary.
    2 things weren't followed.

    """
}

test "a change to a module's table is mentioned" {
  code = """
    from functools import cached_property

    RATES = \{"normal": 0.02}


    class Member:
        @cached_property
        def benefit(self):
            return RATES["normal"] * self.salary

        def set_rate(self, rate):
            RATES["normal"] = rate
            self.revisions += 1
            self.__dict__.pop("benefit", None)

        def load_rates(self, rates):
            RATES.update(rates)
    """
  expect printed("member.py", code) == """
    Member (member.py:6)

      Figure   Kept by           Built on  And through those
      benefit  @cached_property  salary

      No method changes an ingredient.

      Not followed
        line 17  `RATES` changes here, and benefit may be built on it

    1 remembered figure in 1 class: 0 methods forget, 0 clearings are unnecessary.
    1 thing wasn't followed.

    """
}

test "a change that the table gives isn't mentioned again" {
  code = """
    from functools import cached_property


    class Member:
        @cached_property
        def years(self):
            return sum(p.end - p.start for p in self.periods)

        @cached_property
        def benefit(self):
            return self.years * self.salary

        def correct(self, period, end):
            period.end = end
            self.audit.append("corrected")
            self.__dict__.pop("years", None)

        def close_last(self, day):
            self.periods[-1].end = day
            self.__dict__.pop("years", None)
    """
  expect printed("member.py", code) == """
    Member (member.py:4)

      Figure   Kept by           Built on       And through those
      years    @cached_property  periods
      benefit  @cached_property  salary, years  periods

      Method      Changes  At       Must clear      Forgets
      close_last  periods  line 19  years, benefit  benefit

      Paths that forget
        close_last leaves benefit stale:
          line 19  changes periods
          line 20  close_last returns

      Not followed
        line 14  `end` changes here, and benefit may be built on it

    2 remembered figures in 1 class: 1 method forgets, 0 clearings are unnecessary.
    1 thing wasn't followed.

    """
}

test "a clearing is needed after a field is changed through another reference" {
  code = """
    from functools import cached_property


    class Period:
        def regrade(self, salary):
            self.member.salary = salary


    class Member:
        @cached_property
        def benefit(self):
            return self.salary * 2

        def correct(self, period, salary):
            period.member.salary = salary
            self.audit.append("corrected")
            self.__dict__.pop("benefit", None)

        def promote(self, period, salary):
            period.regrade(salary)

        def rename(self, name):
            self.name = name
            self.__dict__.pop("benefit", None)
    """
  expect printed("member.py", code) == """
    Member (member.py:9)

      Figure   Kept by           Built on  And through those
      benefit  @cached_property  salary

      No method changes an ingredient.

      Unnecessary clearings
        line 24  rename clears benefit, but changes nothing that it's built on

      Not followed
        line 20  `salary` changes here, and benefit may be built on it

    1 remembered figure in 1 class: 0 methods forget, 1 clearing is unnecessary.
    1 thing wasn't followed.

    """
}

test "a change to a copy is mentioned, but not one that a method makes to its own object" {
  code = """
    import copy
    from functools import cached_property


    class Member:
        @cached_property
        def pay(self):
            return self.salary * 12

        @cached_property
        def benefit(self):
            return self.pay / 60

        def what_if(self, salary):
            twin = copy.copy(self)
            twin.salary = salary
            return twin.benefit

        def set_salary(self, salary):
            self.salary = salary
            self.__dict__.pop("pay", None)
            self.__dict__.pop("benefit", None)

        def raise_spouse(self, spouse, salary):
            spouse.set_salary(salary)
    """
  expect printed("member.py", code) == """
    Member (member.py:5)

      Figure   Kept by           Built on  And through those
      pay      @cached_property  salary
      benefit  @cached_property  pay       salary

      Method      Changes  At       Must clear    Forgets
      set_salary  salary   line 20  pay, benefit  -

      Not followed
        line 16  `salary` changes here, and pay may be built on it
        line 16  `salary` changes here, and benefit may be built on it

    2 remembered figures in 1 class: 0 methods forget, 0 clearings are unnecessary.
    2 things weren't followed.

    """
}

test "a method of another object may change the field that it's given" {
  code = """
    from functools import cached_property


    class Rules:
        def put_in_order(self, rows, row):
            rows.append(row)
            return len(rows)


    class Member:
        def __init__(self, rules):
            self.rules = rules
            self.periods = []

        @cached_property
        def years(self):
            return sum(self.periods)

        def add(self, period):
            self.count = self.rules.put_in_order(self.periods, period)
            self.__dict__.pop("years", None)

        def add_quietly(self, period):
            self.count = self.rules.put_in_order(self.periods, period)
    """
  expect printed("member.py", code) == """
    Member (member.py:10)

      Figure  Kept by           Built on  And through those
      years   @cached_property  periods

      No method changes an ingredient.

      Not followed
        line 24  `periods` changes here, and years may be built on it

    1 remembered figure in 1 class: 0 methods forget, 0 clearings are unnecessary.
    1 thing wasn't followed.

    """
}

test "only a change to that very argument counts, by a method that the call may run" {
  rules = """
    import json
    class Rules:
        def put(self, rows, log): log.append(len(rows))
        def dump(self, rows): rows.sort()
        def set(self, name): setattr(self, name, 1)
    """
  call = each(
    "x.put(self.periods, self.log)",
    "x.dump(list(self.periods))",
    "x.set('salary')",
    "json.dump(self.periods)",
  )
  code = "def f(self, x): self.n = {call}"
  expect guessed(member(code) + rules) == []
  expect unnecessary(member("{code}; del self.benefit") + rules) == ["f: 6 benefit, unaffected"]
}

test "a guess in another class's static or class method has its own line" {
  code = """
    class Member:
        @cached_property
        def years(self): return sum(p.end for p in self.periods)
        def leave(self, p): Periods.close(p)
    class Periods:
        @classmethod
        def close(cls, p): cls._end(p)
        @staticmethod
        def _end(p): p.end = 1
    class Other:
        def close(self, p): p.end = 2
    """
  expect guessed(code) == ["9 end -> years"]
}
