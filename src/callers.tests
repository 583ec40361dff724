// Clearings that a caller counts on, after it has made a change itself.
import ./samples { printed }

test "a clearing is needed if the method's caller changes what the figure reads" {
  code = """
    from functools import cached_property


    class Plan:
        def amend(self, rate):
            self.rate = rate
            for member in self.members:
                member.plan_changed()


    class Member:
        @cached_property
        def benefit(self):
            return self.salary * self.plan.rate

        def plan_changed(self):
            self.audit.append("plan changed")
            self.__dict__.pop("benefit", None)

        def rename(self, name):
            self.name = name
            self.__dict__.pop("benefit", None)
    """
  expect printed("plan.py", code) == """
    Member (plan.py:11)

      Figure   Kept by           Built on      And through those
      benefit  @cached_property  plan, salary

      No method changes an ingredient.

      Unnecessary clearings
        line 22  rename clears benefit, but changes nothing that it's built on

      Not followed
        line 14  benefit is built on `self.plan.rate`, which Plan.amend can change from outside this object

    1 remembered figure in 1 class: 0 methods forget, 1 clearing is unnecessary.
    1 thing wasn't followed.

    """
}

test "a line is kept for a method that such a caller leads to, however indirectly" {
  code = """
    from functools import cached_property


    class Member:
        @cached_property
        def benefit(self):
            return self.salary * 2

        def _reset(self):
            self.__dict__.pop("benefit", None)

        def imported(self):
            self.audit.append("imported")
            self._reset()

        def rename(self, name):
            self.name = name
            self._reset()

        def move(self, address):
            self.address = address
            self.__dict__.pop("benefit", None)

        def set_salary(self, salary):
            self.salary = salary
            self.__dict__.pop("benefit", None)


    def finish(member):
        member.imported()


    def import_row(member, row):
        member.salary = row["salary"]
        finish(member)


    def transfer(member, salary, address):
        member.set_salary(salary)
        member.move(address)
    """
  expect printed("member.py", code) == """
    Member (member.py:4)

      Figure   Kept by           Built on  And through those
      benefit  @cached_property  salary

      Method      Changes  At       Must clear  Forgets
      set_salary  salary   line 25  benefit     -

      Unnecessary clearings
        line 10  rename clears benefit through _reset, but changes nothing that it's built on (keep the line for imported)
        line 22  move clears benefit, but changes nothing that it's built on

    1 remembered figure in 1 class: 0 methods forget, 2 clearings are unnecessary.

    """
}
