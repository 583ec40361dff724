from functools import cached_property


class Member:
    def __init__(self, name, salary):
        self.name = name
        self.salary = salary
        self.periods = []
        self._benefit = None

    @cached_property
    def years_of_service(self):
        return sum(period.years for period in self.periods)

    def benefit(self):
        if self._benefit is None:
            self._benefit = self.years_of_service * self.salary / 60
        return self._benefit

    def add_period(self, period):
        self.periods.append(period)
        self.__dict__.pop("years_of_service", None)

    def correct_salary(self, salary, is_final):
        self.salary = salary
        if is_final:
            self._benefit = None

    def give_raise(self, amount):
        self._benefit = None
        print("Benefit before the raise:", self.benefit())
        self.salary += amount

    def remove_period(self, period):
        self.periods.remove(period)
        self.__dict__.pop("years_of_service", None)
        self._benefit = None

    def rename(self, name):
        self.name = name
        self._benefit = None
