import ./samples { built_on }

test "a figure is built on what's behind its methods, properties and other figures" {
  code = """
    class Member:
        @property
        def start(self): return self.first_day(self.hired)
        def first_day(self, day): return max(day, self.plan_start)
        @cached_property
        def years(self): return self.left - self.start
        @functools.cache
        def accrual(self, rate): return rate * self.years
        @property
        @lru_cache
        def benefit(me): return me.accrual(2) * me.salary
        def unrelated(self): return self.name
    """
  expect built_on(code)
    == [
      "years(hired, left, plan_start)",
      "accrual(hired, left, plan_start, years)",
      "benefit(accrual, hired, left, plan_start, salary, years)",
    ].join(" ")
}

test "figures and methods may be built on each other" {
  code = """
    class Member:
        @cache
        def even(self, n): return self.odd(n - 1) if n else self.a
        @cache
        def odd(self, n): return self.down(n)
        def down(self, n): return self.down(n - 1) or self.even(self.b)
    """
  expect built_on(code) == "even(a, b, odd) odd(a, b, even)"
}

test "every kind of statement is looked into, but not code that can't run" {
  code = """
    class Member:
        @cached_property
        def total(self):
            while self.a and not self.b:
                for x in self.c:
                    if x: continue
                    break
                else: y = [z for z in self.d if z > self.e]
            try: y += int(self.f)
            except ValueError: raise Refused(self.g)
            finally: print(f"\{self.h}")
            with self.i as lock:
                match self.j:
                    case [first] if self.k: assert self.l
            return sorted(y, key=lambda row: row[self.m])
            self.never
    """
  expect built_on(code) == "total(a, b, c, d, e, f, g, h, i, j, k, l, m)"
}
