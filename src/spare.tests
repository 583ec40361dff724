import ./samples { member, method, unnecessary }

test "a clearing is unnecessary if nothing that the figure is built on changes" {
  expect unnecessary(method("self.name = x\ndel self.years")) == ["f: 8 years, unaffected"]
  expect unnecessary(method("self.salary = x\ndel self.years, self.benefit"))
    == ["f: 8 years, unaffected"]
  expect unnecessary(method("self.left = x\ndel self.years, self.benefit")) == []
}

test "of two clearings that would each do, just one is unnecessary" {
  expect unnecessary(method("del self.benefit\nself.salary = x\ndel self.benefit"))
    == ["f: 9 benefit"]
}

test "a clearing on a path with no change is unnecessary" {
  code = method("if x:\n    self.salary = x\n    del self.benefit\nelse:\n    del self.benefit")
  expect unnecessary(code) == ["f: 11 benefit"]
}

test "a second clearing is needed after a recalculation" {
  twice = "self.salary = x\ndel self.benefit\nself.salary = self.benefit\ndel self.benefit"
  expect unnecessary(method(twice)) == []
}

test "a clearing that fails to do its job isn't called unnecessary" {
  expect unnecessary(method("del self.benefit\nself.salary = self.benefit")) == []
}

test "a helper's clearing is judged for each caller, and a method that only clears is left alone" {
  code = member("""
    def forget(self):
        del self.years
        del self.benefit
    def hire(self, x): self.hired = x; self.forget()
    def pay(self, x):
        self.salary = x
        del self.benefit
        self.forget()
    def __init__(self): self.name = ""; self.forget()
    """)
  expect unnecessary(code) == ["pay: 7 years, unaffected, for forget", "pay: 12 benefit"]
}

test "a method's own clearing is to be kept if a caller relies on it" {
  code = member(
    "def rename(self): self.name = 1; del self.benefit\ndef pay(self): self.salary = 1; self.rename()"
  )
  expect unnecessary(code) == ["rename: 6 benefit, unaffected, for pay"]
}
