import ./samples { member, method, paths }

test "a path shows the branch that gets past the clearing" {
  expect paths(method("self.salary = x\nif x.is_draft: return\ndel self.benefit"))
    == ["benefit: 7 changes salary / 8 `x.is_draft` is true / 8 f returns"]
}

test "each way out is shown, and figures share a path" {
  expect paths(method("if x: x = 1\nself.left = x\nif x < 0: raise ValueError\nreturn x")) == [
    "years, benefit: 8 changes left / 9 `x < 0` is true / 9 raises ValueError",
    "years, benefit: 8 changes left / 9 `x < 0` is false / 10 f returns",
  ]
}

test "a path shows the recalculation that undoes a clearing" {
  expect paths(method("del self.years\nself.benefit\nself.left = x\ndel self.benefit")) == [
    "years: 7 clears years / 8 asks for benefit, which recalculates years / 9 changes left / 10 f returns",
  ]
}

test "a path stops at the first use of the stale figure" {
  expect paths(method("self.salary = x\nself.benefit\nself.benefit"))
    == ["benefit: 7 changes salary / 8 uses benefit"]
}

test "a path goes into the helpers that matter" {
  code = member("""
    def f(self, x):
        self._log()
        self._set(x)
        self._forget()
    def _log(self): print(self.name)
    def _set(self, x): self.salary = x
    def _forget(self):
        if self.frozen: return
        del self.benefit
    """)
  expect paths(code) == [
    [
      "benefit: 8 calls _set / >11 changes salary / >11 _set returns",
      "9 calls _forget / >13 `self.frozen` is true / >13 _forget returns / 9 f returns",
    ].join(" / "),
  ]
}

test "a path stays short when each helper calls the next one twice" {
  var code = "def f(self):\n    self.salary = 1\n    self._h0()\n"
  for level in 0..60 {
    code.add("def _h{level}(self): self._h{level + 1}(); self._h{level + 1}()\n")
  }

  code.add("def _h60(self):\n    if self.ready: del self.benefit\n")
  found = paths(member(code))
  expect found.size == 1 and found[0].size < 10_000
}
