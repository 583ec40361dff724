#!/usr/bin/env python3
"""Runs the built program, $PROGRAM, on large and deep input."""
from program import run, write

FIGURE = "class C:\n    @cached_property\n    def total(self): return self.a\n"


def check(name, code, exit_code, text, *options):
    write(f"{name}.py", code)
    exited_with, output, errors = run(*options, f"{name}.py", seconds=120)
    assert exited_with == exit_code and text in output + errors, (name, exited_with, output[-300:], errors)


wide = "class C:\n    @cached_property\n    def g0(self): return self.f0\n"
wide += "".join(f"    @cached_property\n    def g{n}(self): return self.f{n} + self.g{n - 1}\n" for n in range(1, 100))
wide += "    def _forget(self):\n" + "".join(f"        self.__dict__.pop('g{n}', None)\n" for n in range(99))
wide += "".join(f"    def m{n}(self, x):\n        if x: self.f{n % 100} = x\n        self._forget()\n" for n in range(500))
check("wide", wide, 1, "100 remembered figures in 1 class: 500 methods forget")

branches = "    def f(self, x):\n        self.a = x\n" + "        if x.next(): print(x)\n" * 5000
check("branches", FIGURE + branches + "        del self.total\n", 0, "0 methods forget")

chain = "".join(f"    def _h{n}(self): self._h{n + 1}()\n" for n in range(2500))
check("chain", FIGURE + "    def f(self): self._h0()\n" + chain + "    def _h2500(self): self.a = 1\n", 1, "1 method forgets")

cases = "    def f(self, x):\n        if x == 0: pass\n" + "".join(f"        elif x == {n}: self.b = 1\n" for n in range(1, 1000))
check("cases", FIGURE + cases + "        else: self.a = 1\n", 1, "1 method forgets")

loops = "    def f(self, x):\n" + "".join(f"{'    ' * (n + 2)}for y{n} in self.a:\n" for n in range(19))
check("loops", FIGURE + loops + "    " * 21 + "y0.end = 1\n", 1, "1 method forgets")

OTHER = "class C:\n    @cached_property\n    def total(self): return self.p.r0()\n"
callers = "".join(f"    def m{n}(self, p): p.w0(p.rows{n})\n" for n in range(500))
ring = "".join(f"    def r{n}(self): return self.rows{n} + self.r{(n + 1) % 1000}()\n" for n in range(1000))
ring += "".join(f"    def w{n}(self, rows): self.w{n + 1}(rows)\n" for n in range(1000))
ring += "    def w1000(self, rows): rows.pop(); self.rows999 = self.w0(rows)\n"
check("ring", OTHER + callers + "class P:\n" + ring, 0, "line 503  m499 may change total")

# Each of 500 callers changes what the figure reads, at the far end of a long chain from the method that clears.
touch = "    def touch(self): self.n = 1; del self.total\n    def rename(self): self.touch()\n"
tellers = "".join(f"def t{n}(c): t{n + 1}(c)\n" for n in range(2000)) + "def t2000(c): c.touch()\n"
changers = "".join(f"def f{n}(c): c.a = {n}; t0(c)\n" for n in range(500))
check("callers", FIGURE + touch + tellers + changers, 0, "(keep the line for touch)")

# These would be a million guesses. Each method gets one line, and so does each name that P.wipe changes.
names = [f"p.n{n}" for n in range(1000)]
flood = f"class C:\n    @cached_property\n    def total(self): return [({', '.join(names)}) for p in self.ps]\n"
flood += "".join(f"    def m{n}(self, p): p.wipe()\n" for n in range(1000))
check("flood", flood + f"class P:\n    def wipe(p): {' = '.join(names)} = 0\n", 0, "2,000 things weren't followed")

# With --outside: many functions and subclasses, long chains of helpers, deep loops and many unchecked changes.
heirs = "".join(f"class D{n}(C): pass\n" for n in range(19))
fixes = "".join(f"def f{n}(c: C, x):\n    c.a = x\n    if x: del c.total\n" for n in range(1000))
check("fixes", FIGURE + heirs + fixes, 1, "20,000 methods forget", "--outside")

steps = "".join(f"    def _h{n}(self, c: C): self._h{n + 1}(c)\n" for n in reversed(range(1000)))
importer = "class I:\n    def _h1000(self, c: C): c.a = 1\n" + steps + "    def run(self, c: C): self._h0(c)\n"
check("importer", FIGURE + importer, 1, "1 method forgets", "--outside")

rounds = "def f(cs: list[C]):\n" + "".join(f"{'    ' * (n + 1)}for c{n} in cs:\n" for n in range(19))
check("rounds", FIGURE + rounds + "    " * 20 + "c0.a = c18.a = 1\n", 1, "2 methods forget", "--outside")

check("strays", FIGURE + "x.a = 1\n" * 20_000, 0, "20,000 things weren't followed", "--outside")

# Many marked lines, which each subclass reaches too.
frozen = "".join(f"    def m{n}(self, x): self.a = x  # stale-ok: other, total\n" for n in range(2000))
check("frozen", FIGURE + frozen + heirs, 0, "0 clearings are unnecessary.\n2,000 lines are accepted.\n")

unreadable = "    def f(self, p): p.close()\nclass P:\n    def close(self): break\n    def r0(self): return " + "1 + " * 10_000 + "1\n"
check("unreadable", OTHER + unreadable, 0, "`any field` changes here")

check("unreadable", OTHER + unreadable, 0, "`any field` changes here", "--outside")

# Each of 200 modules takes all the names of 20 others, which take its names in turn.
for n in range(200):
    imports = "".join(f"from .m{other % 200} import *\n" for other in range(n - 10, n + 11))
    write(f"circles/m{n}.py", imports + (f"class D{n}(C):\n    def f(self, x): self.a = len(x)\n" if n else FIGURE))
check("beside", "", 1, "199 methods forget", "circles")

# A memo's argument comes down a long chain of callers.
memo = "class C:\n    def _on(self, x):\n        if self._t is None: self._t = x * 2\n        return self._t\n"
memo += "".join(f"    def _h{n}(self, x): return self._h{n + 1}(x + self.a{n})\n" for n in range(500))
memo += "    def _h500(self, x): return self._on(x)\n    def total(self): return self._h0(1)\n"
check("passed", memo + "    def f(self): self.a0 = 1\n", 1, "1 method forgets")

check("choices", FIGURE + "    def f(self, x): return " + "1 if x else " * 400 + "1\n", 2, "nested too deeply")
check("too_deep", FIGURE + "    def f(self): return " + "1 + " * 100_000 + "1\n", 2, "nested too deeply")
