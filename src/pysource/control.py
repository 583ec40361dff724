"""Turns Python's control flow into steps. What each expression means is left to a subclass."""
import ast
from contextlib import contextmanager

from stet import Action, Ending, Handler, Jump, Place, Step

from .syntax import last_name, quoted
from .values import SELF, UNKNOWN, Constant, Items, Locals

# Steps that are nested much more deeply can't be passed to Stet.
MAX_DEPTH = 250


def _is_worth_a_round(value):
    """A loop over names, stores or methods is written out, so that each round knows which it has."""
    if isinstance(value.exactly, Constant):
        return isinstance(value.exactly.value, str) and value.exactly.value.isidentifier()
    return value.exactly is not None and not isinstance(value.exactly, Items)


class ControlWalker:
    def __init__(self, tracer, function, bound):
        self.tracer = tracer
        self.function = function
        self.locals = Locals(bound, function.shared_names)
        self.steps = []
        self.depth = 0
        self.results = []  # the values that it returns
        self.loops = []  # the labels for `break` and `continue`
        self.handling = []  # the exception that a bare `raise` would raise again
        self.caught = []  # the exceptions that the handlers around this code name
        self.failure_count = 0  # how many places so far may raise an exception
        self.is_quiet = False  # leaves out the remarks

    def place(self, node):
        return Place(self.function.module.file, node.lineno)

    def act(self, node, action):
        self.steps.append(Step.act(self.place(node), action))

    def remark(self, node, text):
        if not self.is_quiet:
            self.act(node, Action.remark(text))

    def leave(self, label):
        self.steps.append(Step.jump(Jump.leaves_block(label)))

    def end(self, node, ending):
        self.steps.append(Step.jump(Jump.ends(self.place(node), ending)))

    @contextmanager
    def recording(self):
        """Collects the steps of code that may not run to its end, and adds them to nothing."""
        if self.depth == MAX_DEPTH:
            raise RecursionError
        outer, self.steps = self.steps, []
        self.depth += 1
        with self.locals.maybe():
            yield self.steps
        self.depth -= 1
        self.steps = outer

    @contextmanager
    def block(self):
        label = self.tracer.draft.new_label()
        with self.recording() as steps:
            yield label
        self.steps.append(Step.block(label, steps))

    @contextmanager
    def optional(self):
        with self.recording() as steps:
            yield
        self.steps.append(Step.choice([[], steps]))

    def may_fail(self, node):
        self.failure_count += 1
        with self.optional():
            self.act(node, Action.remark(f"{quoted(node)} raises an exception"))
            self.end(self.function.node, Ending.breaks_down)

    def require(self, test, wanted, otherwise):
        """Goes on if the test comes out as wanted, and leaves the block `otherwise` if not."""
        match test:
            case ast.UnaryOp(op=ast.Not()):
                self.require(test.operand, not wanted, otherwise)
            case ast.BoolOp() if isinstance(test.op, ast.And) == wanted:
                for operand in test.values:
                    self.require(operand, wanted, otherwise)
            case ast.BoolOp():
                with self.block() as decided:
                    for operand in test.values[:-1]:
                        self.require(operand, not wanted, decided)
                    self.require(test.values[-1], wanted, otherwise)
            case _:
                branches = []
                for outcome, findings in self.outcomes(test).items():
                    with self.recording() as steps:
                        self.remark(test, f"{quoted(test)} is {str(outcome).lower()}")
                        for action in findings:
                            self.act(test, action)
                        if outcome != wanted:
                            self.leave(otherwise)
                    branches.append(steps)
                self.steps.append(Step.choice(branches))

    def branch(self, test, if_true, if_false):
        with self.block() as done:
            with self.block() as skip:
                self.require(test, True, skip)
                if_true()
                self.leave(done)
            if_false()

    def repeat(self, node, go_round, finish):
        """`go_round` adds one round, and is given a label by which to end the loop."""
        with self.block() as broken:
            with self.block() as finished:
                # A round may see what the one before assigned, so go on until nothing is new.
                before = None
                while before != (now := self.knowledge()):
                    before = now
                    with self.recording() as steps, self.round(broken):
                        go_round(finished)
                self.steps.append(Step.repeat(steps))
            finish()

    def knowledge(self):
        return self.locals.snapshot()

    @contextmanager
    def round(self, broken):
        with self.block() as continued:
            self.loops.append((broken, continued))
            yield
            self.loops.pop()

    def for_each(self, target, iterable, body, finish):
        collection = self.evaluate(iterable)
        if isinstance(collection.exactly, Items):
            values = collection.exactly.values
            if SELF in values or all(map(_is_worth_a_round, values)):
                return self.write_out_loop(target, values, body, finish)
        item = self.item_of(iterable, collection)

        def go_round(finished):
            with self.optional():
                self.remark(iterable, f"finds no more in {quoted(iterable)}")
                self.leave(finished)
            self.remark(iterable, f"takes an item from {quoted(iterable)}")
            self.assign(target, item)
            body()

        self.repeat(iterable, go_round, finish)

    def write_out_loop(self, target, values, body, finish):
        with self.block() as broken:
            for value in values:
                with self.round(broken):
                    self.assign(target, value)
                    body()
            finish()

    def run(self, statements):
        for statement in statements:
            getattr(self, f"run_{type(statement).__name__}", self.run_other)(statement)

    def run_other(self, node):
        """Imports, declarations and nested classes do nothing to the object."""

    def known_truth(self, test):
        """Returns how a plain test of a variable comes out, or None if that isn't known."""
        match test:
            case ast.UnaryOp(op=ast.Not()):
                return {True: False, False: True}.get(self.known_truth(test.operand))
            case ast.Name():
                known = self.locals.get(test.id).exactly
                return bool(known.values) if isinstance(known, Items) else None
        return None

    def run_If(self, node):
        if (truth := self.known_truth(node.test)) is not None:
            return self.run(node.body if truth else node.orelse)
        with self.block() as done:
            rest = [node]
            # The steps of an `elif` come after those of its `if`, so a long chain isn't deep.
            while len(rest) == 1 and isinstance(rest[0], ast.If):
                with self.block() as skip:
                    self.require(rest[0].test, True, skip)
                    self.run(rest[0].body)
                    self.leave(done)
                rest = rest[0].orelse
            self.run(rest)

    def run_While(self, node):
        def go_round(finished):
            self.require(node.test, True, finished)
            self.run(node.body)

        self.repeat(node, go_round, lambda: self.run(node.orelse))

    def run_For(self, node):
        self.for_each(node.target, node.iter, lambda: self.run(node.body), lambda: self.run(node.orelse))

    run_AsyncFor = run_For

    def run_Break(self, node):
        self.leave_round(node, "break")

    def run_Continue(self, node):
        self.leave_round(node, "continue")

    def leave_round(self, node, keyword):
        if not self.loops:
            raise SyntaxError(f"'{keyword}' outside a loop")
        self.remark(node, f"`{keyword}`")
        self.exit(node, keyword)

    def run_Return(self, node):
        if node.value:
            self.results.append(self.evaluate(node.value))
        self.exit(node, "return")

    def exit(self, node, keyword):
        if keyword == "return":
            self.end(node, Ending.returns)
        else:
            self.leave(self.loops[-1][keyword == "continue"])

    def run_Raise(self, node):
        for part in filter(None, (node.exc, node.cause)):
            self.evaluate_raised(part)
        name = last_name(node.exc) if node.exc else "".join(self.handling[-1:])
        if name == "NotImplementedError":
            # This stands for a subclass's code, which may well return.
            self.end(node, Ending.returns)
        else:
            self.throw(node, name or "an exception")

    def evaluate_raised(self, node):
        """Making an exception isn't taken to fail, or to read all that it's given. A helper may make one."""
        is_helper = isinstance(node, ast.Call) and last_name(getattr(node.func, "value", None)) in self.locals.values
        self.evaluate_all([node] if is_helper else ast.iter_child_nodes(node))

    def throw(self, node, name):
        self.failure_count += 1
        self.act(node, Action.remark(f"raises {name}"))
        self.end(node, Ending.raises(name))

    def run_Assert(self, node):
        self.branch(node.test, lambda: None, lambda: self.throw(node, "AssertionError"))

    def run_Try(self, node):
        with self.recording() as steps, self.block() as handled:
            body = self.protected(node.body[0], [each.type for each in node.handlers], lambda: self.run(node.body))
            self.steps.append(Step.attempt(body, [self.handler(each, handled) for each in node.handlers]))
            self.run(node.orelse)
        with self.recording() as cleanup:
            self.run(node.finalbody)
        self.steps.append(Step.finally_(steps, cleanup))

    run_TryStar = run_Try

    def protected(self, first, types, run_body):
        """Returns the steps of code whose exceptions of these types are caught."""
        outer, failures = self.caught, self.failure_count
        self.caught = outer + [last_name(name) for each in types for name in getattr(each, "elts", [each])]
        with self.recording() as body:
            run_body()
        self.caught = outer

        # Whoever wrote the handler knew of some way to get there, even if it's not a call.
        with self.recording() as opening:
            if types and failures == self.failure_count:
                self.may_fail(first)
        return opening + body

    def handler(self, node, handled):
        types = getattr(node.type, "elts", [node.type])
        names = [last_name(each) for each in types] if node.type else ["Exception"]
        with self.recording() as steps:
            self.act(node, Action.remark("catches it"))
            self.handling.append(names[0] if len(names) == 1 else "")
            self.run(node.body)
            self.handling.pop()
            self.leave(handled)
        return self.catching(names, steps)

    def catching(self, names, steps):
        return Handler(names, "Exception" in names or "BaseException" in names, steps)

    def run_With(self, node, entered=0):
        if entered == len(node.items):
            return self.run(node.body)
        manager, target = node.items[entered].context_expr, node.items[entered].optional_vars

        def body(value=UNKNOWN):
            if target:
                self.assign(target, value)
            self.run_With(node, entered + 1)

        if isinstance(manager, ast.Call) and self.function.module.original_name(manager) == "suppress":
            steps = self.protected(node.body[0], manager.args, body)
            caught = [Step.act(self.place(node), Action.remark("suppresses it"))]
            self.steps.append(Step.attempt(steps, [self.catching(list(map(last_name, manager.args)), caught)]))
        else:
            self.enter(manager, body)

    run_AsyncWith = run_With

    def run_Match(self, node):
        subject = self.evaluate(node.subject)
        with self.block() as done:
            for case in node.cases:
                with self.block() as next_case:
                    if not (isinstance(case.pattern, ast.MatchAs) and case.pattern.pattern is None):
                        with self.optional():
                            self.remark(case.pattern, f"{quoted(case.pattern)} doesn't match")
                            self.leave(next_case)
                    self.remark(case.pattern, f"{quoted(case.pattern)} matches")
                    self.capture(case.pattern, subject)
                    if case.guard:
                        self.require(case.guard, True, next_case)
                    self.run(case.body)
                    self.leave(done)
