"""Follows the objects that a known name holds, one after another. Each of them is the object in its turn."""
import ast
from contextlib import contextmanager, nullcontext

from stet import Action, Step

from .calls import has_something
from .hosts import HostWalker
from .origins import alternatives_of
from .syntax import names_in, pairs_of, walk
from .values import SELF, UNKNOWN, Closure, Method, Namespace, Owner, Slot, Value, constant_of


class HoldingWalker(HostWalker):
    name = None  # the known name, in the function that's being checked
    may_hold = False  # true if it's the function's own variable, and ever holds an object of this class
    taken = {}  # the Origins of what it may be given, by each node that assigns to it

    def hold(self, holding):
        self.name, self.taken = holding.name, holding.taken
        fits = any(each.fits(self.tracer.family) for each in holding.origins())
        self.may_hold = fits and not holding.is_in_comprehension
        if self.start_with(self.function.node, holding.given):
            self.locals.bind(self.name, SELF)

    def start_with(self, node, origins):
        """Forgets what's known of the figures. Returns false if there's then no object of this class."""
        for figure in self.tracer.figures:
            self.act(node, Action.finds_empty(figure.index))
        branches = []
        for call in dict.fromkeys(each.made_by for each in origins if each.fits(self.tracer.family)):
            with self.recording() as steps:
                if call:
                    self.construct(call)
                else:
                    self.act(node, Action.may_remember)
            branches.append(steps)
        if branches:
            self.steps.append(Step.choice(branches))
        return bool(branches)

    def construct(self, call):
        """The arguments have been worked out already, and only the constants among them matter here."""
        is_spread = any(isinstance(each, ast.Starred) for each in call.args)
        arguments = [] if is_spread else [constant_of(each) for each in call.args]
        keywords = {each.arg: constant_of(each.value) for each in call.keywords}
        if is_spread:
            keywords[None] = UNKNOWN
        lookup = self.tracer.family.lookup
        if start := lookup("__init__"):
            self.call_method(call, Method(start, SELF.exactly), arguments, keywords)
        # A dataclass's own __init__ calls this, and takes the place of any that's inherited.
        if finish := lookup("__post_init__") or lookup("__attrs_post_init__"):
            with self.optional() if start else nullcontext():
                self.call_method(call, Method(finish, SELF.exactly), [], {None: UNKNOWN})

    def take(self, node, value=UNKNOWN):
        self.act(node, Action.lets_go(self.name))
        self.locals.revise(lambda _, before: self.left_of(before))
        self.locals.bind(self.name, SELF if self.start_with(node, self.taken[node]) else self.left_of(value))

    def left_of(self, value):
        """Returns what's still known of a value once the object that it may lead to has been let go of."""
        def is_apart(callee):
            if isinstance(callee, Closure):
                return callee.scope is self.locals and not callee.defaults
            return not isinstance(callee.owner, Owner)

        callables = frozenset(filter(is_apart, value.callables))
        is_tied = value.parts or callables != value.callables or isinstance(value.exactly, (Namespace, Slot))
        return Value(callables=callables) if is_tied else value

    @contextmanager
    def recording(self):
        with super().recording() as steps:
            yield steps
        # Wherever the name may hold the object, it's taken to. On the other paths, no figure is remembered.
        if self.name and SELF.parts <= self.locals.get(self.name).parts:
            self.locals.values[self.name] = SELF

    def hand_over(self, value):
        """A closure that's kept may run when the name holds an object, even if it holds none yet."""
        before = self.locals.values
        if value.callables and self.may_hold:
            self.locals.values = before | {self.name: SELF}
        super().hand_over(value)
        self.locals.values = before

    def is_assigned_in(self, nodes):
        return bool(self.taken) and any(each in self.taken for node in nodes for each in walk(node))

    def assign(self, target, value):
        if target in self.taken:
            return self.take(target, value)
        # In `m, last = other, m`, the second name gets the object that's been let go of.
        is_swap = isinstance(target, (ast.Tuple, ast.List)) and self.is_assigned_in([target])
        super().assign(target, self.left_of(value) if is_swap else value)

    def share(self, targets, value):
        """If the known name was among an assignment's targets, then other names in it may hold the object too."""
        if not self.taken or self.locals.get(self.name) != SELF:
            return
        sources = [each for target in targets for part, each in pairs_of(target, value).items() if part in self.taken]
        sure = [*targets, value] if value in sources else []
        for each in [*sure, *(one for source in sources for one in alternatives_of(source))]:
            if isinstance(each, ast.Name) and each.id in self.locals.values:
                self.locals.bind(each.id, SELF if each in sure else SELF.merge(self.locals.get(each.id)))

    def run_Assign(self, node):
        super().run_Assign(node)
        self.share(node.targets, node.value)

    def run_AnnAssign(self, node):
        super().run_AnnAssign(node)
        self.share([node.target], node.value)

    def evaluate_NamedExpr(self, node):
        value = super().evaluate_NamedExpr(node)
        self.share([node.target], node.value)
        return self.locals.get(self.name) if node.target in self.taken else value

    def capture(self, pattern, subject):
        super().capture(pattern, subject)
        for node in filter(self.taken.__contains__, walk(pattern)):
            self.take(node)

    def for_each(self, target, iterable, body, finish):
        if not self.is_assigned_in([target]):
            return super().for_each(target, iterable, body, finish)

        def go_round():
            with self.block() as continued:
                self.loops[-1] = self.loops[-1][0], continued
                body()
            # After the last round, the name still holds an object, of which nothing is known.
            self.take(next(each for each in walk(target) if each in self.taken))

        super().for_each(target, iterable, go_round, finish)

    def run_With(self, node, entered=0):
        managers = (self.locals.get(name) for each in node.items for name in names_in(each.context_expr))
        if entered or not (self.is_assigned_in(node.body) and has_something(managers)):
            return super().run_With(node, entered)
        # The manager has the earlier object, so it can't be counted on to clear the next one.
        with self.recording() as managed:
            super().run_With(node)
        with self.recording() as bare:
            self.run(node.body)
        self.steps.append(Step.choice([managed, bare]))
