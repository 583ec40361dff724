"""Keeps the number of closures small.

Each walk of a function makes a new version of the closures in it. A loop with `f = wrap(f)` would do that for
ever, and a chain of wrappers could double them at each link. So past the first few, the versions are merged
into one closure, which may do whatever any of them does.
"""
from collections import defaultdict
from contextlib import contextmanager

from .managers import ManagerWalker
from .values import Closure, Value, any_of

MAX_EXACT = 3


def _shape_of(value):
    """Returns all that's known of a value, but for which versions its closures are."""
    if not value.callables:
        return value
    return value.parts, frozenset(each.function if isinstance(each, Closure) else each for each in value.callables)


def _merged(tables):
    values = defaultdict(list)
    for key, value in dict.fromkeys(each for table in tables for each in table.items()):
        values[key].append(value)
    return {key: any_of(each) for key, each in values.items()}


class MergedScope:
    """Takes the place of the Locals around several versions of a closure."""

    def __init__(self, rank):
        self.rank = rank
        self.scopes = {}  # in order, with no values
        self.seen = None  # its snapshot when it was first looked at in this generation

    @property
    def values(self):
        self._note_look()
        return _merged(scope.values for scope in self.scopes)

    @property
    def function_defaults(self):
        self._note_look()
        return _merged(scope.function_defaults for scope in self.scopes)

    def _note_look(self):
        self.seen = self.seen or self._snapshot()

    def _snapshot(self):
        return _merged(scope.snapshot() for scope in self.scopes)

    def has_grown(self):
        return bool(self.seen) and self.seen != self._snapshot()

    def take_in(self, parts):
        for scope in self.scopes:
            scope.take_in(parts)


class Versions:
    def __init__(self):
        # This goes up when a merged closure that's been followed may do more, which outdates the routines so far.
        self.generation = 0
        self._is_in_call = False  # true inside a call that `until_stable` may follow again
        self._added_to = set()  # the MergedScopes that may have grown
        self._exact, self._merged = defaultdict(list), {}

    def start_again(self):
        """Keeps the closures of the next walk of a function apart from those of the last."""
        self._exact, self._merged = defaultdict(list), {}

    def scope_for(self, key, scope):
        """Returns the scope that a new version of a closure gets. Only those that have the same key are merged."""
        exact = self._exact[key]
        if scope not in exact and len(exact) < MAX_EXACT:
            exact.append(scope)
        if scope in exact:
            return scope
        merged = self._merged.setdefault(key, MergedScope(scope.rank))
        merged.scopes[scope] = None
        self._added_to.add(merged)
        return merged

    def until_stable(self, walk):
        """Wraps `walk`, so that it follows a method's call until no merged closure has grown since it was run.
        Starting again as soon as one grew would take far longer, so the calls inside it are just followed once each
        time. Those get `walk` itself, and so take no more of Python's stack."""
        def repeated(*arguments):
            with self._setting_is_in_call(True):
                before = None
                while before != self.generation:
                    before, routine = self.generation, walk(*arguments)
                    self._note_growth()
            return routine

        return walk if self._is_in_call else repeated

    def _note_growth(self):
        added_to, self._added_to = self._added_to, set()
        if any(each.has_grown() for each in added_to):
            self.generation += 1
            for each in self._merged.values():
                each.seen = None

    def new_entry(self):
        """Surrounds the walk of a method or a callback. That may be come upon inside some other call, but it's only
        walked once, so each of its own calls has to be followed until it's stable."""
        return self._setting_is_in_call(False)

    @contextmanager
    def _setting_is_in_call(self, is_in_call):
        outer, self._is_in_call = self._is_in_call, is_in_call
        try:
            yield
        finally:
            self._is_in_call = outer


class VersionWalker(ManagerWalker):
    def __init__(self, tracer, function, bound):
        super().__init__(tracer, function, bound)
        self._start = bound
        self._origin = tracer.call_graph.outermost_call()  # the call that led here, in the method that's being checked
        self._made_in = {}  # by a loop's node, the functions that it's been seen to put in each variable or default

    def scope_for(self, function):
        """Returns the scope of a closure that's made here. The checked method's own closures are made just once.
        Others are merged with those that come from the same call in it, and from a walk that started alike."""
        if not self._origin:
            return self.locals
        start = tuple((name, _shape_of(value)) for name, value in self._start.items())
        return self.tracer.versions.scope_for((self._origin, function, type(self), start), self.locals)

    def knowledge(self):
        return super().knowledge(), self.tracer.versions.generation

    def repeat(self, node, go_round, finish):
        """A loop inside another starts with the closures that it made last time, or their rounds would multiply."""
        made = self._made_in.setdefault(node, {})
        if made:
            self.locals.revise(lambda key, value: value.merge(Value(callables=made[key])) if key in made else value)
        before = self.locals.snapshot()

        def note_and_finish():
            after = self.locals.snapshot()
            for key, value in before.items():
                if added := after.get(key, value).callables - value.callables:
                    made[key] = added.union(made.get(key, ()))
            finish()

        super().repeat(node, go_round, note_and_finish)

    def write_out_loop(self, target, values, body, finish):
        def own_round():
            self._made_in = {}
            body()

        super().write_out_loop(target, values, own_round, finish)
