"""Keeps the number of closures small.

Each walk of a function makes a new version of the closures in it. A loop with `f = wrap(f)` would do that for
ever, and a chain of wrappers could double them at each link. So past the first few, the versions are merged
into one closure, which may do whatever any of them does.
"""
from collections import defaultdict
from contextlib import contextmanager

from .values import Closure, any_of

MAX_EXACT = 3


def _shape_of(value):
    """Returns all that's known of a value, but for which versions its closures are."""
    if not value.callables:
        return value
    return value.parts, frozenset(each.function if isinstance(each, Closure) else each for each in value.callables)


class MergedScope:
    """Takes the place of the Locals around several versions of a closure."""

    def __init__(self, rank):
        self.rank = rank
        self.scopes = {}  # in order, with no values
        self.seen = None  # its values when they were first looked at in this generation

    @property
    def values(self):
        values = self.merged()
        self.seen = self.seen or values
        return values

    def merged(self):
        values = defaultdict(list)
        for name, value in dict.fromkeys(each for scope in self.scopes for each in scope.values.items()):
            values[name].append(value)
        return {name: any_of(each) for name, each in values.items()}

    def take_in(self, parts):
        for scope in self.scopes:
            scope.take_in(parts)


class Versions:
    def __init__(self):
        # This goes up when a merged closure that's been followed may do more, which outdates the routines so far.
        self.generation = 0
        self.is_settling = False
        self._added_to = set()  # the MergedScopes that may have grown
        self._exact, self._merged = defaultdict(list), {}

    def start_again(self):
        """Keeps the closures of the next walk of a function apart from those of the last."""
        self._exact, self._merged = defaultdict(list), {}

    def scope_for(self, function, scope, start, origin):
        """Returns the scope of a closure that's made in a walk which had the variables `start`. Only those that
        come from the same `origin`, which is a call in the method that's being checked, are merged."""
        key = origin, function, tuple((name, _shape_of(value)) for name, value in start.items())
        exact = self._exact[key]
        if scope not in exact and len(exact) < MAX_EXACT:
            exact.append(scope)
        if scope in exact:
            return scope
        merged = self._merged.setdefault(key, MergedScope(scope.rank))
        merged.scopes[scope] = None
        self._added_to.add(merged)
        return merged

    def settled(self, follow_call):
        """Follows a method's call until no merged closure has grown since it was run. Starting again as soon as one
        grew would take far longer, so the calls inside it are just followed once each time."""
        with self.settling(True):
            before = None
            while before != self.generation:
                before, routine = self.generation, follow_call()
                added_to, self._added_to = self._added_to, set()
                if any(each.seen and each.seen != each.merged() for each in added_to):
                    self.generation += 1
                    for each in self._merged.values():
                        each.seen = None
        return routine

    @contextmanager
    def settling(self, is_settling):
        outer, self.is_settling = self.is_settling, is_settling
        try:
            yield
        finally:
            self.is_settling = outer
