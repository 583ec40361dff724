"""What's known about the value of an expression, and of each local variable."""
from contextlib import contextmanager
from dataclasses import dataclass

from .classes import Function


@dataclass(frozen=True)
class Owner:
    """The object whose methods are being followed, or its class."""
    is_instance: bool


@dataclass(frozen=True)
class Method:
    function: Function
    owner: Owner


@dataclass(frozen=True)
class Value:
    exactly: object = None  # one of the classes above, if it's sure to be that

    def merge(self, other):
        """Returns a value that may be either of the two."""
        return Value(self.exactly if self.exactly == other.exactly else None)


UNKNOWN = Value()
SELF = Value(Owner(is_instance=True))
TYPE = Value(Owner(is_instance=False))


class Locals:
    def __init__(self, values):
        self.values = dict(values)
        self._assignments = []

    def bind(self, name, value):
        self.values[name] = value
        self._assignments.append((name, value))

    @contextmanager
    def maybe(self):
        """Surrounds code that may be skipped, or left at any point. A variable may then hold what
        it held before, or anything that the code assigned to it."""
        before, start = dict(self.values), len(self._assignments)
        yield
        for name, value in self._assignments[start:]:
            before[name] = before.get(name, value).merge(value)
        self.values = before
