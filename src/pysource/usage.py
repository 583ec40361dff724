"""Notes the names that one function reads and changes, and the calls that it makes.

Nothing here depends on which object the function runs on, so each function is walked only once.
"""
import ast
from contextlib import contextmanager
from dataclasses import dataclass, field
from enum import Enum

from . import library
from .expressions import ExpressionWalker
from .syntax import last_name, local_names, makes_collection, parameters_of
from .values import UNKNOWN, Value, any_of

Kind = Enum("Kind", "READS CHANGES")
SUPER = "super()"


@dataclass(frozen=True)
class Parameter:
    name: str


@dataclass(frozen=True)
class Touch:
    """A read or a change of an attribute or of a module's variable."""
    node: ast.AST
    kind: Kind
    name: str
    base: object = None  # exactly what it's an attribute of, if that's a Parameter, a Class or SUPER


@dataclass(eq=False)
class Call:
    """Merely naming a function or an attribute counts, since it may be a callback or a property."""
    node: ast.AST
    target: object  # a module's Function, a Class, or an attribute's name with one of ROLES
    base: object = None  # as in a Touch
    # The Values by position or keyword. What comes before the dot is at 0, and the rest start at 1.
    arguments: dict = field(default_factory=dict)


def _named(name):
    return Value(None, frozenset({(name, 0)}))


def _holders(value):
    return [name for name, depth in value.parts if depth == 0]


class Usage(ExpressionWalker):
    """A Value's parts are the names that it's known by. The steps are thrown away."""

    def __init__(self, function, project):
        super().__init__(None, function, {})
        self.project = project
        self.touches = set()
        self.calls = {}  # by the node and the target
        self.variables = set()  # the local names
        self.run_body(function.node, {name: Value(Parameter(name)) for name in function.parameters})

    def run_body(self, node, bound):
        outer, own = self.variables, local_names(node) - self.function.global_names
        self.variables = outer | own
        with self.locals.hiding(own):
            for name in own:
                self.locals.bind(name, bound.get(name, UNKNOWN))
            self.evaluate(node.body) if isinstance(node, ast.Lambda) else self.run(node.body)
        self.variables = outer

    def touch(self, node, kind, name, base=UNKNOWN):
        self.touches.add(Touch(node, kind, name, base.exactly))

    def mutate(self, node, value):
        for name in _holders(value):
            self.touch(node, Kind.CHANGES, name)

    def call(self, node, target, base=UNKNOWN, arguments=None):
        call = self.calls.setdefault((node, target, base.exactly), Call(node, target, base.exactly))
        for key, value in ({0: base} | (arguments or {})).items():
            call.arguments[key] = call.arguments.get(key, value).merge(value)
        return UNKNOWN
