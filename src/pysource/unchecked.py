"""Finds the changes to fields that are written on neither `self` nor a known name, in all the code."""
import ast
from collections import defaultdict
from dataclasses import replace
from functools import partial

from .classes import Function
from .hidden_names import AllMentions
from .library import BUILTIN_METHODS
from .mentions import ANY_FIELD, Call, Kind, Reach, selected
from .sharing import Sharing
from .syntax import FUNCTIONS
from .values import UNKNOWN, Constant, Value


class Changes(AllMentions):
    """Here a Part `is_on_self` if it's written on a known name, too."""

    def __init__(self, function, project, known, apart):
        self.known = known  # the nodes that are known names
        self.apart = apart  # those of the functions that are walked on their own
        super().__init__(function, project)

    def is_self(self, value):
        return value.source in self.known or super().is_self(value)

    def refer(self, node):
        return replace(super().refer(node), source=node)

    def call(self, node, target, base=UNKNOWN, arguments=None, is_implied=False):
        parts = super().call(node, target, base, arguments, is_implied).parts
        return Value(None, frozenset((part._replace(is_on_self=self.is_self(base)), depth) for part, depth in parts))

    def run_FunctionDef(self, node):
        if node not in self.apart:
            super().run_FunctionDef(node)

    run_AsyncFunctionDef = run_FunctionDef

    def delete_by_key(self, node, base, key):
        """A computed name that's removed is nearly always a figure's."""
        if isinstance(key.exactly, Constant):
            super().delete_by_key(node, base, key)

    # A module's variable isn't a field.

    def evaluate_Name(self, node, is_read=True):
        value = super().evaluate_Name(node, is_read)
        return value if node.id in self.locals.values else Value(value.exactly)

    def assign(self, target, value):
        if not (isinstance(target, ast.Name) and target.id in self.globals):
            super().assign(target, value)

    def call_library(self, node, name, receiver, arguments, keywords):
        return UNKNOWN if name == "globals" else super().call_library(node, name, receiver, arguments, keywords)


def _top_level(module):
    """Returns the code of a module and of its classes that's outside their functions, as a Function."""
    [node] = ast.parse("def top_level(): pass").body
    bodies = [module.body, *(cls.node.body for cls in module.classes)]
    node.body = [each for body in bodies for each in body if not isinstance(each, (*FUNCTIONS, ast.ClassDef))]
    return Function(node, module)


def _is_builtin(call):
    """A call of `add` or `get` is seldom of a method in the files that has that name."""
    return isinstance(call.target, tuple) and call.target[0] in BUILTIN_METHODS


class Unchecked:
    def __init__(self, project, functions, known_nodes, neighbors):
        self._project, self._neighbors = project, neighbors
        apart = {function.node for function in functions}
        self._sharing = Sharing(project, partial(Changes, known=known_nodes, apart=apart))
        self._results = {}
        self.lines = defaultdict(set)  # by a field's name or ANY_FIELD, pairs of a file and a line
        for function in [*functions, *map(_top_level, project.modules)]:
            for touch in self._sharing.mentions_in(function).touches:
                if touch.kind == Kind.CHANGES and not touch.part.is_on_self and self._counts(touch):
                    for name in self._names_of(touch.part):
                        self.lines[name].add((function.module.file, touch.node.lineno))

    def _counts(self, touch):
        """Returns whether a change that a callee makes is one to the field that it's given or called on."""
        if not touch.via:
            return True
        call, passed = touch.via
        if passed.reach == Reach.NAMED or _is_builtin(call):  # A computed name is listed where it's used.
            return False
        return 0 not in passed.source or (isinstance(call.target, tuple) and self._neighbors.is_mutator(call.target[0]))

    def _names_of(self, part):
        if part.reach == Reach.NAMED:
            return [ANY_FIELD]
        if isinstance(call := part.source, Call) and part.reach != Reach.ATTRIBUTES and not _is_builtin(call):
            return self._returned(call.target, part.reach)
        return [part.source] if isinstance(part.source, str) else []

    def _returned(self, target, reach):
        """Returns the fields that the target's result may be, or may have inside it."""
        if (target, reach) not in self._results:
            self._results[target, reach] = []  # This ends a recursion.
            results = [self._sharing.mentions_in(each).result for each in self._project.functions_for(target)]
            parts = (part for result in results for part in selected(result, reach) if part.reach != Reach.ATTRIBUTES)
            self._results[target, reach] = {name for part in parts for name in self._names_of(part)}
        return self._results[target, reach]
