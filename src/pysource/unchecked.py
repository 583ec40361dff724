"""Finds the changes to fields that are written on neither `self` nor a known name, in all the code."""
import ast
from collections import defaultdict
from dataclasses import replace
from functools import partial

from .classes import Class, Function
from .hidden_names import AllMentions
from .mentions import ANY_FIELD, Kind, Reach
from .sharing import Sharing
from .syntax import FUNCTIONS
from .values import UNKNOWN, Constant, Value


class Changes(AllMentions):
    """Here a Part `is_on_self` if it's written on a known name, too."""

    def __init__(self, function, project, known, apart, neighbors):
        self.known = known  # the nodes that are known names
        self.apart = apart  # those of the functions that are walked on their own
        self.neighbors = neighbors
        super().__init__(function, project)

    def is_self(self, value):
        return value.source in self.known or super().is_self(value)

    def refer(self, node):
        return replace(super().refer(node), source=node)

    def call(self, node, target, base=UNKNOWN, arguments=None, is_implied=False):
        """A change is only listed if it's plain, so a call isn't followed to any method that has the same name."""
        if isinstance(target, tuple) and self.is_receiver(base):
            target = self.project.family_of(self.function.owner).lookup(*target)
        elif isinstance(target, tuple) and isinstance(base.exactly, Class):
            method = self.project.family_of(base.exactly).lookup(*target)
            target = method if method and method.is_for_class else None
        return super().call(node, target, base, arguments, is_implied) if isinstance(target, Function) else UNKNOWN

    def call_library(self, node, name, receiver, arguments, keywords):
        if self.neighbors.is_mutator(name):
            self.mutate(node, receiver)
        if name == "globals":
            return UNKNOWN
        return super().call_library(node, name, receiver, arguments, keywords)

    def computed(self, node, kind, base, key):
        super().computed(node, kind, base, key)
        return UNKNOWN

    def run_FunctionDef(self, node):
        if node not in self.apart:
            super().run_FunctionDef(node)

    run_AsyncFunctionDef = run_FunctionDef

    def delete_by_key(self, node, base, key):
        """A computed name that's removed is nearly always a figure's."""
        if isinstance(key.exactly, Constant):
            super().delete_by_key(node, base, key)

    # A module's variable isn't a field.

    def evaluate_Name(self, node, is_read=True):
        value = super().evaluate_Name(node, is_read)
        return value if node.id in self.locals.values else Value(value.exactly)

    def assign(self, target, value):
        if not (isinstance(target, ast.Name) and target.id in self.globals):
            super().assign(target, value)


def _top_level(module):
    """Returns the code of a module and of its classes that's outside their functions, as a Function."""
    [node] = ast.parse("def top_level(): pass").body
    bodies = [module.body, *(cls.node.body for cls in module.classes)]
    node.body = [each for body in bodies for each in body if not isinstance(each, (*FUNCTIONS, ast.ClassDef))]
    return Function(node, module)


def unchecked_changes(project, functions, known, neighbors):
    """Returns the pairs of a file and a line that change each field, by its name or ANY_FIELD. `known` has the
    nodes that are known names."""
    apart = {function.node for function in functions}
    sharing = Sharing(project, partial(Changes, known=known, apart=apart, neighbors=neighbors))
    lines = defaultdict(set)
    for function in [*functions, *map(_top_level, project.modules)]:
        for node, kind, part, _, via in sharing.mentions_in(function).touches:
            name = ANY_FIELD if part.reach == Reach.NAMED else part.source
            # A computed name is listed where it's used, and not where it's passed.
            is_passed_name = via and (via[1].reach == Reach.NAMED or name == ANY_FIELD)
            if kind == Kind.CHANGES and isinstance(name, str) and not part.is_on_self and not is_passed_name:
                lines[name].add((function.module.file, node.lineno))
    return lines
