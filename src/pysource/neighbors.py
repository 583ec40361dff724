"""A rough picture of the other objects that a field may hold.

Python doesn't say what class `self.plan` is, so this goes by the names of the methods and fields of
all the classes in the files.
"""
import ast
from collections import defaultdict

from .call_graph import reachable_from
from .library import MUTATORS


class Neighbors:
    def __init__(self, families):
        """`families` has pairs of a Family and its figures."""
        self._changes_itself = defaultdict(set)  # by a method's name, the answer for each such method
        self._changers = {}
        for family, figures in families:
            self._add(family, {sign.slot.attribute for figure in figures for sign in figure.signs})

    def is_mutator(self, name):
        return self._changes_itself.get(name) == {True} and not any(hasattr(kind, name) for kind in (str, dict))

    def is_harmless(self, name):
        return self._changes_itself.get(name) == {False}

    def changer_of(self, name):
        """Returns a method that changes the field of this name, or one that the method of this name reads."""
        return self._changers.get(name)

    def _add(self, family, stores):
        functions = {name: f for (name, role), f in family.members.items() if role == "get" and not f.is_constructor}
        uses = {name: function.once(_used_fields) for name, function in functions.items()}
        changes = {name: function.once(_changed_fields) - stores for name, function in functions.items()}
        changers = {field: f"{f.owner.name}.{name}" for name, f in functions.items() for field in changes[name]}
        self._changers |= changers
        for name in functions:
            behind = reachable_from(name, uses)
            self._changes_itself[name].add(any(changes.get(each) for each in behind))
            if changed := sorted(behind & changers.keys()):
                self._changers[name] = changers[changed[0]]


def _used_fields(function):
    return _fields_at(function.attributes, function)


def _changed_fields(function):
    targets = [node for node in function.nodes if isinstance(getattr(node, "ctx", None), (ast.Store, ast.Del))]
    return _fields_at(targets + [node.value for node in function.attributes if node.attr in MUTATORS], function)


def _fields_at(nodes, function):
    """Returns the fields at the roots of expressions such as `self.rows[0].end`."""
    fields = set()
    for node in nodes:
        while isinstance(node, (ast.Attribute, ast.Subscript)):
            if isinstance(node, ast.Attribute) and getattr(node.value, "id", None) in function.positional[:1]:
                fields.add(node.attr)
            node = node.value
    return fields - {"__dict__"}
