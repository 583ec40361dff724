"""Finds the names that are known to hold an object of a class in the files."""
import ast
from dataclasses import dataclass

from .annotations import meaning_of
from .classes import Class, Function


@dataclass(eq=False)
class KnownName:
    function: Function
    name: str
    cls: Class

    def __str__(self):
        return name_of_check(self.function, self.name)

    def may_hold(self, family):
        return self.cls in family.lineage

    def is_for_callers(self):
        """Returns whether a caller that passes the object answers for it."""
        return self.function.is_private


def name_of_check(function, name):
    return f"{function.owner.name + '.' if function.owner else ''}{function.name}({name})"


def position_of(function):
    return function.module.file, function.node.lineno


def functions_of(project):
    """Returns each function once, in the order of the source. Of two names for one, it takes the public one."""
    by_node = {each.node: each for each in sorted(reversed(project.functions), key=lambda each: not each.is_private)}
    return sorted(by_node.values(), key=position_of)


def known_names(function, project):
    """Yields them in the order that they first appear."""
    for node in ast.iter_child_nodes(function.node.args):
        if isinstance(node, ast.arg) and node.arg != function.receiver:
            if cls := meaning_of(node.annotation, function.module, project):
                if node not in (function.node.args.vararg, function.node.args.kwarg):
                    yield KnownName(function, node.arg, cls)
