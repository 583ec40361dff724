"""Works out which objects a variable may be given, from annotations."""
import ast
from typing import NamedTuple

from .annotations import is_none, meaning_of
from .classes import Class


class Origin(NamedTuple):
    """An object of this class, or of a subclass."""
    cls: Class

    def fits(self, family):
        return self.cls in family.lineage


class Holding(NamedTuple):
    """The Origins of all that a known variable may hold."""
    name: str
    given: list  # as a parameter
    taken: dict  # by each node that assigns to it

    def origins(self):
        return [*self.given, *(each for origins in self.taken.values() for each in origins)]


def _alternatives(node):
    """Returns the expressions that may give the value, besides None."""
    match node:
        case ast.IfExp():
            return _alternatives(node.body) + _alternatives(node.orelse)
        case ast.BoolOp(op=ast.Or()):
            return [each for value in node.values for each in _alternatives(value)]
        case ast.NamedExpr() | ast.Await():
            return _alternatives(node.value)
    return [] if is_none(node) else [node]


class Origins:
    def __init__(self, project):
        self.project = project
        self._holdings = {}

    def holding_of(self, variable):
        """Returns None unless the variable is known to hold a class in the files."""
        if variable not in self._holdings:
            self._holdings[variable] = self._work_out(variable)
        return self._holdings[variable]

    def _work_out(self, variable):
        function = variable.scope.function
        if not function or variable.name in function.shared_names or self.class_of_receiver(variable):
            return None
        meanings = (meaning_of(each, function.module, self.project) for each in variable.annotations)
        declared = [Origin(each) for each in meanings if isinstance(each, Class)]
        if not declared:
            return None
        taken = {node: declared if _alternatives(each.value) else [] for node, each in variable.assignments.items()}
        return Holding(variable.name, declared if variable.is_parameter else [], taken)

    def class_of_receiver(self, variable):
        """Returns the method's Class if this is its `self` or `cls`."""
        function = variable.scope.function
        return function.owner if variable.is_parameter and function and variable.name == function.receiver else None
