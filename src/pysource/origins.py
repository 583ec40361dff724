"""Works out which objects a variable may be given, from annotations and from what it's assigned."""
import ast
from typing import NamedTuple

from .annotations import Collection, fields_of, is_none, type_of
from .classes import Class, Function
from .syntax import dotted_names
from .variables import Item


class Origin(NamedTuple):
    cls: Class
    made_by: ast.Call | None = None  # if it's a new object
    is_exact: bool = False  # true if it can't be of a subclass

    def fits(self, family):
        return self.cls is family.lineage[0] if self.is_exact else self.cls in family.lineage


class Holding(NamedTuple):
    """The Origins of all that a known variable may hold."""
    name: str
    given: list  # as a parameter
    taken: dict  # by each node that assigns to it
    is_in_comprehension: bool

    def origins(self):
        return [*self.given, *(each for origins in self.taken.values() for each in origins)]


def alternatives_of(node):
    """Returns the expressions that may give the value, besides None."""
    match node:
        case ast.IfExp():
            return alternatives_of(node.body) + alternatives_of(node.orelse)
        case ast.BoolOp(op=ast.Or()):
            return [each for value in node.values for each in alternatives_of(value)]
        case ast.NamedExpr() | ast.Await():
            return alternatives_of(node.value)
    return [] if is_none(node) else [node]


class Origins:
    def __init__(self, project):
        self.project = project
        self._holdings, self._fields = {}, {}

    def holding_of(self, variable):
        """Returns None unless the variable is known to hold a class in the files."""
        if variable not in self._holdings:
            self._holdings[variable] = None  # This ends a cycle, as in `m = m.spouse()`.
            self._holdings[variable] = self._work_out(variable)
        return self._holdings[variable]

    def _work_out(self, variable):
        function = variable.scope.function
        if not function or variable.name in function.shared_names or _class_of_receiver(variable):
            return None
        types = (self._type_of(each, function) for each in variable.annotations)
        declared = [Origin(each) for each in types if isinstance(each, Class)]
        if variable.is_parameter and not declared:
            return None
        found = {node: self._origins_of(each) for node, each in variable.assignments.items()}
        if declared:
            for node, origins in found.items():
                found[node] = [each for one in origins for each in ([one] if one and one.made_by else declared)]
        given = declared if variable.is_parameter else []
        holding = Holding(variable.name, given, found, variable.scope.home is not variable.scope)
        return holding if declared or self._shared_class(holding.origins()) else None

    def _shared_class(self, origins):
        """Returns the nearest class that they're all of, if there is one."""
        lineages = [self.project.lineage(each.cls) if each else [] for each in origins] or [[]]
        return next((cls for cls in lineages[0] if all(cls in each for each in lineages)), None)

    def _type_of(self, annotation, function):
        return type_of(annotation, function.module, self.project, function.owner)

    def _origins_of(self, assignment):
        """Returns an Origin for each value that it may give, or None for one that isn't known."""
        values = alternatives_of(assignment.value)
        for each in values:
            match each:
                case ast.Call(func=ast.Attribute(attr="get"), args=[_, default]):
                    values += [] if self._definition_of(each.func, assignment.scope) else alternatives_of(default)
        return [self._origin_of(each, assignment.scope) for each in values]

    def _origin_of(self, node, scope):
        match node:
            case ast.Call(func=ast.Name(id=name)) if cls := _class_of_receiver(scope.find(name)):
                return Origin(cls, node) if scope.find(name).scope.function.is_class_method else None
            case ast.Call() if callee := self._definition_of(node.func, scope):
                if isinstance(callee, Class):
                    return Origin(callee, node, is_exact=True)
                found = self._type_of(callee.returns, callee)
            case ast.Attribute():
                found = self._annotation_of(node, scope)
            case _:
                found = self._class_of_item(node, scope)
        return Origin(found) if isinstance(found, Class) else None

    def _class_of_item(self, node, scope):
        def collection(named):
            found = self._annotation_of(named, scope)
            return found if isinstance(found, Collection) else Collection(None, None)

        match node:
            case ast.Subscript() if not isinstance(node.slice, ast.Slice):
                return collection(node.value).indexed
            case (ast.Call(func=ast.Attribute(value=named, attr="get"), keywords=[])
                  | Item(ast.Call(func=ast.Attribute(value=named, attr="values")), None)
                  | Item(ast.Call(func=ast.Attribute(value=named, attr="items")), 1)):
                return collection(named).indexed
            case Item(ast.Call(func=ast.Attribute(value=named, attr="items")), 0) | Item(named, None):
                return collection(named).looped
        return None

    def _annotation_of(self, node, scope):
        """Returns the type that a variable or a field of `self` is annotated with."""
        match node:
            case ast.Name() if (variable := scope.find(node.id)) and variable.annotations:
                return self._type_of(variable.annotations[0], variable.scope.function)
            case ast.Attribute(value=ast.Name(id=name)) if owner := _class_of_receiver(scope.find(name)):
                for cls in self.project.lineage(owner):
                    if cls not in self._fields:
                        self._fields[cls] = fields_of(cls, self.project)
                    if node.attr in self._fields[cls]:
                        return self._fields[cls][node.attr]
        return None

    def _definition_of(self, node, scope):
        """Returns the Class or the Function that an expression names, if that's in the files."""
        if not (names := dotted_names(node)):
            return None
        variable = scope.find(names[0])
        if not variable and (found := self.project.resolve(scope.module, node)):
            return found
        if len(names) == 1:
            return variable and variable.definition
        cls = self._class_before_dot(node.value, scope)
        method = cls and self.project.family_of(cls).lookup(node.attr)
        return method if isinstance(method, Function) and not method.is_property else None

    def _class_before_dot(self, node, scope):
        if isinstance(node, ast.Name) and (variable := scope.find(node.id)):
            holding = self.holding_of(variable)
            return self._shared_class(holding.origins()) if holding else _class_of_receiver(variable)
        found = self._annotation_of(node, scope) or self._definition_of(node, scope)
        return found if isinstance(found, Class) else None


def _class_of_receiver(variable):
    """Returns the method's Class if this is its `self` or `cls`."""
    function = variable and variable.is_parameter and variable.scope.function
    return function.owner if function and variable.name == function.receiver else None
