"""Finds the variables of a function and of those inside it, with all that each is assigned."""
import ast
from dataclasses import dataclass, field
from typing import NamedTuple

from .annotations import annotated_parameters
from .classes import Function
from .syntax import children_of, defaults_of, pairs_of


class Item(NamedTuple):
    """What a loop takes from a collection, or the part of that at a position."""
    collection: ast.expr
    position: int | None = None


class Assignment(NamedTuple):
    scope: "Scope"  # where the value is worked out
    value: ast.expr | Item | None = None  # None if it isn't written out, as in `with ... as name`
    is_in_loop: bool = False


@dataclass(eq=False)
class Variable:
    name: str
    scope: "Scope"
    is_parameter: bool = False
    annotations: list = field(default_factory=list)
    assignments: dict = field(default_factory=dict)  # by the node that names it
    nodes: list = field(default_factory=list)  # all that name it
    definition: Function | None = None  # if it's the name of a nested function


class Scope:
    """A function, a lambda or a comprehension."""

    def __init__(self, function, parent=None, is_comprehension=False):
        self.function = function  # the one whose own code it is, or None inside a lambda
        self.parent = parent
        self.module = parent.module if parent else function.module
        self.home = parent.home if is_comprehension else self  # where `:=` puts its variable
        self.variables = {}

    def declare(self, name, node):
        variable = self.variables.setdefault(name, Variable(name, self))
        variable.nodes.append(node)
        return variable

    def declare_parameters(self, signature):
        for node in children_of(signature):
            if isinstance(node, ast.arg):
                self.declare(node.arg, node).is_parameter = True
        for name, annotation in annotated_parameters(signature).items():
            self.variables[name].annotations.append(annotation)

    def find(self, name):
        return self.variables.get(name) or (self.parent and self.parent.find(name))

    def definitions(self):
        """Returns the nested functions that can be called by their names here."""
        outer = self.parent.definitions() if self.parent else {}
        own = {name: variable.definition for name, variable in self.variables.items()}
        return {name: definition for name, definition in (outer | own).items() if definition}


def variables_in(function):
    top = Scope(function)
    top.declare_parameters(function.node.args)
    scopes, uses, given = [top], [], {}
    pending = [(node, top, False) for node in function.node.body]
    for node, scope, is_in_loop in pending:
        here, inside, inner = children_of(node), [], None
        match node:
            case ast.Name(ctx=ast.Store()):
                scope.declare(node.id, node).assignments[node] = Assignment(scope, given.get(node), is_in_loop)
            case ast.Name():
                uses.append((node, scope))
            case ast.FunctionDef() | ast.AsyncFunctionDef() | ast.Lambda():
                is_named = not isinstance(node, ast.Lambda)
                nested = Function(node, function.module, function.owner, outer=function) if is_named else None
                inner = Scope(nested, scope)
                inner.declare_parameters(node.args)
                here, inside = defaults_of(node).values(), node.body if is_named else [node.body]
                if is_named:
                    scope.declare(node.name, node).assignments[node] = Assignment(scope)
                    scope.variables[node.name].definition = nested
            case ast.ListComp() | ast.SetComp() | ast.DictComp() | ast.GeneratorExp():
                inner, first = Scope(scope.function, scope, is_comprehension=True), node.generators[0]
                here, inside = [first.iter], [first.target, *first.ifs, *(each for each in here if each is not first)]
                given |= _items_of(first)
            case ast.For() | ast.AsyncFor() | ast.comprehension():
                given |= _items_of(node)
            case ast.Assign():
                for target in node.targets:
                    given |= pairs_of(target, node.value)
            case ast.AnnAssign(target=ast.Name() as target):
                scope.declare(target.id, target).annotations.append(node.annotation)
                given[target], here = node.value, [target, node.value] if node.value else []
            case ast.NamedExpr(target=target):
                scope.home.declare(target.id, target).assignments[target] = Assignment(scope, node.value, is_in_loop)
                here = [node.value]
            case (ast.ClassDef(name=name) | ast.ExceptHandler(name=str(name)) | ast.MatchAs(name=str(name))
                  | ast.MatchStar(name=str(name)) | ast.MatchMapping(rest=str(name))):
                scope.declare(name, node).assignments[node] = Assignment(scope)
                here = [] if isinstance(node, ast.ClassDef) else here
        is_in_loop = is_in_loop or isinstance(node, (ast.For, ast.AsyncFor, ast.While))
        pending += [(each, scope, is_in_loop) for each in here]
        if inner:
            scopes.append(inner)
            pending += [(each, inner, inner.home is not inner) for each in inside]

    for node, scope in uses:
        if variable := scope.find(node.id):
            variable.nodes.append(node)
    return [variable for scope in scopes for variable in scope.variables.values()]


def _items_of(loop):
    parts = loop.target.elts if isinstance(loop.target, (ast.Tuple, ast.List)) else []
    return {loop.target: Item(loop.iter)} | {each: Item(loop.iter, at) for at, each in enumerate(parts)}
