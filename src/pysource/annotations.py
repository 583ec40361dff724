"""Says which class in the files an annotation names, or has a collection of."""
import ast
import types
import warnings
from typing import NamedTuple

from .classes import Class
from .syntax import last_name, own_statements, pairs_of

# These say that a value is of their first argument.
WRAPPERS = {"Annotated", "ClassVar", "Final", "Optional"}
# These are in lower case, so that they cover typing's names too.
SEQUENCES = {
    "abstractset", "asynciterable", "asynciterator", "collection", "deque", "frozenset", "iterable", "iterator", "list",
    "mutablesequence", "mutableset", "sequence", "set", "tuple",
}
DICTIONARIES = {"defaultdict", "dict", "mapping", "mutablemapping", "ordereddict"}


class Collection(NamedTuple):
    looped: Class | None  # what a loop takes from it
    indexed: Class | None


def is_none(node):
    return isinstance(node, ast.Constant) and node.value is None


def type_of(annotation, module, project, owner):
    """Returns a Class, a Collection, or None if it's anything else. `owner` is any class that it's written in."""
    def class_of(node):
        found = type_of(node, module, project, owner)
        return found if isinstance(found, Class) else None

    match _alternatives(annotation, module):
        case [ast.Name() | ast.Attribute() as name]:
            found = owner if module.original_name(name) == "Self" else project.resolve(module, name)
            return found if isinstance(found, Class) else None
        case [ast.Subscript(value=generic) as node]:
            match module.original_name(generic).lower(), _arguments(node):
                case name, [item] | [item, ast.Constant(types.EllipsisType())] if name in SEQUENCES:
                    return Collection(class_of(item), class_of(item))
                case name, [key, item] if name in DICTIONARIES:
                    return Collection(class_of(key), class_of(item))
            return class_of(generic)
    return None


def fields_of(cls, project):
    """Returns the type that each field is annotated with, leaving out what the class inherits."""
    written, passed, modules = {}, {}, {}
    for (name, role), function in cls.members.items():
        if function.is_property and role == "get" and function.returns:
            written[name], modules[function.returns] = function.returns, function.module
        parameters = annotated_parameters(function.node.args) if function.is_constructor else {}
        for node in own_statements(function.node.body):
            match node:
                case ast.AnnAssign(target=ast.Attribute(value=ast.Name(id=function.receiver), attr=field)):
                    written[field] = node.annotation
                case ast.Assign() if parameters:
                    given = _fields_given_names(node, function.receiver)
                    passed |= {field: parameters[source] for field, source in given if source in parameters}
    statements = own_statements(cls.node.body)
    declared = {last_name(each.target): each.annotation for each in statements if isinstance(each, ast.AnnAssign)}
    found = passed | written | declared
    return {name: type_of(each, modules.get(each, cls.module), project, cls) for name, each in found.items()}


def _fields_given_names(assignment, receiver):
    for target, value in (pair for each in assignment.targets for pair in pairs_of(each, assignment.value).items()):
        match target, value:
            case ast.Attribute(value=ast.Name(id=base), attr=field), ast.Name(id=source) if base == receiver:
                yield field, source


def annotated_parameters(signature):
    """Returns each one's annotation. That of `*rest` or `**rest` is for its items."""
    def within(name, items):
        return ast.Subscript(ast.Name(name), items)

    found = {each.arg: each.annotation for each in [*signature.posonlyargs, *signature.args, *signature.kwonlyargs]}
    if rest := signature.vararg:
        found[rest.arg] = rest.annotation and within("list", rest.annotation)
    if rest := signature.kwarg:
        found[rest.arg] = rest.annotation and within("dict", ast.Tuple([ast.Name("str"), rest.annotation]))
    return {name: annotation for name, annotation in found.items() if annotation}


def _alternatives(node, module):
    """Returns the types that an annotation allows, besides None."""
    match node:
        case None | ast.Constant(None):
            return []
        case ast.Constant(str(code)):
            return _alternatives(_parsed(code) or ast.Constant(...), module)
        case ast.BinOp(op=ast.BitOr()):
            return _alternatives(node.left, module) + _alternatives(node.right, module)
        case ast.Subscript() if (name := module.original_name(node.value)) in {*WRAPPERS, "Union"}:
            parts = _arguments(node)[:1 if name in WRAPPERS else None]
            return [each for part in parts for each in _alternatives(part, module)]
    return [node]


def _arguments(node):
    return node.slice.elts if isinstance(node.slice, ast.Tuple) else [node.slice]


def _parsed(code):
    try:
        with warnings.catch_warnings(action="ignore"):
            return ast.parse(f"({code})", mode="eval").body
    except (SyntaxError, ValueError):
        return None
