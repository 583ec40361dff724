"""Says which class in the files an annotation names."""
import ast
import warnings

from .classes import Class

# These say that a value is of their first argument.
WRAPPERS = {"Annotated", "ClassVar", "Final", "Optional"}


def is_none(node):
    return isinstance(node, ast.Constant) and node.value is None


def meaning_of(annotation, module, project, owner):
    """Returns the Class, or None if it's anything else. `owner` is any class that it's written in."""
    match _alternatives(annotation, module):
        case [name] if module.original_name(name) == "Self":
            return owner
        case [ast.Name() | ast.Attribute() as name]:
            found = definition_of(name, module, project)
            return found if isinstance(found, Class) else None
    return None


def definition_of(node, module, project, seen=()):
    """Returns the class or function that a name means, even if one module passes it on from another."""
    if found := project.resolve(module, node):
        return found
    name, seen = ast.Name(module.original_name(node)), (*seen, module)
    homes = [each for home in sorted(module.homes_of(node)) for each in project.modules_named(home) if each not in seen]
    return definition_of(name, max(homes, key=module.nearness), project, seen) if homes else None


def _alternatives(node, module):
    """Returns the types that an annotation allows, besides None."""
    match node:
        case None | ast.Constant(None):
            return []
        case ast.Constant(str(code)):
            return _alternatives(_parsed(code) or ast.Constant(...), module)
        case ast.BinOp(op=ast.BitOr()):
            return _alternatives(node.left, module) + _alternatives(node.right, module)
        case ast.Subscript(slice=given) if (name := module.original_name(node.value)) in {*WRAPPERS, "Union"}:
            parts = given.elts if isinstance(given, ast.Tuple) else [given]
            return [each for part in parts[:1 if name in WRAPPERS else None] for each in _alternatives(part, module)]
        case ast.Subscript() if module.original_name(node.value):
            return [node.value]
    return [node]


def _parsed(code):
    try:
        with warnings.catch_warnings(action="ignore"):
            return ast.parse(f"({code})", mode="eval").body
    except (SyntaxError, ValueError):
        return None
