"""Finds what a class has that the check doesn't follow, so that a reader can be told."""
import ast

from stet import Gap, Place

from .classes import FUNCTION_CACHES, PROPERTY_CACHES, ROLES
from .guards import CACHE_NAME
from .library import PLAIN_DECORATORS
from .syntax import quoted


def gaps_in(family, figures):
    """A class with no figures only has gaps if it seems to remember something."""
    gaps = list(_unknown_caches(family, figures))
    if figures:
        gaps += [*_unknown_decorators(family, figures), *_unknown_bases(family)]
    return gaps


def _gap(module, node, text):
    return Gap(Place(module.file, node.lineno), text)


def _strange_decorators(function, figures):
    known = {*PLAIN_DECORATORS, *FUNCTION_CACHES, *PROPERTY_CACHES, *ROLES}
    known |= {figure.kept_by[1:] for figure in figures if figure.decorated is function}
    return [name for name in function.decorators if name not in known]


def _unknown_caches(family, figures):
    seen = {sign.slot.attribute for figure in figures for sign in figure.signs}
    for function in family.members.values():
        for name in _strange_decorators(function, figures):
            if CACHE_NAME.search(name):
                text = f"@{name} may be a cache, or clear one, in a way that isn't recognized"
                yield _gap(function.module, function.node, text)
        for name, node in [] if function.is_constructor else function.once(_cache_fillings):
            if name not in seen:
                seen.add(name)
                yield _gap(function.module, node, f"{name} may be a cache, of a form that isn't recognized")


def _cache_fillings(function):
    """Returns the name and the node of each store to a field that's named like a cache."""
    found = []
    for node in function.nodes:
        match node:
            case (ast.Subscript(value=ast.Attribute(value=ast.Name(id=owner), attr=name), ctx=ast.Store())
                  | ast.Attribute(value=ast.Name(id=owner), attr=name, ctx=ast.Store())
                  | ast.Attribute(value=ast.Attribute(value=ast.Name(id=owner), attr=name), attr="setdefault")):
                if owner in function.positional[:1] and CACHE_NAME.search(name):
                    found.append((name, node))
    return found


def _unknown_decorators(family, figures):
    for function in family.members.values():
        for name in _strange_decorators(function, figures):
            if not CACHE_NAME.search(name):
                yield _gap(function.module, function.node, f"what @{name} adds to {function.name} isn't known")


def _unknown_bases(family):
    for cls in family.lineage:
        for node, base in family.project.bases(cls):
            if not base:
                yield _gap(cls.module, cls.node, f"the base class {quoted(node)} isn't in these files")
