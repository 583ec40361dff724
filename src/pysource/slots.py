"""The places where an object may store a figure, and the tests that find them empty.

The functions here take `meaning`, which returns exactly what a local variable holds, or None.
"""
import ast
from dataclasses import dataclass

from .values import SELF, VARS, Constant, Slot


@dataclass(frozen=True)
class Mark:
    """Says that a slot is missing."""
    slot: Slot


def meaning_of(node, meaning):
    """Returns exactly what an expression is, as far as that can be told without evaluating it."""
    match node:
        case ast.Name():
            return meaning(node.id)
        case ast.Constant():
            return Constant(node.value)
        case ast.Attribute(value=base, attr="__dict__") | ast.Call(func=ast.Name(id="vars"), args=[base]):
            return VARS.exactly if meaning_of(base, meaning) == SELF.exactly else None
    return None


def entry_of(container, key):
    """Returns the slot that `container[key]` is, given exactly what the two are."""
    if container == VARS.exactly and isinstance(key, Constant) and isinstance(key.value, str):
        return Slot(key.value)
    return None


def marks_of(test, meaning):
    """Returns what a test without `and`, `or` or `not` shows, as pairs of an outcome and a Mark."""
    match test:
        case ast.Compare(left=key, ops=[ast.In() | ast.NotIn() as operator], comparators=[container]):
            if slot := entry_of(meaning_of(container, meaning), meaning_of(key, meaning)):
                return [(isinstance(operator, ast.NotIn), Mark(slot))]
    return []
