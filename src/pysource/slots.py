"""The places where an object may store a figure, and the tests that find them empty.

The functions here take `held_by`, which returns exactly what a local variable holds, or None.
"""
import ast
from dataclasses import dataclass

from .syntax import last_name
from .values import ANY_KEY, SELF, VARS, Constant, Owner, Slot

EMPTY = "an empty collection"
FALSY = frozenset({"None", "False", "0", "0.0", "''", EMPTY})
TRUTHY = frozenset({"True"})


@dataclass(frozen=True)
class Sign:
    """A sign that a memo is empty: its slot is missing, or else holds one of some placeholders."""
    slot: Slot
    placeholders: frozenset = frozenset()


def placeholder_of(node):
    """Returns a name for an expression that may stand for "no answer", such as None or _UNSET."""
    match node:
        case ast.Constant() | ast.UnaryOp(operand=ast.Constant()):
            return ast.unparse(node)
        case ast.Dict(keys=[]) | ast.List(elts=[]) | ast.Tuple(elts=[]):
            return EMPTY
        case ast.Call(args=[], keywords=[]) if last_name(node) in ("dict", "list", "set", "Counter"):
            return EMPTY
        case ast.Call(args=[], keywords=[]) if last_name(node).endswith(("Dict", "Dictionary")):
            return EMPTY
        case ast.Call(args=[] | [_], keywords=[]) if last_name(node) == "defaultdict":
            return EMPTY
        case ast.Name() | ast.Attribute():
            return last_name(node)
    return None


def exact_value_of(node, held_by):
    """Returns exactly what an expression is, as far as that can be told without evaluating it."""
    def of(inner):
        return exact_value_of(inner, held_by)

    match node:
        case ast.Name():
            return held_by(node.id)
        case ast.Constant():
            return Constant(node.value)
        case ast.NamedExpr():
            return of(node.value)
        case ast.Attribute(value=base, attr="__dict__") | ast.Call(func=ast.Name(id="vars"), args=[base]):
            return VARS.exactly if of(base) == SELF.exactly else None
        case ast.Attribute() if isinstance(of(node.value), Owner):
            return Slot(node.attr)
        case ast.Call(func=ast.Name(id="getattr"), args=[base, name, *_]) if of(base) == SELF.exactly:
            return entry_of(VARS.exactly, of(name))
        case (ast.Subscript(value=base, slice=key)
              | ast.Call(func=ast.Attribute(value=base, attr="get"), args=[key, *_])):
            return entry_of(of(base), of(key))
    return None


def entry_of(container, key):
    """Returns the slot that `container[key]` is, given exactly what the two are."""
    if container == VARS.exactly and isinstance(key, Constant) and isinstance(key.value, str):
        return Slot(key.value) if key.value.isprintable() else None
    if isinstance(container, Slot) and container.key is None:
        return Slot(container.attribute, key if isinstance(key, Constant) else ANY_KEY)
    return None


def signs_of(test, held_by):
    """Returns what a test without `and`, `or` or `not` shows, as pairs of an outcome and a Sign."""
    def of(node):
        return exact_value_of(node, held_by)

    match test:
        case ast.Compare(left=key, ops=[ast.In() | ast.NotIn() as operator], comparators=[container]):
            signs = [(isinstance(operator, ast.NotIn), Sign(entry_of(of(container), of(key))))]
        case ast.Call(func=ast.Name(id="hasattr"), args=[base, name]) if of(base) == SELF.exactly:
            signs = [(False, Sign(entry_of(VARS.exactly, of(name))))]
        case ast.Compare(left=left, ops=[operator], comparators=[right]):
            placeholder = placeholder_of(right)
            # `== "active"` tests a field's state, and not whether it has been worked out.
            is_equality = isinstance(operator, (ast.Eq, ast.NotEq)) and placeholder in ("None", "-1")
            if not placeholder or not (is_equality or isinstance(operator, (ast.Is, ast.IsNot))):
                return []
            signs = [(isinstance(operator, (ast.Is, ast.Eq)), Sign(of(left), frozenset({placeholder})))]
        case _:
            signs = [(False, Sign(of(test), FALSY)), (True, Sign(of(test), TRUTHY))]
    return [(outcome, sign) for outcome, sign in signs if isinstance(sign.slot, Slot)]
