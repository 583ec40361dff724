"""Finds hand-written memos, where a test guards the code that works out and stores a value."""
import ast
import re
from dataclasses import dataclass
from functools import cached_property

from .classes import Function
from .slots import FALSY, TRUTHY, Sign, entry_of, exact_value_of, placeholder_of, signs_of
from .syntax import FUNCTIONS, last_name, own_statements, walk_scope
from .values import SELF, VARS, Constant, Slot

CACHE_NAME = re.compile("cache|memo(?!r)|remember", re.IGNORECASE)
# Any other Boolean field is taken to be the object's own state, such as `is_active`.
FLAG_NAME = re.compile("dirty|stale|valid|fresh|cache|comput|calc|ready|loaded|up_?to_?date|outdated|changed")


class Body:
    """A method's code, with what its variables stand for."""

    def __init__(self, function):
        self.function = function
        self.nodes = list(walk_scope(function.node.body))
        self.variables = [n.id for n in self.nodes if isinstance(n, ast.Name) and isinstance(n.ctx, ast.Store)]
        self._exact_values = dict.fromkeys(function.positional[:1], SELF.exactly)
        for target, value in _assignments(self.nodes):
            if isinstance(target, ast.Name) and (known := self.of(value)):
                if not isinstance(known, Constant) or self.variables.count(target.id) == 1:
                    self._exact_values.setdefault(target.id, known)

    def of(self, node):
        return exact_value_of(node, self._exact_values.get)

    def signs(self, test, outcome):
        """Returns the signs that would push the test toward this outcome."""
        match test:
            case ast.UnaryOp(op=ast.Not()):
                return self.signs(test.operand, not outcome)
            case ast.BoolOp():
                return [sign for operand in test.values for sign in self.signs(operand, outcome)]
        return [sign for when, sign in signs_of(test, self._exact_values.get) if when == outcome]

    def stores(self, nodes):
        """Yields each slot that the nodes set, with the expression, or None if it's only added to."""
        for target, value in _assignments(nodes):
            if not isinstance(target, ast.Name) and isinstance(slot := self.of(target), Slot):
                yield slot, value
                if slot.key:
                    yield Slot(slot.attribute), None
        for node in nodes:
            match node:
                case ast.AugAssign(target=ast.Attribute() | ast.Subscript()) if slot := self.of(node.target):
                    yield slot, None
                case ast.Call(args=[base, name, value]) if last_name(node) in ("setattr", "__setattr__"):
                    if self.of(base) == SELF.exactly and (slot := entry_of(VARS.exactly, self.of(name))):
                        yield slot, value
                case ast.Call(func=ast.Attribute(value=base, attr="append" | "extend" | "add" | "update")):
                    if isinstance(slot := self.of(base), Slot):
                        yield slot, None

    @cached_property
    def all_stores(self):
        return list(self.stores(self.nodes))

    def is_worked_out(self, value):
        """Returns false for what's merely put there: a constant, an empty list or a parameter."""
        if value is None or placeholder_of(value) is None:
            return True
        names = {node.id for node in ast.walk(value) if isinstance(node, ast.Name)}
        return not names.isdisjoint(self.variables + self.function.positional[:1])

    def returns(self, slot):
        results = [node.value for node in self.nodes if isinstance(node, ast.Return) and node.value]
        return any(self.of(node) == slot for node in walk_scope(results))

    def called_methods(self, nodes):
        """Yields the name and the node of each call such as `self.name()`."""
        for node in nodes:
            if isinstance(node, ast.Call) and isinstance(node.func, ast.Attribute):
                if self.of(node.func.value) == SELF.exactly:
                    yield node.func.attr, node


def _assignments(nodes):
    for node in nodes:
        if isinstance(node, (ast.Assign, ast.AnnAssign, ast.NamedExpr)) and node.value:
            for target in node.targets if isinstance(node, ast.Assign) else [node.target]:
                for inner in getattr(target, "elts", [target]):
                    yield inner, node.value


@dataclass
class Memo:
    function: Function
    slot: Slot
    signs: list  # any of these makes the function work the value out again
    guarded: list  # the statements that only run if there's no answer
    calculation: list  # the statements whose reads end up in the stored value
    fillers: set  # the functions that store it
    formulas: list  # the expressions that they store
    is_returned: bool


def memos_in(function, family):
    for signs, miss in function.once(_guards):
        yield from _memos(function.once(Body), signs, miss, family)


def _guards(function):
    """Returns the signs of each test, with the statements that run if they hold."""
    guards, places = [], {}
    for parent in [function.node, *own_statements(function.node.body)]:
        is_nested = parent is not function.node and hasattr(parent, "decorator_list")
        for name in () if is_nested else ("body", "orelse", "finalbody", "handlers", "cases"):
            block = getattr(parent, name, [])
            for at, statement in enumerate(block):
                places[statement] = parent, block, at
                if isinstance(statement, (ast.If, ast.Try, ast.With)):
                    for signs, miss, hit in _ways(function.once(Body), statement):
                        returns_early = signs and hit and isinstance(hit[-1], ast.Return)
                        guards.append((signs, miss + _following(statement, places) if returns_early else miss))
    return [(signs, miss) for signs, miss in guards if signs and miss]


def _following(node, places):
    """Returns the statements that run after this one, in its block and in those around it."""
    statements = []
    while node in places:
        node, block, at = places[node]
        statements += [each for each in block[at + 1:] if isinstance(each, ast.stmt)]
    return statements


def _ways(body, statement):
    match statement:
        case ast.If(test=test):
            yield body.signs(test, True), statement.body, statement.orelse
            yield body.signs(test, False), statement.orelse, statement.body
        case ast.Try(body=[first, *_], handlers=[handler]):
            yield _lookups(body, first, [handler.type]), handler.body, statement.body + statement.orelse
        case ast.With(items=[ast.withitem(context_expr=ast.Call(args=caught))], body=[first]):
            yield _lookups(body, first, caught), [], statement.body


def _lookups(body, statement, caught):
    """Returns the sign of a statement that fetches a slot, and fails if it's missing."""
    names = {last_name(node) for node in walk_scope(list(filter(None, caught)))}
    slot = body.of(getattr(statement, "value", None))
    return [Sign(slot)] if isinstance(slot, Slot) and names & {"AttributeError", "KeyError"} else []


def _memos(body, signs, miss, family):
    nodes = list(walk_scope(miss))
    stores = [(body, slot, value) for slot, value in body.stores(nodes)]
    for helper in _helpers(body, nodes, family):
        stores += [(helper, slot, value) for slot, value in helper.all_stores]

    def resets(sign):
        opposite = {TRUTHY: "False", FALSY: "True", frozenset({"False"}): "True"}.get(sign.placeholders)
        return opposite and any(slot == sign.slot and placeholder_of(value) == opposite for _, slot, value in stores)

    flags = [sign for sign in signs if FLAG_NAME.search(sign.slot.attribute.lower()) and resets(sign)]
    tested = [sign for sign in signs if sign not in flags and sign.placeholders != TRUTHY]
    assigned = [slot for _, slot, value in stores if slot.key is None and value is not None]

    for slot in dict.fromkeys(assigned if flags else [sign.slot for sign in tested]):
        own = [(where, value) for where, stored, value in stores if stored == slot]
        if not any(where.is_worked_out(value) for where, value in own):
            continue
        # What's also changed outside the guard is state that starts lazily, such as a counter.
        outside = body.stores(set(body.nodes).difference(nodes))
        if any(stored == slot and body.is_worked_out(value) for stored, value in outside):
            continue
        is_returned, fillers = body.returns(slot), {body.function, *(where.function for where, _ in own)}
        looks_remembered = is_returned and (slot.attribute.startswith("_") or CACHE_NAME.search(slot.attribute))
        if not looks_remembered and not flags and _is_state(slot, own, fillers, family):
            continue
        is_read = any(body.of(node) == slot and node.lineno > miss[-1].end_lineno for node in body.nodes
                      if isinstance(node, ast.expr))
        is_helper = body.function.is_private or _is_returned_by_caller(slot, body.function, family)
        if is_returned or (slot.attribute.startswith("_") and (is_read or is_helper)) or (flags and is_helper):
            yield Memo(
                body.function, slot, flags + [sign for sign in tested if sign.slot == slot], miss,
                _calculation(body, miss), fillers,
                [value for where, value in own if value and _has_no_variables(where, value)], is_returned,
            )


def _helpers(body, nodes, family):
    """Returns the Body of each method that the nodes call, and of each private one that those lead to."""
    def called_by(caller, among):
        return filter(None, (family.lookup(name) for name, _ in caller.called_methods(among)))

    helpers = list(dict.fromkeys(each.once(Body) for each in called_by(body, nodes)))
    for helper in helpers:
        inner = dict.fromkeys(each.once(Body) for each in called_by(helper, helper.nodes) if each.is_private)
        helpers += [each for each in inner if each not in helpers and each is not body]
    return helpers


def _is_returned_by_caller(slot, function, family):
    others = (each.once(Body) for each in family.members.values())
    return any(function.name in dict(each.called_methods(each.nodes)) and each.returns(slot) for each in others)


def _is_state(slot, own, fillers, family):
    """Returns whether the slot is only ever added to, or other methods work out values for it too."""
    others = [f.once(Body) for f in family.members.values() if f not in fillers and not f.is_constructor]
    return all(value is None for _, value in own) or any(
        stored == slot and other.is_worked_out(value) for other in others for stored, value in other.all_stores
    )


def _has_no_variables(body, value):
    closures = [node.name for node in body.nodes if isinstance(node, FUNCTIONS)]
    variables = body.variables + closures + body.function.parameters[1:]
    return not any(isinstance(node, ast.Name) and node.id in variables for node in ast.walk(value))


def _calculation(body, miss):
    """Returns the guarded statements, and those before them that may feed them by a variable. The
    rest run on every call, so nothing that they read is remembered."""
    guarded = set(miss)
    statements = body.function.node.body
    last = max(at for at, statement in enumerate(statements) if not guarded.isdisjoint(ast.walk(statement)))
    return [
        statement for statement in statements[:last + 1]
        if any(node in guarded or (isinstance(node, ast.Name) and node.id in body.variables)
               for node in ast.walk(statement))
    ]
