"""Follows expressions and assignments. What they do to the object is left to a subclass."""
import ast
import itertools
from dataclasses import replace

from stet import Action, Ingredient

from .control import ControlWalker
from .library import GRADUAL_MUTATORS, KEYED_MUTATORS, MUTATING_FUNCTIONS, MUTATORS, PICKING_METHODS
from .syntax import first_argument, is_unbound_mutator, last_name, makes_collection, names_in
from .values import UNKNOWN, VARS, Constant, Items, Namespace, Owner, Slot, Value, any_of, collection_of


def _joined(values):
    """Returns the values as one string or one list, or None if they aren't all known."""
    known = [value.exactly for value in values]
    if all(isinstance(each, Constant) and isinstance(each.value, str) for each in known):
        return Value(Constant("".join(each.value for each in known)))
    if all(isinstance(each, Items) for each in known):
        return collection_of([item for each in known for item in each.values])
    return None


class ExpressionWalker(ControlWalker):
    def __init__(self, *arguments):
        super().__init__(*arguments)
        self.tested = []  # the values of the tests so far, any of which `a or b` may give

    def evaluate(self, node):
        """Adds the expression's steps, and returns its Value."""
        value = getattr(self, f"evaluate_{type(node).__name__}", self.evaluate_other)(node)
        return Value(value.exactly, value.parts, value.callables, node)

    def refer(self, node):
        """Evaluates what's about to be changed. Changing a field doesn't count as reading it, so a
        calculation isn't built on a counter that it only adds to."""
        if isinstance(node, (ast.Attribute, ast.Subscript)):
            return getattr(self, f"evaluate_{type(node).__name__}")(node, is_read=False)
        return self.evaluate(node)

    def evaluate_all(self, nodes):
        return [self.evaluate(node) for node in nodes]

    def evaluate_other(self, node):
        self.evaluate_all(ast.iter_child_nodes(node))
        return UNKNOWN

    def evaluate_Name(self, node):
        return self.locals.values.get(node.id) or self.tracer.global_value(self.function.module, node)

    def evaluate_Constant(self, node):
        return Value(Constant(node.value))

    def evaluate_NamedExpr(self, node):
        value = self.evaluate(node.value)
        self.assign(node.target, value)
        return value

    def evaluate_Tuple(self, node):
        values, is_complete = self.evaluate_spread(node.elts)
        return collection_of(values) if is_complete and values else any_of(values).wrapped()

    evaluate_List = evaluate_Set = evaluate_Tuple

    def evaluate_spread(self, nodes):
        """Returns the Values of a list that may have `*rest` in it, and whether each is one item."""
        values, is_complete = [], True
        for node in nodes:
            if not isinstance(node, ast.Starred):
                values.append(self.evaluate(node))
            elif isinstance((rest := self.evaluate(node.value)).exactly, Items):
                values.extend(rest.exactly.values)
            else:
                values.append(self.item_of(node, rest))
                is_complete = False
        return values, is_complete

    def evaluate_JoinedStr(self, node):
        return _joined(self.evaluate_all(node.values)) or UNKNOWN

    def evaluate_FormattedValue(self, node):
        value, *_ = self.evaluate_all(filter(None, (node.value, node.format_spec)))
        self.show(node, value)
        return value if node.conversion == -1 and not node.format_spec else UNKNOWN

    def evaluate_Dict(self, node):
        self.evaluate_all(filter(None, node.keys))
        values = self.evaluate_all(node.values)
        self.operate(node, "dict", [value for key, value in zip(node.keys, values) if not key])
        return any_of([value.wrapped() if key else value.copied() for key, value in zip(node.keys, values)]).copied()

    def evaluate_Starred(self, node):
        return self.item_of(node, self.evaluate(node.value))

    def operate(self, node, cause, operands):
        """Returns what the special methods behind an operator may give. `cause` is a key of SPECIALS."""
        return UNKNOWN

    def evaluate_UnaryOp(self, node):
        return self.operate(node, type(node.op).__name__, [self.evaluate(node.operand)])

    def evaluate_BinOp(self, node):
        operands = self.evaluate_all([node.left, node.right])
        if isinstance(node.op, ast.Add) and (joined := _joined(operands)):
            return joined
        self.may_fail(node)
        if isinstance(node.op, ast.Mod):
            shown = operands[1]
            for value in shown.exactly.values if isinstance(shown.exactly, Items) else [shown]:
                self.operate(node, "str", [value])
        return any_of(operands).copied().merge(self.operate(node, type(node.op).__name__, operands))

    def evaluate_Compare(self, node):
        values = self.evaluate_all([node.left, *node.comparators])
        for operator, *operands in zip(node.ops, values, values[1:]):
            if not isinstance(operator, (ast.In, ast.NotIn, ast.Is, ast.IsNot)):
                self.operate(node, type(operator).__name__, operands)
        match node.ops, [value.exactly for value in values]:
            case [ast.In() | ast.NotIn()], [_, Owner()]:
                self.call_special(node, values[1], "__contains__", values[0]) or self.item_of(node, values[1])
            case [ast.Eq() | ast.NotEq() as operator], [Constant(left), Constant(right)]:
                return Value(Constant((left == right) == isinstance(operator, ast.Eq)))
            case [ast.Is() | ast.IsNot() as operator], [Constant(left), Constant(None)]:
                return Value(Constant((left is None) == isinstance(operator, ast.Is)))
            case [ast.In() | ast.NotIn() as operator], [Constant() as left, Items(items)]:
                if all(isinstance(value.exactly, Constant) for value in items):
                    return Value(Constant((Value(left) in items) == isinstance(operator, ast.In)))
        return UNKNOWN

    def evaluate_IfExp(self, node):
        values = []
        self.branch(
            node.test,
            lambda: values.append(self.evaluate(node.body)),
            lambda: values.append(self.evaluate(node.orelse)),
        )
        return any_of(values)

    def evaluate_BoolOp(self, node):
        if len(node.values) == 2 and (truth := self.known_truth(node.values[0])) is not None:
            return self.evaluate(node.values[truth == isinstance(node.op, ast.And)])
        outer, self.tested = self.tested, []
        with self.block() as decided:
            for operand in node.values[:-1]:
                self.require(operand, isinstance(node.op, ast.And), decided)
            last = self.evaluate(node.values[-1])
        values, self.tested = self.tested, outer
        return any_of([UNKNOWN, *values, last])

    def evaluate_ListComp(self, node):
        items = []

        def nest(generators):
            if not generators:
                parts = [node.key, node.value] if isinstance(node, ast.DictComp) else [node.elt]
                return items.extend(self.evaluate_all(parts))

            def body():
                for test in generators[0].ifs:
                    self.require(test, True, self.loops[-1][1])
                nest(generators[1:])

            self.for_each(generators[0].target, generators[0].iter, body, lambda: None)

        was_quiet, self.is_quiet = self.is_quiet, True
        with self.locals.hiding(name for each in node.generators for name in names_in(each.target)):
            nest(node.generators)
        self.is_quiet = was_quiet
        return any_of(items).wrapped()

    evaluate_SetComp = evaluate_DictComp = evaluate_GeneratorExp = evaluate_ListComp

    def outcomes(self, test):
        """Evaluates a test, and returns each way that it may come out, with what's then known."""
        value = self.evaluate(test)
        self.tested.append(value)
        self.operate(test, "bool", [value])
        if isinstance(value.exactly, Constant):
            return {bool(value.exactly.value): []}
        return {True: [], False: []}

    def run_Expr(self, node):
        if isinstance(node.value, (ast.Await, ast.Call)):
            getattr(self, f"evaluate_{type(node.value).__name__}")(node.value, is_used=False)
        else:
            self.evaluate(node.value)

    def run_Assign(self, node):
        value = self.evaluate(node.value)
        for target in node.targets:
            self.assign(target, value)

    def run_AnnAssign(self, node):
        if node.value:
            self.assign(node.target, self.evaluate(node.value))

    def run_AugAssign(self, node):
        before = self.refer(node.target)
        added = self.evaluate(node.value)
        self.may_fail(node)
        # `rows += ...` changes a list in place, but `count += ...` leaves the old number alone.
        if isinstance(node.target, ast.Name):
            collections = self.tracer.family.collections
            is_collection = isinstance(before.exactly, Slot) and before.exactly.attribute in collections
            if is_collection or before == VARS or makes_collection(node.value) or last_name(node.value) in collections:
                self.mutate(node, before)
            elif not isinstance(added.exactly, Constant):
                # An item of a list may be either, so a clearing for it may be needed.
                for ingredient in before.holders():
                    if ingredient in map(Ingredient.field, collections):
                        self.act(node, Action.may_change(ingredient, None))
        self.assign(node.target, Value(None, before.parts).merge(added.copied()))
        if isinstance(node.target, ast.Attribute):
            self.put_into(node.target, added.copied())

    def run_Delete(self, node):
        for target in node.targets:
            self.delete(target)

    def delete(self, target):
        match target:
            case ast.Tuple() | ast.List():
                for inner in target.elts:
                    self.delete(inner)
            case ast.Attribute():
                self.delete_attribute(target, self.refer(target.value), target.attr)
            case ast.Subscript():
                self.delete_item(target, self.refer(target.value), self.evaluate(target.slice))
                self.put_into(target.value, UNKNOWN)

    def assign(self, target, value):
        match target:
            case ast.Name():
                if target.id in self.function.global_names:
                    self.hand_over(value)
                self.locals.bind(target.id, value)
            case ast.Tuple() | ast.List():
                known = value.exactly.values if isinstance(value.exactly, Items) else ()
                is_matched = len(known) == len(target.elts)
                for inner, item in zip(target.elts, known if is_matched else itertools.repeat(value.inside())):
                    self.assign(inner, item)
            case ast.Starred():
                self.assign(target.value, value.wrapped())
            case ast.Attribute():
                self.hand_over(value)
                self.set_attribute(target, self.refer(target.value), target.attr, value)
            case ast.Subscript():
                self.hand_over(value)
                self.set_item(target, self.refer(target.value), self.evaluate(target.slice), value)
                self.put_into(target.value, value.copied() if isinstance(target.slice, ast.Slice) else value.wrapped())

    def put_into(self, collection, items):
        """Records that a local collection, or one inside it, now holds these items too. Its items are no
        longer known one by one."""
        match collection:
            case ast.Name() if collection.id in self.locals.values:
                before = self.locals.get(collection.id)
                if not isinstance(before.exactly, (Owner, Namespace)):
                    exactly = None if isinstance(before.exactly, Items) else before.exactly
                    self.locals.bind(collection.id, replace(before.merge(items), exactly=exactly))
            case ast.Subscript(value=outer) | ast.Attribute(value=outer):
                self.put_into(outer, items.wrapped())
            case ast.Call(func=ast.Attribute(value=outer, attr=name)) if name in PICKING_METHODS:
                self.put_into(outer, items.wrapped())

    def change_by_call(self, node, name, receiver, arguments):
        """Follows a built-in call that changes a collection in place, and returns false for any other."""
        is_unbound = is_unbound_mutator(node.func, self.locals.values)
        if name in MUTATORS and isinstance(node.func, ast.Attribute) and not is_unbound:
            target, collection, rest = node.func.value, receiver, arguments
        elif (is_unbound or name in MUTATING_FUNCTIONS) and arguments:
            target, collection, rest = first_argument(node, name), arguments[0], arguments[1:]
        else:
            return False
        self.mutate(node, collection)
        added = any_of(rest[1:] if name in KEYED_MUTATORS else rest)
        self.put_into(target, added.copied() if name in GRADUAL_MUTATORS else added.wrapped())
        return True

    def capture(self, pattern, subject):
        for node in ast.walk(pattern):
            if isinstance(node, ast.MatchValue):
                self.evaluate(node.value)
            elif name := getattr(node, "name", None) or getattr(node, "rest", None):
                self.locals.bind(name, subject.inside())
