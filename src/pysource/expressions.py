"""Follows expressions and assignments. What they do to the object is left to a subclass."""
import ast
from dataclasses import replace

from .control import ControlWalker
from .syntax import makes_collection, names_in
from .values import UNKNOWN, Constant, Slot, Value, any_of


class ExpressionWalker(ControlWalker):
    def __init__(self, *arguments):
        super().__init__(*arguments)
        self.tested = []  # the values of the tests so far, any of which `a or b` may give

    def evaluate(self, node):
        """Adds the expression's steps, and returns its Value."""
        value = getattr(self, f"evaluate_{type(node).__name__}", self.evaluate_other)(node)
        return replace(value, source=node)

    def refer(self, node):
        """Evaluates what's about to be changed. Changing a field doesn't count as reading it, so a
        calculation isn't built on a counter that it only adds to."""
        if isinstance(node, (ast.Attribute, ast.Subscript)):
            return getattr(self, f"evaluate_{type(node).__name__}")(node, is_read=False)
        return self.evaluate(node)

    def evaluate_all(self, nodes):
        return [self.evaluate(node) for node in nodes]

    def evaluate_other(self, node):
        self.evaluate_all(ast.iter_child_nodes(node))
        if isinstance(node, ast.Await):
            self.may_fail(node)
        return UNKNOWN

    def evaluate_Name(self, node):
        return self.locals.values.get(node.id) or self.tracer.global_value(node.id)

    def evaluate_Constant(self, node):
        return Value(Constant(node.value))

    def evaluate_NamedExpr(self, node):
        value = self.evaluate(node.value)
        self.assign(node.target, value)
        return value

    def evaluate_Tuple(self, node):
        return any_of(self.evaluate_all(node.elts)).wrapped()

    evaluate_List = evaluate_Set = evaluate_Tuple

    def evaluate_Dict(self, node):
        self.evaluate_all(filter(None, node.keys))
        values = self.evaluate_all(node.values)
        return any_of([value.wrapped() if key else value.copied() for key, value in zip(node.keys, values)]).copied()

    def evaluate_Starred(self, node):
        return self.item_of(node, self.evaluate(node.value))

    def evaluate_BinOp(self, node):
        operands = self.evaluate_all([node.left, node.right])
        self.may_fail(node)
        return any_of(operands).copied()

    def evaluate_IfExp(self, node):
        values = []
        self.branch(
            node.test,
            lambda: values.append(self.evaluate(node.body)),
            lambda: values.append(self.evaluate(node.orelse)),
        )
        return any_of(values)

    def evaluate_BoolOp(self, node):
        outer, self.tested = self.tested, []
        with self.block() as settled:
            for operand in node.values[:-1]:
                self.require(operand, isinstance(node.op, ast.And), settled)
            last = self.evaluate(node.values[-1])
        values, self.tested = self.tested, outer
        return any_of([UNKNOWN, *values, last])

    def evaluate_Lambda(self, node):
        with self.optional():
            self.evaluate(node.body)
        return UNKNOWN

    def evaluate_ListComp(self, node):
        items = []

        def nest(generators):
            if not generators:
                items.extend(self.evaluate_all([node.key, node.value] if isinstance(node, ast.DictComp) else [node.elt]))
                return

            def body():
                for test in generators[0].ifs:
                    self.require(test, True, self.loops[-1][1])
                nest(generators[1:])

            self.for_each(generators[0].target, generators[0].iter, body, lambda: None)

        was_quiet, self.is_quiet = self.is_quiet, True
        with self.locals.hiding(name for each in node.generators for name in names_in(each.target)):
            nest(node.generators)
        self.is_quiet = was_quiet
        return any_of(items).wrapped()

    evaluate_SetComp = evaluate_DictComp = evaluate_GeneratorExp = evaluate_ListComp

    def outcomes(self, test):
        """Evaluates a test, and returns each way that it may come out, with what's then known."""
        if isinstance(test, ast.Constant):
            return {bool(test.value): []}
        self.tested.append(self.evaluate(test))
        return {True: [], False: []}

    def item_of(self, node, container):
        return container.inside()

    def run_Expr(self, node):
        if isinstance(node.value, ast.Call):
            self.evaluate_Call(node.value, is_used=False)
        else:
            self.evaluate(node.value)

    def run_Assign(self, node):
        value = self.evaluate(node.value)
        for target in node.targets:
            self.assign(target, value)

    def run_AnnAssign(self, node):
        if node.value:
            self.assign(node.target, self.evaluate(node.value))

    def run_AugAssign(self, node):
        before = self.refer(node.target)
        added = self.evaluate(node.value)
        self.may_fail(node)
        # `rows += ...` changes a list in place, but `count += ...` leaves the old number alone.
        is_collection = isinstance(before.exactly, Slot) and before.exactly.attribute in self.tracer.cls.collections
        if isinstance(node.target, ast.Name) and (is_collection or makes_collection(node.value)):
            self.mutate(node, before)
        self.assign(node.target, Value(None, before.parts).merge(added.copied()))

    def run_Delete(self, node):
        for target in node.targets:
            self.delete(target)

    def delete(self, target):
        match target:
            case ast.Tuple() | ast.List():
                for inner in target.elts:
                    self.delete(inner)
            case ast.Attribute():
                self.delete_attribute(target, self.refer(target.value), target.attr)
            case ast.Subscript():
                self.delete_item(target, self.refer(target.value), self.evaluate(target.slice))

    def assign(self, target, value):
        match target:
            case ast.Name():
                self.locals.bind(target.id, value)
            case ast.Tuple() | ast.List():
                for inner in target.elts:
                    self.assign(inner, value.inside())
            case ast.Starred():
                self.assign(target.value, value.wrapped())
            case ast.Attribute():
                self.set_attribute(target, self.refer(target.value), target.attr, value)
            case ast.Subscript():
                self.set_item(target, self.refer(target.value), self.evaluate(target.slice), value)
                self.put_into(target.value, value.wrapped())

    def put_into(self, collection, items):
        """Records that a local collection now holds these items too."""
        if isinstance(collection, ast.Name) and collection.id in self.locals.values:
            before = self.locals.get(collection.id)
            self.locals.bind(collection.id, replace(before.merge(items), exactly=before.exactly))

    def capture(self, pattern, subject):
        for node in ast.walk(pattern):
            if isinstance(node, ast.MatchValue):
                self.evaluate(node.value)
            elif name := getattr(node, "name", None) or getattr(node, "rest", None):
                self.locals.bind(name, subject.inside())
