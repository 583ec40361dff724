"""Follows what a method does to the object's fields and figures."""
from stet import Action, Ingredient

from .expressions import ExpressionWalker
from .values import Method, Owner, Value


class FieldWalker(ExpressionWalker):
    def evaluate_Attribute(self, node, is_read=True):
        return self.attribute(node, self.evaluate(node.value) if is_read else self.refer(node.value), node.attr, is_read)

    def attribute(self, node, base, name, is_read=True):
        owner = base.exactly
        if not isinstance(owner, Owner):
            return base.inside()
        function = self.tracer.cls.lookup(name)
        if function is None:
            if is_read:
                self.act(node, Action.reads(Ingredient.field(name)))
            return Value.part_of(Ingredient.field(name))
        if function.is_property and owner.is_instance:
            return self.call_method(node, Method(function, owner), [], {})
        return Value(Method(function, owner))

    def evaluate_Subscript(self, node, is_read=True):
        base = self.evaluate(node.value) if is_read else self.refer(node.value)
        self.evaluate(node.slice)
        self.may_fail(node)
        return base.inside()

    def set_attribute(self, node, base, name, value):
        if not isinstance(base.exactly, Owner):
            self.mutate(node, base)
        elif setter := self.tracer.cls.lookup(name, "setter"):
            self.call_method(node, Method(setter, base.exactly), [value], {})
        else:
            self.act(node, Action.changes(Ingredient.field(name)))

    def delete_attribute(self, node, base, name):
        if not isinstance(base.exactly, Owner):
            self.mutate(node, base)
        elif deleter := self.tracer.cls.lookup(name, "deleter"):
            self.call_method(node, Method(deleter, base.exactly), [], {})
        else:
            self.may_fail(node)
            self.act(node, Action.changes(Ingredient.field(name)))

    def set_item(self, node, base, key, value):
        self.mutate(node, base)

    def delete_item(self, node, base, key):
        self.may_fail(node)
        self.mutate(node, base)

    def mutate(self, node, value):
        """Changes a value in place, and so every field that it's a part of."""
        for ingredient in value.holders():
            self.act(node, Action.changes(ingredient))
