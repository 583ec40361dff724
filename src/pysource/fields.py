"""Follows what a method does to the object's fields and figures."""
from stet import Action, Ingredient

from .expressions import ExpressionWalker
from .values import UNKNOWN, Method, Owner, Value


class FieldWalker(ExpressionWalker):
    def evaluate_Attribute(self, node):
        return self.attribute(node, self.evaluate(node.value), node.attr)

    def attribute(self, node, base, name):
        owner = base.exactly
        if not isinstance(owner, Owner):
            return UNKNOWN
        function = self.tracer.cls.lookup(name)
        if function is None:
            self.act(node, Action.reads(Ingredient.field(name)))
            return UNKNOWN
        if function.is_property and owner.is_instance:
            return self.call_method(node, Method(function, owner), [], {})
        return Value(Method(function, owner))
