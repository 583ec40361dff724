"""Follows calls into the class's own methods."""
from stet import Action, Ingredient, Step

from .fields import FieldWalker
from .values import SELF, TYPE, UNKNOWN, Method


class Walker(FieldWalker):
    def evaluate_Call(self, node):
        callee = self.evaluate(node.func).exactly
        arguments = self.evaluate_all(node.args)
        keywords = {each.arg: self.evaluate(each.value) for each in node.keywords}
        if isinstance(callee, Method):
            return self.call_method(node, callee, arguments, keywords)
        self.may_fail(node)
        return UNKNOWN

    def call_method(self, node, method, arguments, keywords):
        function = method.function
        if figure := self.tracer.figure_of(function):
            self.act(node, Action.reads(Ingredient.figure(figure.index)))
            self.may_fail(node)
            return UNKNOWN
        if "classmethod" in function.decorators:
            arguments = [TYPE, *arguments]
        elif method.owner.is_instance and "staticmethod" not in function.decorators:
            arguments = [SELF, *arguments]
        bound = dict.fromkeys(function.parameters, UNKNOWN) | dict(zip(function.positional, arguments))
        bound |= {name: value for name, value in keywords.items() if name in bound}
        self.steps.append(Step.call(self.place(node), self.tracer.routine(function, bound)))
        return UNKNOWN
