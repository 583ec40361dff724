"""Follows calls into the class's own methods."""
import ast

from stet import Action, Ingredient, Step

from .fields import FieldWalker
from .library import GRADUAL_MUTATORS, MUTATING_FUNCTIONS, MUTATORS
from .values import SELF, TYPE, UNKNOWN, Method


class Walker(FieldWalker):
    def evaluate_Call(self, node, is_used=True):
        name, receiver = self.function.module.original_name(node.func), UNKNOWN
        if isinstance(node.func, ast.Attribute):
            name = node.func.attr
            only_changes = name in MUTATORS and not is_used
            receiver = self.refer(node.func.value) if only_changes else self.evaluate(node.func.value)
            callee = self.attribute(node.func, receiver, name)
        else:
            callee = self.evaluate(node.func)
        arguments = self.evaluate_all(node.args)
        keywords = {each.arg: self.evaluate(each.value) for each in node.keywords}

        if isinstance(callee.exactly, Method):
            return self.call_method(node, callee.exactly, arguments, keywords)
        return self.call_library(node, name, receiver, arguments)

    def call_library(self, node, name, receiver, arguments):
        self.may_fail(node)
        if name in MUTATORS:
            self.mutate(node, receiver)
            if name in GRADUAL_MUTATORS:
                self.may_fail(node)
        elif name in MUTATING_FUNCTIONS and arguments:
            self.mutate(node, arguments[0])
        return receiver.inside() if name in ("get", "setdefault") else UNKNOWN

    def call_method(self, node, method, arguments, keywords):
        function = method.function
        if figure := self.tracer.figure_of(function):
            self.act(node, Action.reads(Ingredient.figure(figure.index)))
            self.may_fail(node)
            return UNKNOWN
        if "classmethod" in function.decorators:
            arguments = [TYPE, *arguments]
        elif method.owner.is_instance and "staticmethod" not in function.decorators:
            arguments = [SELF, *arguments]
        bound = dict.fromkeys(function.parameters, UNKNOWN) | dict(zip(function.positional, arguments))
        bound |= {name: value for name, value in keywords.items() if name in bound}
        self.steps.append(Step.call(self.place(node), self.tracer.routine(function, bound)))
        return UNKNOWN
