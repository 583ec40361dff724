"""Follows calls into the class's own methods."""
import ast
from dataclasses import replace

from stet import Action, Ingredient, Step

from . import library
from .fields import FieldWalker
from .slots import EMPTY, Mark
from .values import SELF, TYPE, UNKNOWN, VARS, Constant, Items, Method, Owner, Slot, Value, any_of, collection_of, constant_of, from_outside


class Walker(FieldWalker):
    def evaluate_Call(self, node, is_used=True):
        name, receiver = self.function.module.original_name(node.func), UNKNOWN
        if isinstance(node.func, ast.Attribute):
            name = node.func.attr
            only_changes = name in library.MUTATORS and not is_used
            receiver = self.refer(node.func.value) if only_changes else self.evaluate(node.func.value)
            callee = self.attribute(node.func, receiver, name)
        else:
            callee = self.evaluate(node.func)
        arguments, is_complete = self.evaluate_spread(node.args)
        keywords = {each.arg: self.evaluate(each.value) for each in node.keywords}
        if not is_complete:
            keywords[None] = any_of([*arguments, keywords.get(None, UNKNOWN)]).wrapped()
            arguments = arguments[:next(at for at, each in enumerate(node.args) if isinstance(each, ast.Starred))]

        if isinstance(callee.exactly, Method):
            return self.call_method(node, callee.exactly, arguments, keywords)
        if name == "super" and self.function.owner:
            lineage = self.tracer.family.lineage
            is_instance = "classmethod" not in self.function.decorators
            if self.function.owner in lineage:
                return Value(Owner(is_instance, lineage.index(self.function.owner) + 1))
        if name == "cache_clear" and isinstance(receiver.exactly, Method):
            figure = self.tracer.figure_of(receiver.exactly.function)
            if figure and not figure.slot:
                self.clear(node, figure)
            return UNKNOWN
        if isinstance(node.func, ast.Name) and arguments and isinstance(arguments[0].exactly, Owner):
            if value := self.call_reflection(node, name, *arguments):
                return value
        if self.is_store(receiver):
            return self.call_on_store(node, name, receiver, arguments, keywords, is_used)
        if name == "clear" and isinstance(slot := receiver.exactly, Slot):
            emptied = [f for f in self.figures_in(slot) if f.is_emptied_by(Mark(slot, frozenset({EMPTY})))]
            for figure in emptied:
                self.clear(node, figure)
            if emptied:
                return UNKNOWN
        return self.call_library(node, name, receiver, arguments)

    def call_reflection(self, node, name, owner, key=UNKNOWN, value=UNKNOWN, *_):
        """Follows a built-in function that looks into the object, and returns None for any other."""
        slot = self.entry(VARS, key)
        match name:
            case "type":
                return TYPE
            case "vars":
                return self.attribute(node, owner, "__dict__")
            case "getattr":
                return self.attribute(node, owner, slot.attribute) if slot else self.item(node, VARS, key)
            case "hasattr":
                function = slot and self.tracer.family.lookup(slot.attribute)
                if figure := function and self.tracer.figure_of(function):
                    self.act(node, Action.calculates(figure.index))
                elif slot:
                    self.attribute(node, owner, slot.attribute)
                else:
                    self.item(node, VARS, key)
            case "setattr" if slot:
                self.set_attribute(node, owner, slot.attribute, value)
            case "delattr" if slot:
                self.delete_attribute(node, owner, slot.attribute)
            case "setattr":
                self.set_item(node, VARS, key, value)
            case "delattr":
                self.delete_item(node, VARS, key)
            case _:
                return None
        return UNKNOWN

    def call_on_store(self, node, name, store, arguments, keywords, is_used):
        """Follows a method of a dictionary in which figures may be stored."""
        match name, arguments:
            case "get", [key, *_]:
                return self.item(node, store, key)
            case "pop", [key, *default]:
                # Taking an old answer out isn't using it as the figure.
                slot = self.entry(store, key)
                value = self.item(node, store, key, is_used and not self.figures_in(slot)) if slot else UNKNOWN
                self.delete_item(node, store, key, may_be_missing=bool(default))
                return value
            case "setdefault", [key, *_]:
                self.set_item(node, store, key, UNKNOWN)
                return self.item(node, store, key, is_used)
            case "update", [] if None not in keywords:
                for key, value in keywords.items():
                    self.set_item(node, store, Value(Constant(key)), value)
            case "clear", []:
                self.empty(node, store)
            case _ if name in library.MUTATORS:
                self.mutate(node, store)
            case _:
                return self.item(node, store, UNKNOWN)
        return UNKNOWN

    def empty(self, node, store):
        if store == VARS:
            self.mutate(node, store)
        for figure in self.tracer.figures if store == VARS else self.figures_in(store.exactly):
            if figure.slot:
                self.clear(node, figure)

    def call_library(self, node, name, receiver, arguments):
        self.may_fail(node)
        if name in library.MUTATORS and isinstance(node.func, ast.Attribute):
            self.mutate(node, receiver)
            takes_many = name in library.GRADUAL_MUTATORS
            self.put_into(node.func.value, any_of(arguments).copied() if takes_many else any_of(arguments).wrapped())
            if takes_many:
                self.may_fail(node)
        elif name in library.MUTATING_FUNCTIONS and arguments:
            self.mutate(node, arguments[0])

        if receiver.parts and name in library.PICKING_METHODS:
            return receiver.inside()
        if receiver.parts and name in library.COPYING_METHODS:
            return receiver.copied()
        if name in library.PICKING_FUNCTIONS:
            return any_of(arguments).inside()
        return any_of(arguments).copied() if name in library.COPYING_FUNCTIONS else UNKNOWN

    def call_method(self, node, method, arguments, keywords):
        function = method.function
        if figure := self.tracer.figure_of(function):
            self.act(node, Action.reads(Ingredient.figure(figure.index)))
            self.may_fail(node)
            answer = self.tracer.results[self.tracer.routine(function, from_outside(function))]
            return Value(None, answer.parts | {(Ingredient.figure(figure.index), 0)})
        if "classmethod" in function.decorators:
            arguments = [TYPE, *arguments]
        elif method.owner.is_instance and "staticmethod" not in function.decorators:
            arguments = [SELF, *arguments]
        bound = _bind(function, arguments, keywords)
        if function in self.tracer.in_progress:
            # A recursion might build new constants without end.
            bound = {name: _without_constants(value) for name, value in bound.items()}
        self.failure_count += 1
        routine = self.tracer.routine(function, bound)
        self.steps.append(Step.call(self.place(node), routine))
        return self.tracer.results[routine]


def _bind(function, arguments, keywords):
    """Returns each parameter's Value. `keywords[None]` holds the arguments whose places aren't known."""
    signature = function.node.args
    if None in keywords:
        bound = dict.fromkeys(function.parameters, keywords[None].inside())
    else:
        defaults = [*zip(reversed(function.positional), reversed(signature.defaults)),
                    *zip([each.arg for each in signature.kwonlyargs], signature.kw_defaults)]
        bound = dict.fromkeys(function.parameters, UNKNOWN) | {name: constant_of(node) for name, node in defaults}
        if signature.vararg and (rest := arguments[len(function.positional):]):
            bound[signature.vararg.arg] = collection_of(rest)
    bound |= zip(function.positional, arguments)
    return bound | {name: value for name, value in keywords.items() if name in bound}


def _without_constants(value):
    return replace(value, exactly=None) if isinstance(value.exactly, (Constant, Items)) else value
