"""Follows calls of built-in functions and of library code, which are known by their names."""
import ast
import re

from stet import Action, Ingredient

from . import library
from .fields import FieldWalker
from .slots import EMPTY, Sign
from .syntax import quoted
from .values import SELF, TYPE, UNKNOWN, VARS, Constant, Method, Owner, Slot, Value, any_of, by_position, library_result


class LibraryWalker(FieldWalker):
    def inherited_collection(self, node, receiver, name, is_read):
        """In a subclass of list or dict, `self.append` is a method of the object's own items."""
        owner = receiver.exactly
        is_collection_method = name in library.MUTATORS | library.COPYING_METHODS | library.PICKING_METHODS
        if is_collection_method and isinstance(owner, Owner) and not self.tracer.family.lookup(name, skip=owner.skip):
            return self.own_items(node, is_read).merge(self.supplied(node, receiver, name))
        return receiver

    def call_on_object(self, node, name, receiver, arguments, keywords, is_used):
        """Follows a call that works on the object or its stores, and returns None for any other."""
        if name == "super" and (skip := self.tracer.family.skip_for_super(self.function)):
            return Value(Owner(not self.function.is_class_method, skip))
        if name == "cache_clear" and isinstance(receiver.exactly, Method):
            figure = self.tracer.figure_of(receiver.exactly.function)
            if figure and not figure.slot:
                self.clear(node, figure)
            return UNKNOWN
        if name == "__setattr__" and (isinstance(receiver.exactly, Owner) or arguments[:1] == [SELF]):
            # The class's own __setattr__ is only passing on an assignment that's been counted.
            if self.function.name != "__setattr__" and len(arguments) >= 2:
                self.set_item(node, VARS, *arguments[-2:])
            return UNKNOWN
        if name == "__delattr__" and (isinstance(receiver.exactly, Owner) or arguments[:1] == [SELF]):
            if self.function.name != "__delattr__" and arguments:
                self.delete_item(node, VARS, arguments[-1])
            return UNKNOWN
        if isinstance(node.func, ast.Name) and arguments and isinstance(arguments[0].exactly, Owner):
            return self.call_reflection(node, name, *arguments)
        if self.is_store(receiver):
            return self.call_on_store(node, name, receiver, arguments, keywords, is_used)
        if name == "clear" and isinstance(slot := receiver.exactly, Slot):
            emptied = [f for f in self.figures_in(slot) if f.is_emptied_by(Sign(slot, frozenset({EMPTY})))]
            for figure in emptied:
                self.clear(node, figure)
            return UNKNOWN if emptied else None
        return None

    def run_For(self, node):
        """Follows a loop that looks for every cached_property, and is sure to find each of them."""
        match node:
            case ast.For(body=[ast.If(test=ast.Call(func=ast.Name(id="isinstance"), args=[_, kind]), orelse=[])]):
                figures = self.properties_listed_by(node.iter, self.function.module.original_name(kind))
            case _:
                figures = None
        if not figures:
            return super().run_For(node)
        name = node.target.elts[0] if isinstance(node.target, ast.Tuple) else node.target
        names = [Value(Constant(figure.slot.attribute)) for figure in figures]
        self.write_out_loop(name, names, lambda: self.run(node.body[0].body), lambda: self.run(node.orelse))

    def properties_listed_by(self, iterable, kind):
        figures = [f for f in self.tracer.figures if f.kept_by == f"@{kind}" and f.slot]
        code = re.sub(r"^(?:list|tuple)\((.*)\)$", r"\1", ast.unparse(self.as_in_class(iterable)))
        code = re.sub(r"\.(items|keys)\(\)$", "", code).replace("self.__class__", "type(self)")
        if code in ("vars(type(self))", "type(self).__dict__"):
            # A class's own namespace doesn't have what it inherits.
            return [figure for figure in figures if figure.decorated.owner is self.tracer.family.lineage[0]]
        everywhere = ("self.__dict__", "vars(self)", "dir(self)", "dir(type(self))", "inspect.getmembers(type(self))")
        return figures if code in everywhere else None

    def call_reflection(self, node, name, owner, key=UNKNOWN, value=UNKNOWN, *_):
        """Follows a built-in function that looks into the object, and returns None for any other."""
        slot = self.entry(VARS, key)
        match name:
            case "type":
                return TYPE
            case "vars":
                return self.attribute(node, owner, "__dict__")
            case "getattr":
                return self.attribute(node, owner, slot.attribute) if slot else self.item(node, VARS, key)
            case "hasattr":
                function = slot and self.tracer.family.lookup(slot.attribute)
                if figure := function and self.tracer.figure_of(function):
                    self.act(node, Action.calculates(figure.index))
                elif slot:
                    self.attribute(node, owner, slot.attribute)
                else:
                    self.item(node, VARS, key)
            case "setattr" if slot:
                self.set_attribute(node, owner, slot.attribute, value)
            case "delattr" if slot:
                self.delete_attribute(node, owner, slot.attribute)
            case "setattr":
                self.set_item(node, VARS, key, value)
            case "delattr":
                self.delete_item(node, VARS, key)
            case "len":
                return self.call_special(node, owner, "__len__") or self.own_items(node).copied()
            case _ if name in library.ITERATING_FUNCTIONS:
                return self.item_of(node, owner).wrapped()
            case _:
                return None
        return UNKNOWN

    def call_on_store(self, node, name, store, arguments, keywords, is_used):
        """Follows a method of a dictionary in which figures may be stored."""
        match name, arguments:
            case "get", [key, *_]:
                return self.item(node, store, key)
            case "pop", [key, *default]:
                # Taking an old answer out isn't using it as the figure.
                slot = self.entry(store, key)
                value = self.item(node, store, key, is_used and not self.figures_in(slot)) if slot else UNKNOWN
                self.delete_item(node, store, key, may_be_missing=bool(default))
                return value
            case "setdefault", [key, *_]:
                self.set_item(node, store, key, UNKNOWN)
                return self.item(node, store, key, is_used)
            case "update", [] if None not in keywords:
                for key, value in keywords.items():
                    self.set_item(node, store, Value(Constant(key)), value)
            case "clear", []:
                self.empty(node, store)
            case _ if name in library.MUTATORS:
                self.mutate(node, store)
            case _:
                return self.item(node, store, UNKNOWN)
        return UNKNOWN

    def empty(self, node, store):
        if store == VARS:
            self.mutate(node, store)
        for figure in self.tracer.figures if store == VARS else self.figures_in(store.exactly):
            if figure.slot:
                self.clear(node, figure)

    def call_library(self, node, name, receiver, arguments, keywords, is_used):
        arguments = by_position(node, name, arguments, keywords)
        if name not in library.INCURIOUS_FUNCTIONS and {SELF, VARS} & {*arguments, *keywords.values()}:
            self.act(node, Action.reads(Ingredient.any_field))
        self.may_fail(node)
        if self.change_by_call(node, name, receiver, arguments):
            if name in library.GRADUAL_MUTATORS:
                self.may_fail(node)
        elif self.tracer.neighbors.is_mutator(name) and receiver.holders():
            self.mutate(node, receiver)
        elif name not in library.LOOKING_FUNCTIONS and not (is_used and name in library.ANSWERING_CALLS):
            self.call_unknown(node, name, receiver, [*arguments, *keywords.values()], is_used)

        return library_result(name, self.function.module.homes_of(node.func), receiver, arguments, keywords)

    def call_unknown(self, node, name, receiver, arguments, is_used):
        """Unknown code may change what it's given. That's worth a line in the report if its result is ignored,
        since it must then do something else."""
        mention = None if is_used else quoted(node)
        if VARS in arguments or "" in any_of(arguments).inside().doubts():
            self.act(node, Action.may_change(Ingredient.any_field, mention))
        if not self.tracer.neighbors.is_harmless(name):
            for ingredient in receiver.holders():
                self.act(node, Action.may_change(ingredient, mention))
            self.perhaps_mutate(node, receiver, mention)
        # Most arguments are numbers or are left alone, so these aren't worth a line in the report.
        for ingredient in [] if is_used else any_of(arguments).inside().holders():
            self.act(node, Action.may_change(ingredient, None))
