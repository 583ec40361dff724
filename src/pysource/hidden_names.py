"""Finds the names that aren't spelled out: those given in strings, and Python's special methods."""
import ast
from dataclasses import dataclass

from . import library
from .mentions import ANY_FIELD, Kind, Mentions, Reach, Touch, named, selected
from .values import UNKNOWN, Constant, Value, any_of


@dataclass(frozen=True)
class Attributes:
    """An object's __dict__."""
    owner: Value


def _text_of(value):
    [part] = selected(value, Reach.NAMED)
    return part.source if isinstance(part.source, str) and part.source != ANY_FIELD else None


class AllMentions(Mentions):
    def attributes_of(self, owner):
        return Value(Attributes(owner), named(ANY_FIELD, self.is_self(owner)).parts)

    def computed(self, node, kind, base, key):
        """Reads or changes an attribute whose name isn't known here, though a caller may know it."""
        if self.function.name in ("__getattr__", "__getattribute__", "__setattr__", "__delattr__"):
            return UNKNOWN  # It's only passing on a name that's been counted.
        is_own_read = kind == Kind.READS and self.is_receiver(base)
        for part in selected(UNKNOWN if is_own_read else key, Reach.NAMED, self.is_self(base)):
            self.touches.add(Touch(node, kind, part, base.exactly))
        if kind == Kind.CHANGES:
            self.touch_attributes(node, kind, base)
        return Value(None, frozenset((part, 0) for part in selected(key, Reach.NAMED, self.is_self(base))))

    def get_by_key(self, node, base, key, is_read=True):
        if name := _text_of(key):
            return self.attribute(node, base, name, is_read)
        return self.computed(node, Kind.READS, base, key)

    def set_by_key(self, node, base, key, value):
        if name := _text_of(key):
            self.set_attribute(node, base, name, value)
        else:
            self.computed(node, Kind.CHANGES, base, key)

    def delete_by_key(self, node, base, key):
        if name := _text_of(key):
            self.delete_attribute(node, base, name)
        elif not self.is_receiver(base):  # One of the object's own is nearly always a figure.
            self.computed(node, Kind.CHANGES, base, key)

    def attribute(self, node, base, name, is_read=True):
        return self.attributes_of(base) if name == "__dict__" else super().attribute(node, base, name, is_read)

    def set_attribute(self, node, base, name, value):
        self.call_special(node, base, "__setattr__")
        super().set_attribute(node, base, name, value)

    def item(self, node, base, key, is_read):
        if isinstance(base.exactly, Attributes):
            return self.get_by_key(node, base.exactly.owner, key, is_read)
        return self.call_special(node, base, "__getitem__", key).merge(base.inside())

    def set_item(self, node, base, key, value):
        if isinstance(base.exactly, Attributes):
            return self.set_by_key(node, base.exactly.owner, key, value)
        self.call_special(node, base, "__setitem__", key, value)
        self.mutate(node, base)

    def delete_item(self, node, base, key):
        if isinstance(base.exactly, Attributes):
            return self.delete_by_key(node, base.exactly.owner, key)
        self.call_special(node, base, "__delitem__", key)
        self.mutate(node, base)

    def call_library(self, node, name, receiver, arguments, keywords):
        for each in [*arguments, *keywords.values()]:
            if isinstance(each.exactly, Attributes):
                self.computed(node, Kind.READS, each.exactly.owner, UNKNOWN)
        if isinstance(receiver.exactly, Attributes):
            return self.call_on_attributes(node, name, receiver.exactly.owner, arguments, keywords)
        if name in ("__setattr__", "__delattr__") and len(arguments) == 1 + (name == "__setattr__"):
            arguments = [receiver, *arguments]
        match name.strip("_"), arguments:
            case "getattr" | "hasattr", [base, key, *default]:
                return any_of([self.get_by_key(node, base, key), *default])
            case "setattr", [base, key, value]:
                self.set_by_key(node, base, key, value)
            case "delattr", [base, key]:
                self.delete_by_key(node, base, key)
            case "vars", [base]:
                return self.attributes_of(base)
            case "globals", []:
                return self.attributes_of(UNKNOWN)
            case "asdict" | "astuple", [base]:
                self.computed(node, Kind.READS, base, UNKNOWN)
            case "attrgetter" | "methodcaller", _:
                for key in arguments if name == "attrgetter" else arguments[:1]:
                    path = _text_of(key)
                    for each in [Value(Constant(step)) for step in path.split(".")] if path else [key]:
                        self.get_by_key(node, UNKNOWN, each)
            case _:
                is_builtin = isinstance(node.func, ast.Name)
                self.call_specials(node, name if is_builtin else None, any_of(arguments[:1]))
                return super().call_library(node, name, receiver, arguments, keywords)
        return UNKNOWN

    def call_on_attributes(self, node, name, base, arguments, keywords):
        match name, arguments:
            case "get", [key, *_]:
                return self.get_by_key(node, base, key)
            case "pop", [key, *_]:
                self.delete_by_key(node, base, key)
            case "setdefault", [key, *_]:
                self.set_by_key(node, base, key, UNKNOWN)
                return self.get_by_key(node, base, key)
            case "update", [] if None not in keywords:
                for key, value in keywords.items():
                    self.set_attribute(node, base, key, value)
            case _:
                return self.computed(node, Kind.CHANGES if name in library.MUTATORS else Kind.READS, base, UNKNOWN)
        return UNKNOWN

    def capture(self, pattern, subject):
        for node in ast.walk(pattern):
            if isinstance(node, ast.MatchClass):
                for key in [Value(Constant(name)) for name in node.kwd_attrs] + [UNKNOWN] * len(node.patterns):
                    subject = subject.merge(self.get_by_key(node, UNKNOWN, key).wrapped())
        super().capture(pattern, subject)

    # Special methods

    def call_special(self, node, base, name, *arguments):
        if self.is_receiver(base):
            return self.call(node, (name, "get"), base, dict(enumerate(arguments, 1)), is_implied=True)
        # With no telling what class it is, what's passed and returned isn't followed.
        self.call(node, (name, "get"), is_implied=True)
        return UNKNOWN

    def call_specials(self, node, cause, base=UNKNOWN):
        names = library.SPECIALS.get(cause, "").split()
        return any_of([self.call_special(node, base, f"__{name}__") for name in names])

    def evaluate(self, node):
        match node:
            case ast.BinOp(op=operator) | ast.UnaryOp(op=operator):
                self.call_specials(node, type(operator).__name__)
            case ast.Compare():
                for operator in node.ops:
                    self.call_specials(node, type(operator).__name__)
        return super().evaluate(node)

    def run_AugAssign(self, node):
        self.call_specials(node.target, type(node.op).__name__)
        super().run_AugAssign(node)

    def require(self, test, wanted, otherwise):
        super().require(test, wanted, otherwise)
        if isinstance(test, (ast.Name, ast.Attribute)):
            self.call_specials(test, "bool", self.tested[-1])

    def item_of(self, node, collection):
        return self.call_specials(node, "iter", collection).merge(collection).inside()

    def show(self, node, value):
        self.call_specials(node, "str", value)
        self.touch_attributes(node, Kind.READS, value)

    def enter(self, manager, body):
        super().enter(manager, lambda value: body(self.call_specials(manager, "with", value).merge(value)))
