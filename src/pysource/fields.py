"""Follows the attributes and items that a method reads, sets and deletes."""
import ast
import itertools
from dataclasses import replace

from stet import Action, Ingredient

from .library import MUTATORS, SPECIALS, UNCALLED_MUTATORS
from .slots import entry_of
from .stores import StoreWalker
from .syntax import dotted_names, quoted
from .values import (
    SELF, TYPE, UNKNOWN, VARS, Constant, Items, Method, Mutator, Owner, Slot, Value, any_of, callable_value,
    constant_of,
)


class FieldWalker(StoreWalker):
    def evaluate_Attribute(self, node, is_read=True):
        if cls := self.class_named_by(node):
            return cls
        base = self.evaluate(node.value) if is_read else self.refer(node.value)
        if node.attr in UNCALLED_MUTATORS and not self.is_store(base):
            self.mutate(node, base)
        if is_read and "AttributeError" in self.caught and self.may_lack(base, node.attr):
            self.may_fail(node)
        value = self.attribute(node, base, node.attr, is_read)
        if node.attr in MUTATORS and base.holders() and not self.is_store(base):
            return replace(value, exactly=Mutator(Value(None, base.parts)))
        return value

    def class_named_by(self, node):
        """Returns the Value of a class that's named like `member.Member`, or else None."""
        names = dotted_names(node)
        is_global = names and names[0] not in self.locals.values
        return self.tracer.class_value(self.function.module, node) if is_global else None

    def may_lack(self, base, name):
        if isinstance(base.exactly, Owner):
            is_built_in = name in ("__dict__", "__class__")
            return not (is_built_in or self.tracer.family.lookup(name) or self.is_keyed_store(Slot(name)))
        return not isinstance(base.exactly, Method)

    def attribute(self, node, base, name, is_read=True):
        owner = base.exactly
        if isinstance(owner, Method) and name in ("fget", "__func__"):
            return base
        if isinstance(owner, Method) and name == "fset":
            setter = self.tracer.family.lookup(owner.function.name, "setter", owner.owner.skip)
            return callable_value(Method(setter, owner.owner)) if setter else UNKNOWN
        if not isinstance(owner, Owner):
            changer = not self.tracer.family.lookup(name) and self.tracer.neighbors.changer_of(name)
            if changer and is_read and base.holders():
                self.act(node, Action.relies_on(f"{quoted(node)}, which {changer} can change from outside this object"))
            return self.narrowed(base, name).inside()
        if name in ("__dict__", "__class__"):
            return TYPE if name == "__class__" else VARS if owner.is_instance else UNKNOWN
        function = self.tracer.family.lookup(name, skip=owner.skip)
        if function is None:
            value = self.load(node, Slot(name), is_read)
            value = replace(value.merge(self.supplied(node, base, name)), exactly=value.exactly)
            names = constant_of(self.tracer.family.constants.get(name)).exactly
            return replace(value, exactly=names) if isinstance(names, Items) else value
        self.tracer.sightings.note_lookup(node, function)
        if function.is_property and owner.is_instance:
            return self.call_method(node, Method(function, owner), [], {})
        if self.tracer.family.is_reassigned(name):
            self.load(node, Slot(name), is_read)
        return callable_value(Method(function, owner))

    def narrowed(self, base, name):
        """If the base may be the object, then just this field is in doubt. A member may lead to any."""
        is_field = name != "__dict__" and not self.tracer.family.lookup(name)
        return base.narrowed(name) if is_field else base

    def supplied(self, node, base, name):
        """Returns what the class's __getattr__ may give for a name that it has no member of."""
        family = self.tracer.family
        if not (family.lookup("__getattr__") and family.may_be_missing(name)) or self.figures_in(Slot(name)):
            return UNKNOWN
        with self.optional():
            value = self.call_special(node, base, "__getattr__", Value(Constant(name)))
        return value or UNKNOWN

    def set_attribute(self, node, base, name, value):
        if not isinstance(base.exactly, Owner):
            self.mutate(node, self.narrowed(base, name))
        elif name == "__dict__":
            self.mutate(node, VARS)
        elif setter := self.tracer.family.lookup(name, "setter"):
            self.call_method(node, Method(setter, base.exactly), [value], {})
        else:
            if self.function.name != "__setattr__":
                self.call_special(node, base, "__setattr__", Value(Constant(name)), value)
            self.store(node, Slot(name), value)

    def run_Assign(self, node):
        """After `self.rows = rows`, the local name is one for the field."""
        super().run_Assign(node)
        fields = [each for each in node.targets if isinstance(each, ast.Attribute)]
        names = [each for each in [node.value, *node.targets] if isinstance(each, ast.Name)]
        for field, name in itertools.product(fields, names):
            changed = self.tracer.sightings.changes_at(field)
            if changed and self.tracer.family.collections & {field.attr, name.id}:
                self.put_into(name, Value(None, frozenset((ingredient, 0) for ingredient in changed)))

    def delete_attribute(self, node, base, name):
        if not isinstance(base.exactly, Owner):
            self.mutate(node, self.narrowed(base, name))
        elif deleter := self.tracer.family.lookup(name, "deleter"):
            self.call_method(node, Method(deleter, base.exactly), [], {})
        else:
            self.remove(node, Slot(name))

    def evaluate_Subscript(self, node, is_read=True):
        base = self.evaluate(node.value) if is_read else self.refer(node.value)
        key = self.evaluate(node.slice)
        self.may_fail(node)
        return base.copied() if isinstance(node.slice, ast.Slice) else self.item(node, base, key, is_read)

    def item(self, node, base, key, is_read=True):
        if slot := self.entry(base, key):
            return self.load(node, slot, is_read)
        if base == SELF:
            return self.call_special(node, base, "__getitem__", key) or self.own_items(node, is_read).inside()
        if base == VARS:
            self.act(node, Action.reads(Ingredient.any_field))
            return Value(None, frozenset({(Ingredient.any_field, 0)}))
        return base.inside()

    def set_item(self, node, base, key, value):
        if slot := self.entry(base, key):
            self.store(node, slot, value)
        elif not self.call_special(node, base, "__setitem__", key, value):
            self.mutate(node, base)

    def delete_item(self, node, base, key, may_be_missing=False):
        if slot := self.entry(base, key):
            return self.remove(node, slot, may_be_missing)
        if self.call_special(node, base, "__delitem__", key):
            return
        if not may_be_missing:
            self.may_fail(node)
        # A name that's only known at run time is nearly always a figure's, but there's no telling which.
        if base == VARS:
            self.tracer.add_gap(self.place(node), f"there's no telling what {quoted(node)} removes")
        else:
            self.mutate(node, base)

    def item_of(self, node, collection):
        if collection == SELF:
            collection = self.call_special(node, SELF, "__iter__") or self.own_items(node)
        return collection.inside()

    def show(self, node, value):
        is_shown = value == SELF and any(self.call_special(node, SELF, name) for name in ("__str__", "__repr__"))
        if value in (SELF, VARS) and not is_shown:
            self.act(node, Action.reads(Ingredient.any_field))

    def operate(self, node, cause, operands):
        results = [self.item(node, VARS, UNKNOWN).wrapped()] if VARS in operands else []
        for name in SPECIALS[cause].split() if SELF in operands else []:
            if self.tracer.family.lookup(f"__{name}__"):
                with self.optional():
                    results.append(self.call_special(node, SELF, f"__{name}__", any_of(operands).merge(UNKNOWN)))
        return any_of([UNKNOWN, *results])

    def capture(self, pattern, subject):
        match pattern:
            case ast.MatchAs(name=str(name), pattern=inner) if subject == SELF:
                self.locals.bind(name, SELF)
                if inner:
                    self.capture(inner, SELF)
            case ast.MatchClass() if subject == SELF:
                for inner in pattern.patterns:
                    super().capture(inner, self.item(pattern, VARS, UNKNOWN))
                for name, inner in zip(pattern.kwd_attrs, pattern.kwd_patterns):
                    super().capture(inner, self.attribute(pattern, SELF, name))
            case _:
                super().capture(pattern, subject)

    def own_items(self, node, is_read=True):
        """Returns the items of an object that inherits from a collection."""
        return self.load(node, Slot("self[...]"), is_read)

    def call_special(self, node, base, name, *arguments):
        """Calls a method such as __len__, if this is the object and it has one. Else returns None."""
        function = base == SELF and self.tracer.family.lookup(name)
        return self.call_method(node, Method(function, SELF.exactly), list(arguments), {}) if function else None

    def entry(self, base, key):
        return entry_of(base.exactly, key.exactly) if self.is_store(base) else None

    def is_store(self, value):
        return value == VARS or self.is_keyed_store(value.exactly)

    def mutate(self, node, value):
        """Changes a value in place, and so every field that it's a part of."""
        if value == SELF:
            value = self.own_items(node, is_read=False)
        being_filled = [Ingredient.figure(f.index) for f in self.tracer.figures if self.function in f.fillers]
        for ingredient in [Ingredient.any_field] if value == VARS else value.holders():
            if ingredient not in being_filled:
                self.change(node, ingredient)
        if value.doubts():
            self.perhaps_mutate(node, value, quoted(node))

    def perhaps_mutate(self, node, value, mention):
        for name in value.doubts():
            self.act(node, Action.may_change(Ingredient.field(name) if name else Ingredient.any_field, mention))
