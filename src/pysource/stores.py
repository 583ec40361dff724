"""Tells what it means to read, set or remove an attribute, which may be where a figure is stored."""
import ast
from dataclasses import replace

from stet import Action, Ingredient

from .expressions import ExpressionWalker
from .slots import Sign, placeholder_of, signs_of
from .values import ANY_KEY, Constant, Slot, Value


class StoreWalker(ExpressionWalker):
    is_probing = False  # true in a test that only asks whether an answer is stored

    def act(self, node, action):
        super().act(node, action)
        self.tracer.sightings.note_input(node, action, self.steps[-1])

    def is_in_constructor(self):
        return self.function.is_constructor

    def as_in_class(self, node):
        """Returns the expression with `self` as the object's name."""
        return node

    def is_keyed_store(self, slot):
        """Returns whether this is a dictionary whose entries are figures."""
        return isinstance(slot, Slot) and slot.key is None and any(f.slot.key for f in self.figures_in(slot))

    def figures_in(self, slot):
        """Returns the figures whose answers the slot may hold."""
        figures = [f for f in self.tracer.figures if f.slot and f.slot.attribute == slot.attribute]
        if slot.key is None:
            return figures
        if slot.key != ANY_KEY and (exact := [f for f in figures if f.slot == slot]):
            return exact
        keyed = [f for f in figures if f.slot.key == ANY_KEY]
        return [f for f in keyed if self.function in f.fillers] or (figures if slot.key == ANY_KEY else keyed)

    def ingredients_in(self, slot):
        if any(figure.has_flag(slot) for figure in self.tracer.figures):
            return []
        return [Ingredient.figure(f.index) for f in self.figures_in(slot)] or [Ingredient.field(slot.attribute)]

    def load(self, node, slot, is_read=True):
        self.tracer.sightings.note_load(slot.attribute)
        ingredients = self.ingredients_in(slot)
        only_looks = self.is_keyed_store(slot) or (self.is_probing and self.figures_in(slot))
        if is_read and not only_looks:
            for ingredient in ingredients:
                self.act(node, Action.reads(ingredient))
        return Value(slot, frozenset((ingredient, 0) for ingredient in ingredients))

    def outdate_looks(self):
        """An answer may be stored now, so a variable that was read from a memo no longer says what's in it."""
        def outdated(_, value):
            if isinstance(slot := value.exactly, Slot) and not self.is_keyed_store(slot):
                if self.ingredients_in(slot) != [Ingredient.field(slot.attribute)]:
                    return replace(value, exactly=None)
            return value

        self.locals.revise(outdated)

    def store(self, node, slot, value):
        spellings = [placeholder_of(value.source)]
        if isinstance(value.exactly, Constant):
            spellings.append(repr(value.exactly.value))
        for figure in self.tracer.figures:
            if any(figure.is_emptied_by(Sign(slot, frozenset({each}))) for each in spellings):
                self.clear(node, figure)
            elif figure.has_flag(slot):
                self.reset_flag(node, figure, value)
            elif figure in self.figures_in(slot):
                self.store_answer(node, figure, value)
        self.change_field(node, slot)

    def reset_flag(self, node, figure, value):
        """The old answer is still there while the flag is set, and this may bring it back."""
        self.outdate_looks()
        self.act(node, Action.stores(figure.index))
        function = self.function.outer or self.function
        if isinstance(value.exactly, Constant) and not figure.is_renewed_with(node, function, self.tracer.family):
            self.change(node, self.tracer.draft.flag_of(figure))
            self.remark(node, f"an old answer for {figure.name} now counts as up to date")

    def store_answer(self, node, figure, value):
        self.outdate_looks()
        is_formula = value.source and ast.dump(self.as_in_class(value.source)) in figure.formulas
        if self.function in figure.fillers or is_formula:
            if figure.slot.key != ANY_KEY:
                self.act(node, Action.finds_empty(figure.index))
            self.act(node, Action.stores(figure.index))
            return
        # Nothing says that an answer from elsewhere is right, so it doesn't count as a clearing.
        if not self.is_in_constructor():
            self.act(node, Action.stores(figure.index))
        self.change(node, Ingredient.figure(figure.index))

    def remove(self, node, slot, may_be_missing=False):
        """Removing fails if there's nothing there. A figure is then empty, and a field unchanged."""
        for figure in self.figures_in(slot):
            if figure.is_emptied_by(Sign(slot)):
                self.clear(node, figure)
        if not may_be_missing:
            self.may_fail(node)
        self.change_field(node, slot)

    def change_field(self, node, slot):
        if Ingredient.field(slot.attribute) in self.ingredients_in(slot):
            self.change(node, Ingredient.field(slot.attribute))

    def change(self, node, ingredient):
        self.act(node, Action.changes(ingredient))
        self.tracer.sightings.note_change(node, ingredient)
        self.tracer.draft.note_marks(self.function.module, node.lineno)

    def clear(self, node, figure):
        self.act(node, Action.clears(figure.index))
        self.tracer.draft.note_clearing(self.function.module, node, figure)
        self.tracer.call_graph.note_clearer(self.function)
        if figure.is_standalone:
            self.change(node, Ingredient.figure(figure.index))

    def outcomes(self, test):
        signs = signs_of(test, lambda name: self.locals.get(name).exactly)
        empties = [(outcome, f) for outcome, sign in signs for f in self.tracer.figures if f.is_emptied_by(sign)]
        was_probing, self.is_probing = self.is_probing, bool(empties)
        outcomes = super().outcomes(test)
        self.is_probing = was_probing
        for outcome, figure in empties:
            if outcome in outcomes:
                outcomes[outcome].append(Action.finds_empty(figure.index))
        return outcomes
