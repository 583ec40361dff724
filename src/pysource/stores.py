"""Tells what it means to read, set or remove an attribute, which may be where a figure is stored."""
from stet import Action, Ingredient

from .expressions import ExpressionWalker
from .slots import marks_of
from .values import Value


class StoreWalker(ExpressionWalker):
    def figures_in(self, slot):
        return [figure for figure in self.tracer.figures if figure.slot == slot]

    def load(self, node, slot, is_read=True):
        figures = self.figures_in(slot)
        ingredients = [Ingredient.figure(f.index) for f in figures] or [Ingredient.field(slot.attribute)]
        if is_read:
            for ingredient in ingredients:
                self.act(node, Action.reads(ingredient))
        return Value(slot, frozenset((ingredient, 0) for ingredient in ingredients))

    def store(self, node, slot, value):
        figures = self.figures_in(slot)
        for figure in figures:
            self.set_by_hand(node, figure)
        if not figures:
            self.act(node, Action.changes(Ingredient.field(slot.attribute)))

    def set_by_hand(self, node, figure):
        """Nothing says that such an answer is right, so it doesn't count as a clearing."""
        if not self.function.is_constructor:
            self.act(node, Action.stores(figure.index))
        self.act(node, Action.changes(Ingredient.figure(figure.index)))

    def remove(self, node, slot, may_be_missing=False):
        """Removing fails if there's nothing there. A figure is then empty, and a field unchanged."""
        figures = self.figures_in(slot)
        for figure in figures:
            self.clear(node, figure)
        if not may_be_missing:
            self.may_fail(node)
        if not figures:
            self.act(node, Action.changes(Ingredient.field(slot.attribute)))

    def clear(self, node, figure):
        self.act(node, Action.clears(figure.index))

    def outcomes(self, test):
        outcomes = super().outcomes(test)
        for outcome, mark in self.marks_of(test):
            if outcome in outcomes:
                outcomes[outcome] += [Action.finds_empty(f.index) for f in self.figures_in(mark.slot)]
        return outcomes

    def marks_of(self, test):
        return marks_of(test, lambda name: self.locals.get(name).exactly)
