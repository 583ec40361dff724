"""Follows an object through code that's outside its class, and on into the class's own methods."""
from stet import Ingredient

from .holding import HoldingWalker
from .values import SELF, UNKNOWN

# The code that runs inside one of the class's public methods has this among its variables.
JUDGED = "is judged in its class"


class OutsideWalker(HoldingWalker):
    def surroundings(self, function, bound, closure):
        # A caller's closure is the caller's to answer for, wherever it's called.
        is_judged = JUDGED in (closure.scope if closure else self.locals).values
        if not function.is_private and bound.get(function.receiver) == SELF:
            is_judged |= self.tracer.own.is_method(function)
        return super().surroundings(function, bound, closure) | ({JUDGED: UNKNOWN} if is_judged else {})

    def change(self, node, ingredient):
        """A public method answers for its own changes, but it can't know that it was passed one of the fields."""
        judged = self.tracer.own.changed_at.get(node, ()) if JUDGED in self.locals.values else ()
        if ingredient not in judged and Ingredient.any_field not in judged:
            super().change(node, ingredient)
