"""Follows a generator's `yield`."""
import ast

from stet import Action, Ending, Ingredient

from .library_calls import LibraryWalker
from .values import UNKNOWN


class GeneratorWalker(LibraryWalker):
    is_entry = False  # true if the caller is outside the class

    def evaluate_Yield(self, node):
        value = self.evaluate(node.value) if node.value else UNKNOWN
        self.results.append(value.wrapped() if isinstance(node, ast.Yield) else value.copied())
        self.failure_count += 1
        self.pause(node)
        return UNKNOWN

    evaluate_YieldFrom = evaluate_Yield

    def pause(self, node):
        """Adds the steps of what may happen while the generator waits at a `yield`."""
        if self.is_entry:
            self.act(node, Action.yields)
            self.act(node, Action.may_change(Ingredient.any_field, None))
            self.may_fail(node)
        elif not self.function.is_context_manager:
            # Its caller may never ask for more. Python then closes it by an exception, which a `finally` sees,
            # but which skips the rest of any context manager that it's in.
            with self.optional():
                self.end(node, Ending.returns)
