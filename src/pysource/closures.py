"""Follows the functions that are passed around as values, such as lambdas and nested functions."""
import ast
from dataclasses import replace

from .syntax import defaults_of
from .values import SELF, UNKNOWN, Closure, Constant, Items, Value, any_of, callable_value
from .versions import VersionWalker


class ClosureWalker(VersionWalker):
    def evaluate_Lambda(self, node):
        defaults = []
        for name, default in defaults_of(node).items():
            value = self.evaluate(default)
            if value.parts or value == SELF:
                defaults.append((name, Value(value.exactly if value == SELF else None, value.parts)))
            if value.callables:
                self.locals.add_function_default(default, value)
        function = self.tracer.nested_function(node, self.function)
        return callable_value(Closure(function, self.scope_for(function), tuple(defaults), type(self)))

    def run_FunctionDef(self, node):
        closure = self.evaluate_Lambda(node)
        # If nothing else uses it, then its decorator must have registered it somewhere.
        if node.decorator_list and node.name not in self.function.names:
            self.hand_over(closure)
        self.assign(ast.Name(node.name), closure)

    run_AsyncFunctionDef = run_FunctionDef

    def maybe_call(self, node, value, arguments=UNKNOWN):
        """Any item of `arguments` may be passed for any parameter."""
        results = []
        for each in value.callees():
            with self.optional():
                results.append(self.call(node, each, [], {None: Value(None, arguments.parts)}))
        return any_of(results)

    def hand_over(self, value):
        self.tracer.add_callbacks(value)

    def passed_to_recursion(self, node, value, is_repeated):
        """A recursion might build new names and closures without end, so they're not passed on."""
        if isinstance(value.source, (ast.Constant, ast.Lambda)) and not is_repeated:
            return value
        self.maybe_call(node, value)
        is_built = isinstance(value.exactly, (Constant, Items, Closure))
        return replace(value, exactly=None if is_built else value.exactly, callables=frozenset())
