"""Follows the functions that are passed around as values, such as lambdas and nested functions."""
import ast
from dataclasses import replace

from .managers import ManagerWalker
from .syntax import defaults_of
from .values import SELF, UNKNOWN, Closure, Constant, Items, Value, any_of, callable_value


class ClosureWalker(ManagerWalker):
    def __init__(self, tracer, function, bound):
        super().__init__(tracer, function, bound)
        self.start = bound
        # The call that led here, in the method that's being checked. That method's own closures are made just once.
        self.origin = tracer.call_graph.outermost_call()
        self.made_in = {}  # by a loop's node, the functions that it's been seen to put in each variable

    def knowledge(self):
        return super().knowledge(), self.tracer.versions.generation

    def repeat(self, node, go_round, finish):
        """A loop inside another starts with the closures that it made last time, or their rounds would multiply."""
        made = self.made_in.setdefault(node, {})
        for name in made.keys() & self.locals.values.keys():
            self.locals.bind(name, self.locals.get(name).merge(Value(callables=made[name])))
        before = dict(self.locals.values)

        def note_and_finish():
            for name, value in before.items():
                if added := self.locals.get(name).callables - value.callables:
                    made[name] = added.union(made.get(name, ()))
            finish()

        super().repeat(node, go_round, note_and_finish)

    def write_out_loop(self, target, values, body, finish):
        def own_round():
            self.made_in = {}
            body()

        super().write_out_loop(target, values, own_round, finish)

    def evaluate_Lambda(self, node):
        defaults = []
        for name, default in defaults_of(node).items():
            value = self.evaluate(default)
            if value.parts or value == SELF:
                defaults.append((name, Value(value.exactly if value == SELF else None, value.parts)))
            if value.callables:
                self.locals.bind(default, self.locals.values.get(default, value).merge(value))
        function, scope = self.tracer.nested_function(node, self.function), self.locals
        if self.origin:
            scope = self.tracer.versions.scope_for(function, scope, self.start, self.origin)
        return callable_value(Closure(function, scope, tuple(defaults)))

    def run_FunctionDef(self, node):
        closure = self.evaluate_Lambda(node)
        # If nothing else uses it, then its decorator must have registered it somewhere.
        if node.decorator_list and node.name not in self.function.names:
            self.hand_over(closure)
        self.assign(ast.Name(node.name), closure)

    run_AsyncFunctionDef = run_FunctionDef

    def maybe_call(self, node, value, arguments=UNKNOWN):
        """Any item of `arguments` may be passed for any parameter."""
        results = []
        for each in value.callees():
            with self.optional():
                results.append(self.call(node, each, [], {None: Value(None, arguments.parts)}))
        return any_of(results)

    def hand_over(self, value):
        self.tracer.add_callbacks(value)

    def passed_to_recursion(self, node, value, is_repeated):
        """A recursion might build new names and closures without end, so they're not passed on."""
        if isinstance(value.source, (ast.Constant, ast.Lambda)) and not is_repeated:
            return value
        self.maybe_call(node, value)
        is_built = isinstance(value.exactly, (Constant, Items, Closure))
        return replace(value, exactly=None if is_built else value.exactly, callables=frozenset())
