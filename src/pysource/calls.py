"""Follows calls: into the class's own methods, into functions in the files, and to the library."""
import ast
from dataclasses import replace
from typing import NamedTuple

from stet import Action, Ending, Ingredient, Step

from . import library
from .classes import Function
from .library_calls import LibraryWalker
from .syntax import defaults_of, names_in, quoted
from .values import (
    SELF, TYPE, UNKNOWN, VARS, Closure, Constant, Items, Method, Mutator, Value, any_of, callable_value,
    collection_of, constant_of, from_outside,
)

DEAD_END = Step.choice([])


class WithBody(NamedTuple):
    """One copy of the body of a `with`, which keeps just the paths that leave it in one way."""
    way: str | None  # "return", "break" or "continue", or None if it runs to its end or raises
    label: int  # ends the body
    loop_count: int  # how many loops are around it
    ways: list  # all that have been seen so far


class Walker(LibraryWalker):
    is_entry = False  # true if the caller is outside the class
    awaited = None  # the call that's being awaited
    entering = None  # the call in a `with` that's being entered, and a function that adds its body
    around = None  # if this is a context manager, the steps of its `with`, and the label that ends it
    with_bodies = ()  # those that this code is in, innermost last

    def __init__(self, tracer, function, bound):
        super().__init__(tracer, function, bound)
        self.start = bound
        # The call that led here, in the method that's being checked. That method's own closures are made just once.
        self.origin = tracer.call_graph.outermost_call()
        self.made_in = {}  # by a loop's node, the functions that it's been seen to put in each variable

    def knowledge(self):
        return super().knowledge(), self.tracer.versions.generation

    def repeat(self, node, go_round, finish):
        """A loop inside another starts with the closures that it made last time, or their rounds would multiply."""
        made = self.made_in.setdefault(node, {})
        for name in made.keys() & self.locals.values.keys():
            self.locals.bind(name, self.locals.get(name).merge(Value(callables=made[name])))
        before = dict(self.locals.values)

        def note_and_finish():
            for name, value in before.items():
                if added := self.locals.get(name).callables - value.callables:
                    made[name] = added.union(made.get(name, ()))
            finish()

        super().repeat(node, go_round, note_and_finish)

    def write_out_loop(self, target, values, body, finish):
        def own_round():
            self.made_in = {}
            body()

        super().write_out_loop(target, values, own_round, finish)

    def act(self, node, action):
        super().act(node, action)
        self.tracer.sightings.note_input(node, action, self.steps[-1])

    def evaluate_Call(self, node, is_used=True):
        name, receiver = self.function.module.original_name(node.func), UNKNOWN
        if isinstance(node.func, ast.Attribute):
            name = node.func.attr
            is_read = is_used or name not in library.MUTATORS
            receiver = self.evaluate(node.func.value) if is_read else self.refer(node.func.value)
            receiver = self.inherited_collection(node, receiver, name, is_read)
            callee = UNKNOWN if name == "__setattr__" else self.attribute(node.func, receiver, name)
        else:
            callee = self.evaluate(node.func)
            if Ingredient.any_field in callee.holders():  # It may be any method, as in `getattr(self, name)()`.
                self.act(node, Action.may_change(Ingredient.any_field, None if is_used else quoted(node)))
            if callee == SELF:
                callee = self.attribute(node.func, SELF, "__call__")
        arguments, is_complete = self.evaluate_spread(node.args)
        keywords = {each.arg: self.evaluate(each.value) for each in node.keywords}
        given = any_of([UNKNOWN, *arguments, *keywords.values()])
        if not is_complete:
            keywords[None] = given.wrapped()
            arguments = arguments[:next(at for at, each in enumerate(node.args) if isinstance(each, ast.Starred))]

        if isinstance(callee.exactly, (Method, Closure)):
            return self.call(node, callee.exactly, arguments, keywords)
        if isinstance(callee.exactly, Mutator):
            self.mutate(node, callee.exactly.collection)
        if function := self.function_given_something(node.func, [*arguments, *keywords.values()]):
            return self.call_function(node, function, arguments, keywords)
        if value := self.call_on_object(node, name, receiver, arguments, keywords, is_used):
            return value
        answer = UNKNOWN
        if not isinstance(node.func, ast.Attribute):
            answer = self.maybe_call(node, callee, given.wrapped())
        # A function that's passed along may be called with the other arguments, or with their items.
        results = self.maybe_call(node, given, given)
        if name not in library.PROMPT_CALLERS:
            self.hand_over(given)
        value = self.call_library(node, name, receiver, arguments, keywords, is_used)
        if callee.callables:
            value = value.merge(answer)
        return results.wrapped() if name == "map" else value

    def function_given_something(self, node, arguments):
        """Returns the module's function that's called, if it's handed anything of the object's."""
        if any(name in self.locals.values for name in names_in(node)):
            return None
        if has_something(arguments):
            found = self.tracer.family.project.resolve(self.function.module, node)
            return found if isinstance(found, Function) else None
        return None

    def evaluate_Lambda(self, node):
        defaults = []
        for name, default in defaults_of(node).items():
            value = self.evaluate(default)
            if value.parts or value == SELF:
                defaults.append((name, Value(value.exactly if value == SELF else None, value.parts)))
            if value.callables:
                self.locals.bind(default, self.locals.values.get(default, value).merge(value))
        function, scope = self.tracer.nested_function(node, self.function), self.locals
        if self.origin:
            scope = self.tracer.versions.scope_for(function, scope, self.start, self.origin)
        return callable_value(Closure(function, scope, tuple(defaults)))

    def run_FunctionDef(self, node):
        closure = self.evaluate_Lambda(node)
        # If nothing else uses it, then its decorator must have registered it somewhere.
        if node.decorator_list and node.name not in self.function.names:
            self.hand_over(closure)
        self.assign(ast.Name(node.name), closure)

    run_AsyncFunctionDef = run_FunctionDef

    def maybe_call(self, node, value, arguments=UNKNOWN):
        """Any item of `arguments` may be passed for any parameter."""
        results = []
        for each in value.callees():
            with self.optional():
                results.append(self.call(node, each, [], {None: Value(None, arguments.parts)}))
        return any_of(results)

    def hand_over(self, value):
        self.tracer.add_callbacks(value)

    def call(self, node, callee, arguments, keywords):
        if isinstance(callee, Closure):
            return self.call_function(node, callee.function, arguments, keywords, callee)
        return self.call_method(node, callee, arguments, keywords)

    def call_method(self, node, method, arguments, keywords):
        function = method.function
        if figure := self.tracer.figure_of(function):
            self.outdate_looks()
            self.act(node, Action.reads(Ingredient.figure(figure.index)))
            self.may_fail(node)
            answer = self.tracer.draft.routines[self.tracer.routine(function, from_outside(function))].result
            return Value(None, answer.parts | {(Ingredient.figure(figure.index), 0)})
        if "classmethod" in function.decorators:
            arguments = [TYPE, *arguments]
        elif method.owner.is_instance and "staticmethod" not in function.decorators:
            arguments = [SELF, *arguments]
        return self.call_function(node, function, arguments, keywords)

    def call_function(self, node, function, arguments, keywords, closure=None):
        bound = _bind(function, arguments, keywords, dict(closure.defaults) if closure else {})
        call_graph = self.tracer.call_graph
        is_repeated = call_graph.is_running_from(node, function)
        if call_graph.is_running(function):
            bound = {name: self.settled(node, value, is_repeated) for name, value in bound.items()}
        for name, value in closure.default_functions().items() if closure else ():
            if name not in [*function.positional[:len(arguments)], *keywords]:
                bound[name] = value.merge(bound[name]) if None in keywords else value
        bound = self.variables_for(function, bound, closure)

        self.outdate_looks()
        call_graph.begin_call(self.function, node, function)
        self.failure_count += 1
        if function.is_context_manager and self.entering and self.entering[0] is node and not is_repeated:
            result = self.write_out_manager(node, function, bound)
        else:
            if self.tracer.versions.is_settling:
                routine = self.tracer.routine(function, bound)
            else:
                routine = self.tracer.versions.settled(lambda: self.tracer.routine(function, bound))
            step = Step.call(self.place(node), routine)
            _, result, left_behind = self.tracer.draft.routines[routine]
            self.tracer.sightings.note_input(node, routine, step)
            is_deferred = function.is_generator or (function.is_async and node is not self.awaited)
            self.steps.append(Step.choice([[], [step]]) if is_deferred else step)
            if closure and left_behind:
                closure.scope.take_in(left_behind)
        call_graph.end_call()
        return result

    def variables_for(self, function, bound, closure):
        """Returns all that a function starts with, given the parameters that are `bound`."""
        return (closure.captured() if closure else {}) | bound

    def settled(self, node, value, is_repeated):
        """A recursion might build new names and closures without end, so they're not passed on."""
        if isinstance(value.source, (ast.Constant, ast.Lambda)) and not is_repeated:
            return value
        self.maybe_call(node, value)
        is_built = isinstance(value.exactly, (Constant, Items, Closure))
        return replace(value, exactly=None if is_built else value.exactly, callables=frozenset())

    def evaluate_Await(self, node, is_used=True):
        self.awaited = node.value
        if isinstance(node.value, ast.Call):
            return self.evaluate_Call(node.value, is_used)
        value = self.evaluate(node.value)
        self.may_fail(node)
        return value

    def enter(self, manager, body):
        outer, self.entering = self.entering, (manager, body)
        value = self.evaluate(manager)
        is_written_out, self.entering = self.entering is None, outer
        if not is_written_out:
            self.call_special(manager, value, "__enter__")
            with self.recording() as steps:
                body(value)
            with self.recording() as cleanup:
                self.call_special(manager, value, "__exit__", UNKNOWN, UNKNOWN, UNKNOWN)
            self.steps.append(Step.finally_(steps, cleanup))

    def write_out_manager(self, node, function, bound):
        """Adds the steps of a @contextmanager, with the body of the `with` at its `yield`. The manager runs to
        its end before a `return`, `break` or `continue` takes effect, so there's a copy for each of those."""
        routine = self.tracer.routine(function, bound)
        self.tracer.sightings.note_input(node, routine, Step.call(self.place(node), routine))
        yielded = self.tracer.draft.routines[routine].result.inside()
        (_, run_body), self.entering = self.entering, None
        ways, copies = [None], []
        for way in ways:
            body = self.with_body(way, ways, lambda: run_body(yielded))
            with self.recording() as steps:
                with self.block() as done:
                    manager = type(self)(self.tracer, function, bound)
                    manager.around = body, done
                    manager.run(function.node.body)
                    self.steps.extend(manager.steps)
                if way:
                    self.exit(node, way)
            copies.append(steps)
        self.steps.append(Step.choice(copies))
        return UNKNOWN

    def with_body(self, way, ways, run_body):
        with self.recording() as steps, self.block() as label:
            self.with_bodies += (WithBody(way, label, len(self.loops), ways),)
            run_body()
            self.with_bodies = self.with_bodies[:-1]
            if way:
                self.steps.append(DEAD_END)
        return [Step.attempt(steps, [self.catching(["BaseException"], [DEAD_END])])] if way else steps

    def exit(self, node, keyword):
        body = self.with_bodies[-1] if self.with_bodies else None
        if not body or (keyword != "return" and len(self.loops) > body.loop_count):
            return super().exit(node, keyword)
        if keyword not in body.ways:
            body.ways.append(keyword)
        if keyword != body.way:
            return self.steps.append(DEAD_END)
        if isinstance(node, ast.Return):
            self.remark(node, "`return`")
        self.leave(body.label)

    def evaluate_Yield(self, node):
        value = self.evaluate(node.value) if node.value else UNKNOWN
        self.results.append(value.wrapped() if isinstance(node, ast.Yield) else value.copied())
        self.failure_count += 1
        if self.around:
            self.steps.extend(self.around[0])
        elif self.is_entry:
            self.act(node, Action.yields)
            self.act(node, Action.may_change(Ingredient.any_field, None))
            self.may_fail(node)
        elif not self.function.is_context_manager:
            # Its caller may never ask for more. Python then closes it by an exception, which a `finally` sees,
            # but which skips the rest of any context manager that it's in.
            with self.optional():
                self.end(node, Ending.returns)
        return UNKNOWN

    evaluate_YieldFrom = evaluate_Yield

    def end(self, node, ending):
        if self.around and ending == Ending.returns:
            self.leave(self.around[1])
        else:
            super().end(node, ending)


def has_something(values):
    """Returns whether any of the values may lead to the object."""
    return any(value.parts or value.callables or value in (SELF, VARS) for value in values)


def _bind(function, arguments, keywords, defaults):
    """Returns each parameter's Value. `keywords[None]` holds the arguments whose places aren't known."""
    signature = function.node.args
    if None in keywords:
        unplaced = keywords[None].inside()
        bound = dict.fromkeys(function.parameters, unplaced)
        bound |= {name: value if value == SELF else value.merge(unplaced) for name, value in defaults.items()}
    else:
        constants = {name: constant_of(node) for name, node in defaults_of(function.node).items()}
        bound = dict.fromkeys(function.parameters, UNKNOWN) | constants | defaults
        if signature.kwarg:
            bound[signature.kwarg.arg] = any_of([keywords[name] for name in keywords if name not in bound]).wrapped()
        if signature.vararg:
            bound[signature.vararg.arg] = collection_of(arguments[len(function.positional):])
    bound |= zip(function.positional, arguments)
    return bound | {name: value for name, value in keywords.items() if name in bound}
