"""Follows calls: into the class's own methods, into functions in the files, and to the library."""
import ast

from stet import Action, Ingredient, Step

from . import library
from .classes import Function
from .closures import ClosureWalker
from .syntax import defaults_of, names_in, quoted
from .values import (
    SELF, TYPE, UNKNOWN, VARS, Closure, Method, Mutator, Value, any_of, collection_of, constant_of, from_outside,
)


class CallWalker(ClosureWalker):
    awaited = None  # the call that's being awaited

    def evaluate_Call(self, node, is_used=True):
        name, receiver = self.function.module.original_name(node.func), UNKNOWN
        if isinstance(node.func, ast.Attribute):
            name = node.func.attr
            is_read = is_used or name not in library.MUTATORS
            receiver = self.evaluate(node.func.value) if is_read else self.refer(node.func.value)
            receiver = self.inherited_collection(node, receiver, name, is_read)
            callee = UNKNOWN if name == "__setattr__" else self.attribute(node.func, receiver, name)
        else:
            callee = self.evaluate(node.func)
            if Ingredient.any_field in callee.holders():  # It may be any method, as in `getattr(self, name)()`.
                self.act(node, Action.may_change(Ingredient.any_field, None if is_used else quoted(node)))
            if callee == SELF:
                callee = self.attribute(node.func, SELF, "__call__")
        arguments, is_complete = self.evaluate_spread(node.args)
        keywords = {each.arg: self.evaluate(each.value) for each in node.keywords}
        given = any_of([UNKNOWN, *arguments, *keywords.values()])
        if not is_complete:
            keywords[None] = given.wrapped()
            arguments = arguments[:next(at for at, each in enumerate(node.args) if isinstance(each, ast.Starred))]

        if isinstance(callee.exactly, (Method, Closure)):
            return self.call(node, callee.exactly, arguments, keywords)
        if isinstance(callee.exactly, Mutator):
            self.mutate(node, callee.exactly.collection)
        if function := self.function_given_something(node.func, [*arguments, *keywords.values()]):
            return self.call_function(node, function, arguments, keywords)
        if value := self.call_on_object(node, name, receiver, arguments, keywords, is_used):
            return value
        answer = UNKNOWN
        if not isinstance(node.func, ast.Attribute):
            answer = self.maybe_call(node, callee, given.wrapped())
        # A function that's passed along may be called with the other arguments, or with their items.
        results = self.maybe_call(node, given, given)
        if name not in library.PROMPT_CALLERS:
            self.hand_over(given)
        value = self.call_library(node, name, receiver, arguments, keywords, is_used)
        if callee.callables:
            value = value.merge(answer)
        return results.wrapped() if name == "map" else value

    def function_given_something(self, node, arguments):
        """Returns the module's function that's called, if it's handed anything of the object's."""
        if any(name in self.locals.values for name in names_in(node)):
            return None
        if has_something(arguments):
            found = self.tracer.family.project.resolve(self.function.module, node)
            return found if isinstance(found, Function) else None
        return None

    def call(self, node, callee, arguments, keywords):
        if isinstance(callee, Closure):
            return self.call_function(node, callee.function, arguments, keywords, callee)
        return self.call_method(node, callee, arguments, keywords)

    def call_method(self, node, method, arguments, keywords):
        function = method.function
        if figure := self.tracer.figure_of(function):
            self.outdate_looks()
            self.act(node, Action.reads(Ingredient.figure(figure.index)))
            self.may_fail(node)
            answer = self.tracer.draft.routines[self.tracer.routine(function, from_outside(function))].result
            return Value(None, answer.parts | {(Ingredient.figure(figure.index), 0)})
        if function.is_class_method:
            arguments = [TYPE, *arguments]
        elif method.owner.is_instance and not function.is_static:
            arguments = [SELF, *arguments]
        return self.call_function(node, function, arguments, keywords)

    def call_function(self, node, function, arguments, keywords, closure=None):
        bound = _bind(function, arguments, keywords, dict(closure.defaults) if closure else {})
        call_graph = self.tracer.call_graph
        is_repeated = call_graph.is_running_from(node, function)
        if call_graph.is_running(function):
            bound = {name: self.passed_to_recursion(node, value, is_repeated) for name, value in bound.items()}
        if closure:
            bound = closure.from_call(bound, [*function.positional[:len(arguments)], *keywords])
        walker_class = self.walker_for(function, bound, closure)

        self.outdate_looks()
        call_graph.begin_call(self.function, node, function)
        self.failure_count += 1
        if function.is_context_manager and self.is_entering(node) and not is_repeated:
            result = self.write_out_manager(node, function, bound, walker_class)
        else:
            walk = self.tracer.versions.until_stable(self.tracer.routine)
            routine = walk(function, bound, walker_class)
            step = Step.call(self.place(node), routine)
            _, result, left_behind = self.tracer.draft.routines[routine]
            self.tracer.sightings.note_input(node, routine, step)
            is_deferred = function.is_generator or (function.is_async and node is not self.awaited)
            self.steps.append(Step.choice([[], [step]]) if is_deferred else step)
            if closure and left_behind:
                closure.scope.take_in(left_behind)
        call_graph.end_call()
        return result

    def walker_for(self, function, bound, closure):
        """Returns the class of the walker that's to follow a call from here."""
        return type(self)

    def evaluate_Await(self, node, is_used=True):
        self.awaited = node.value
        if isinstance(node.value, ast.Call):
            return self.evaluate_Call(node.value, is_used)
        value = self.evaluate(node.value)
        self.may_fail(node)
        return value


def has_something(values):
    """Returns whether any of the values may lead to the object."""
    return any(value.parts or value.callables or value in (SELF, VARS) for value in values)


def _bind(function, arguments, keywords, defaults):
    """Returns each parameter's Value. `keywords[None]` holds the arguments whose places aren't known."""
    signature = function.node.args
    if None in keywords:
        unplaced = keywords[None].inside()
        bound = dict.fromkeys(function.parameters, unplaced)
        bound |= {name: value if value == SELF else value.merge(unplaced) for name, value in defaults.items()}
    else:
        constants = {name: constant_of(node) for name, node in defaults_of(function.node).items()}
        bound = dict.fromkeys(function.parameters, UNKNOWN) | constants | defaults
        if signature.kwarg:
            bound[signature.kwarg.arg] = any_of([keywords[name] for name in keywords if name not in bound]).wrapped()
        if signature.vararg:
            bound[signature.vararg.arg] = collection_of(arguments[len(function.positional):])
    bound |= zip(function.positional, arguments)
    return bound | {name: value for name, value in keywords.items() if name in bound}
