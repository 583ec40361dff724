"""Recognizes the values that a class remembers."""
import ast
from dataclasses import dataclass, field

from .classes import FUNCTION_CACHES, PROPERTY_CACHES, Function
from .guards import CACHE_NAME, Body, memos_in
from .inputs import Flow, inputs_of, inputs_of_memo, key_parameters_of
from .slots import FALSY, Sign
from .syntax import FUNCTIONS, last_name
from .values import ANY_KEY, Constant, Slot


@dataclass(eq=False)
class Figure:
    name: str
    kept_by: str
    slot: Slot | None  # where it's stored, or None if it's kept with the function
    decorated: Function | None = None
    signs: list = field(default_factory=list)  # any of these means that it has no answer
    calculations: list = field(default_factory=list)  # pairs of a function and some of its statements
    inputs: list = field(default_factory=list)  # pairs of a function and the other nodes that feed those
    fillers: set = field(default_factory=set)  # the functions that store its answer by hand
    formulas: set = field(default_factory=set)  # dumps of the expressions that are its answer
    index: int = 0  # its position among the class's figures
    # True if it's built on no field. It's then an ingredient in its own right, which is only
    # cleared because it may have changed.
    is_standalone: bool = False

    def is_emptied_by(self, sign):
        if self.slot and self.slot.key and sign.slot == Slot(self.slot.attribute):
            return sign.placeholders <= FALSY
        # One key that's only known at run time leaves the other answers there. And a flag that's
        # missing isn't set.
        if sign.slot.key == ANY_KEY or not (sign.placeholders or sign.slot == self.slot):
            return False
        return any(own.slot == sign.slot and sign.placeholders <= own.placeholders for own in self.signs)

    def has_flag(self, slot):
        return slot != self.slot and any(sign.slot == slot for sign in self.signs)

    def is_renewed_with(self, reset, function, family):
        """Returns whether a function that resets the flag, or else each caller of a private one, may also
        store an answer."""
        functions = family.functions()
        guarded = {each for each, _ in self.calculations}

        def reached(nodes, skipped):
            found, pending = set(), list(nodes)
            for node in pending:
                for each in functions:
                    if each.name == node.attr and each not in found | skipped:
                        found.add(each)
                        pending += each.attributes
            return found

        def renews(start, at):
            # Once the flag is reset, asking for the figure no longer works it out.
            earlier = [each for each in start.attributes if (each.lineno, each.col_offset) < (at.lineno, at.col_offset)]
            helpers = reached(earlier, set()) | reached(start.attributes, guarded)
            stored = (slot for each in [start, *helpers] for slot, _ in each.once(Body).all_stores)
            return (start.is_constructor and start.owner in family.lineage) or self.slot in stored

        calls = [(each, node) for each in functions for node in each.attributes if node.attr == function.name]
        return renews(function, reset) or (function.is_private and calls and all(renews(*call) for call in calls))

    def uses_object(self):
        """Returns whether the calculation may read any field but the figure's own."""
        own = {sign.slot.attribute for sign in self.signs}
        for function, statements in self.calculations + self.inputs:
            nodes = [node for statement in statements for node in ast.walk(statement)]
            harmless = {node.value for node in nodes if isinstance(node, ast.Attribute) and node.attr in own}
            names = [*function.positional[:1], "super"]
            if any(isinstance(node, ast.Name) and node.id in names and node not in harmless for node in nodes):
                return True
        return False


def find_figures(family):
    functions = family.functions()
    figures = {}
    for function in functions:
        if figure := _decorated(function) or _decorated_by_hand(function, family):
            figures[function] = figure
            if function is not family.lookup(function.name):
                figure.name = f"{function.owner.name}.{function.name}"
        elif not function.is_constructor:
            for memo in memos_in(function, family):
                for user, slot, inputs in _users_of(memo, family):
                    _add_memo(figures, memo, user, slot).inputs += inputs

    found = [figure for figure in figures.values() if not _is_registry(figure)]
    for index, figure in enumerate(found):
        figure.index = index
        figure.is_standalone = not figure.uses_object()
    return found


def _decorated(function):
    for name in function.decorators:
        if name in PROPERTY_CACHES | FUNCTION_CACHES:
            figure = Figure(function.name, f"@{name}", None, function, calculations=[(function, function.node.body)])
            if name in PROPERTY_CACHES:
                figure.slot = Slot(function.name)
                figure.signs = [Sign(figure.slot)]
                match function.node.body:
                    case [ast.Return(value=ast.expr() as answer)]:
                        figure.formulas = {ast.dump(answer)}
            return figure
    return None


def _decorated_by_hand(function, family):
    """Recognizes a decorator from the files whose wrapper is a hand-written memo."""
    for node in function.node.decorator_list:
        decorator = family.project.resolve(function.module, getattr(node, "func", node))
        inner = list(ast.walk(decorator.node))[1:] if isinstance(decorator, Function) else []
        wrappers = [Function(each, decorator.module) for each in inner if isinstance(each, FUNCTIONS)]
        for memo in (memo for wrapper in wrappers for memo in memos_in(wrapper, family)):
            slot = memo.slot
            if slot.key and _is_keyed_by_name(inner, memo.function.once(Body)):
                slot = Slot(slot.attribute, Constant(function.name))
            function.is_property |= "property" in map(last_name, inner)
            signs = [Sign(slot if sign.slot == memo.slot else sign.slot, sign.placeholders) for sign in memo.signs]
            body = function.node.body
            inputs = [] if key_parameters_of(memo) else inputs_of(function, body, body, set(), family)
            return Figure(function.name, f"@{decorator.name}", slot, function, signs, [(function, body)], inputs)
    return None


def _is_keyed_by_name(decorator_nodes, wrapper):
    """Returns whether the wrapper stores its answer under just the method's `__name__`."""
    names = {"__name__"} | {
        last_name(node.targets[0]) for node in decorator_nodes
        if isinstance(node, ast.Assign) and last_name(node.value) == "__name__"
    }
    return any(isinstance(node, ast.Subscript) and last_name(node.slice) in names for node in wrapper.nodes)


def _users_of(memo, family):
    """Yields the function that the memo is for, with its slot and its inputs. A helper that's handed the
    calculation, as in `self._memo("years", lambda: ...)`, is for each of its callers."""
    called = {node.func.id for node in memo.function.once(Body).nodes
              if isinstance(node, ast.Call) and isinstance(node.func, ast.Name)}
    if memo.slot.key != ANY_KEY or called.isdisjoint(memo.function.parameters):
        yield memo.function, memo.slot, inputs_of_memo(memo, family)
        return
    for function in family.functions():
        body = function.once(Body)
        for name, call in body.called_methods(body.nodes):
            if name == memo.function.name and call.args:
                key = body.of(call.args[0])
                slot = Slot(memo.slot.attribute, key if isinstance(key, Constant) else ANY_KEY)
                _, keys = function.once(Flow).behind(call.args[:1])
                yield function, slot, inputs_of(function, [call], function.node.body, keys, family)


def _add_memo(figures, memo, user, slot):
    flags = [sign for sign in memo.signs if sign.slot != memo.slot]
    kept_by = " and ".join(f"self.{each}" for each in [slot, *(flag.slot for flag in flags)])
    identity = (slot, user if slot.key == ANY_KEY else None)
    figure = figures.setdefault(identity, Figure(str(slot), kept_by, slot))
    if memo.is_returned and not figure.calculations:
        figure.name = user.name
    figure.signs += flags + [Sign(slot, sign.placeholders) for sign in memo.signs if sign.slot == memo.slot]
    figure.calculations.append((user, memo.calculation if user is memo.function else user.node.body))
    figure.fillers |= memo.fillers
    figure.formulas |= set(map(ast.dump, memo.formulas))
    return figure


def _is_registry(figure):
    """A public dictionary that's filled on demand from nothing but its keys is data."""
    if figure.decorated or figure.slot.key != ANY_KEY or figure.uses_object():
        return False
    return not figure.slot.attribute.startswith("_") and not CACHE_NAME.search(figure.slot.attribute)
