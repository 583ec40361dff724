"""Finds the code outside a memo's own statements whose reads end up in what it stores.

That's its closures, and what the class's methods pass to it. A function's *inputs* are nodes of its code.
"""
import ast
from collections import defaultdict

from .guards import Body
from .library import LOOKING_FUNCTIONS, MUTATORS
from .slots import entry_of
from .syntax import FUNCTIONS, children_of, defaults_of, last_name, makes_collection, walk, walk_scope
from .values import ANY_KEY, Slot
from .variables import Item, variables_in

LOOPS = (ast.For, ast.AsyncFor, ast.While, ast.ListComp, ast.SetComp, ast.DictComp, ast.GeneratorExp)
CLOSURES = (*FUNCTIONS, ast.Lambda)


def _end_of(node):
    return node.end_lineno, node.end_col_offset


def _arguments_of(call):
    return [*call.args, *(each.value for each in call.keywords)]


class Flow:
    """Says what each of a function's expressions may be worked out from."""

    def __init__(self, function):
        self.function = function
        self._parents = {child: node for node in function.nodes for child in children_of(node)}
        self._variables = {}  # by each node that names one
        variables = variables_in(function)
        for variable in variables:
            is_shared = variable.name in function.shared_names
            same = [each for each in variables if each.name == variable.name] if is_shared else [variable]
            is_object = variable.name == function.receiver and variable.scope.function is function
            self._variables |= dict.fromkeys(variable.nodes, [] if is_object else same)

    def behind(self, roots, keys=()):
        """Returns the roots with all the nodes that may feed them, and the parameters that do. It doesn't go
        past the names among `keys`."""
        found, parameters = dict.fromkeys(roots), set()
        seen = {variable for key in keys for variable in self._variables.get(key, ())}
        # A test that the roots are under too only decides whether they run at all.
        shared = {each for root in roots[:1] for each in self.conditions_of(root)}
        around = {each for root in roots[:1] for _, each in self._steps_up(root)}
        end = max(map(_end_of, roots), default=None)

        def may_come_first(node):
            parents = (parent for _, parent in self._steps_up(node))
            is_out_of_order = any(isinstance(each, (*LOOPS, ast.IfExp)) and each in around for each in parents)
            return _end_of(node) <= end or is_out_of_order or any(isinstance(each, CLOSURES) for each in around)

        pending = list(roots)
        for node in pending:
            inside = dict.fromkeys(walk(node))
            for variable in (each for name in inside for each in self._variables.get(name, ())):
                if variable in seen or all(each in inside for each in variable.nodes):
                    continue
                seen.add(variable)
                if variable.is_parameter and not variable.scope.parent:
                    parameters.add(variable.name)
                for giver in filter(may_come_first, self._givers_of(variable)):
                    # What grows in a loop depends on how often that goes round.
                    grows = not set(variable.nodes).isdisjoint(walk(giver))
                    tests = [test for test in self.conditions_of(giver) if test not in shared]
                    tests += self.conditions_of(giver, LOOPS) if grows else []
                    pending += [each for each in [giver, *tests] if each not in found]
                    found |= dict.fromkeys([giver, *tests])
        return list(found), parameters

    def _steps_up(self, node):
        while (parent := self._parents.get(node)) not in (None, self.function.node):
            yield node, parent
            node = parent

    def conditions_of(self, node, kinds=ast.AST):
        """Returns what decides whether the node runs, and how often, in the code of these kinds around it."""
        found = []
        for child, parent in (step for step in self._steps_up(node) if isinstance(step[1], kinds)):
            match parent:
                case ast.If(test=test) | ast.IfExp(test=test) if child is not test:
                    found.append(test)
                case ast.While(test=head) | ast.For(iter=head) | ast.AsyncFor(iter=head) if child is not head:
                    found += [head, *(each.test for each in walk_scope(parent.body) if _may_jump(each))]
                case ast.BoolOp():
                    found += parent.values[:parent.values.index(child)]
                case ast.Match() if child is not parent.subject:
                    found += [parent.subject, *(each for case in parent.cases for each in (case.pattern, case.guard))]
                case ast.Try() | ast.TryStar() if child in parent.handlers:
                    found += parent.body
                case _ if isinstance(parent, LOOPS) and not isinstance(child, ast.comprehension):
                    found += [each for loop in getattr(parent, "generators", ()) for each in (loop.iter, *loop.ifs)]
        return list(filter(None, found))

    def _givers_of(self, variable):
        """Yields the code that may set a variable, or put something in it."""
        values = [each.value for each in variable.assignments.values()]
        is_collection = any(isinstance(each, ast.expr) and makes_collection(each) for each in values)
        is_closure = variable.definition or any(isinstance(each, ast.Lambda) for each in values)
        for node in variable.nodes:
            if isinstance(node, ast.arg):
                yield from self._passed_to(self._parents[self._parents[node]]) if variable.scope.parent else ()
            elif (assignment := variable.assignments.get(node)) and assignment.value:
                yield assignment.value.collection if isinstance(assignment.value, Item) else assignment.value
            elif assignment or (not is_closure and self._may_fill(node, is_collection)):
                yield from self._code_around(node)

    def _code_around(self, node):
        """Returns the simple statement that the node is in, or the part of a longer one."""
        if isinstance(node, ast.stmt):
            return [node]
        match parent := self._parents[node]:
            case ast.withitem():
                return [parent.context_expr]
            case ast.For() | ast.AsyncFor() | ast.comprehension() if node is parent.target:
                return [parent.iter]
            case ast.match_case():
                return [self._parents[parent].subject, node]
        return [node] if isinstance(parent, ast.stmt) and hasattr(parent, "body") else self._code_around(parent)

    def _may_fill(self, node, is_collection):
        """Returns whether a variable's value may be changed in place here, or get a second name."""
        while isinstance(parent := self._parents[node], (ast.Attribute, ast.Subscript, ast.Call)):
            if node is not getattr(parent, "func", getattr(parent, "value", None)):
                break
            node = parent
        if isinstance(parent, ast.Expr) or isinstance(getattr(node, "ctx", None), (ast.Store, ast.Del)):
            return True
        if not is_collection or not (isinstance(node, ast.Name) or getattr(node, "attr", "") in MUTATORS):
            return False
        call = self._call_around(node)
        is_handed = call and isinstance(self._parents[call], ast.Expr) and last_name(call) not in LOOKING_FUNCTIONS
        return is_handed or isinstance(parent, ast.Assign)

    def _call_around(self, node):
        parent = self._parents[node]
        parent = self._parents[parent] if isinstance(parent, ast.keyword) else parent
        return parent if isinstance(parent, ast.Call) else None

    def _passed_to(self, closure):
        """Yields what a closure's parameters may be given."""
        yield from defaults_of(closure).values()
        parent = self._parents[closure]
        named = parent.targets[0] if isinstance(parent, ast.Assign) else closure
        for use in [closure, *(node for variable in self._variables.get(named, ()) for node in variable.nodes)]:
            if call := self._call_around(use):
                yield from (each for each in _arguments_of(call) if each is not use)


def _may_jump(node):
    return isinstance(node, ast.If) and any(isinstance(each, (ast.Break, ast.Continue)) for each in walk_scope([node]))


def key_parameters_of(memo):
    """Returns the parameters that a memo's key is made from."""
    body, flow = memo.function.once(Body), memo.function.once(Flow)
    keys, remembered = [], set()
    stored = {(slot, ast.dump(value)) for slot, value in body.all_stores if value}
    for node in body.nodes:
        match node:
            case ast.Subscript(slice=key) | ast.Call(args=[key, *_]) if body.of(node) == memo.slot:
                keys.append(key)
            case ast.Compare(left=key, ops=[ast.In() | ast.NotIn()], comparators=[store]):
                keys += [key] if entry_of(body.of(store), body.of(key)) == memo.slot else []
            # A memo of one answer may keep its key beside it, and test that.
            case ast.Compare(left=left, comparators=[right]):
                for kept, key in (left, right), (right, left):
                    remembered |= flow.behind([key])[1] if (body.of(kept), ast.dump(key)) in stored else set()
    in_keys = [flow.behind([key])[1] for key in keys if memo.slot.key == ANY_KEY] or [set()]
    return remembered | set.intersection(*in_keys)


def inputs_of_memo(memo, family):
    """Returns pairs of a function and its inputs."""
    body, guarded = memo.function.once(Body), list(memo.guarded)
    # What comes after the answer is stored has no part in it.
    while not [*body.stores(last := list(walk_scope(guarded[-1:]))), *body.called_methods(last)] and guarded:
        guarded.pop()
    return inputs_of(memo.function, guarded, memo.calculation, key_parameters_of(memo), family)


def inputs_of(function, roots, calculation, keys, family):
    """The function stores what the nodes `roots` work out, under a key that's made from the parameters `keys`.
    The statements of its `calculation` are known to count already."""
    nodes, parameters = function.once(Flow).behind(roots)
    if parameters <= keys and set(walk_scope(calculation)).issuperset(nodes):
        return []
    inputs, pending = {function: dict.fromkeys(nodes)}, [(function, parameters - keys, keys)]
    for callee, wanted, in_key in pending:
        for caller in family.functions() if wanted else ():
            nodes, parameters, passed_as_keys = _passed_by(caller, callee, wanted, in_key, family)
            if nodes:
                inputs.setdefault(caller, {}).update(dict.fromkeys(nodes))
                passed_as_keys |= keys if caller is function else set()
                if (more := (caller, parameters - passed_as_keys, passed_as_keys)) not in pending:
                    pending.append(more)
    return [(each, list(nodes)) for each, nodes in inputs.items()]


def _passed_by(caller, callee, wanted, keys, family):
    """Returns the caller's inputs to those of the callee's parameters that are `wanted`, with its own parameters
    that are behind them, and those that it only passes as `keys`."""
    found, parameters, in_key = {}, set(), set()
    for call, naming in caller.once(_calls_by_name).get(callee.name, ()):
        skip = 0 if isinstance(caller.once(Body).of(naming), Slot) else family.skip_for(naming.value, caller)
        if skip is None or family.lookup(callee.name, skip=skip) is not callee:
            continue
        is_unbound = family.project.resolve(caller.module, getattr(naming, "value", None)) is not None
        flow, placed = caller.once(Flow), _placed(call, naming, callee, is_unbound)
        names = [each for node, name in placed if name in keys for each in getattr(node, "elts", [node])]
        found[call], behind = flow.behind([node for node, name in placed if name is None or name in wanted], names)
        parameters |= behind
        in_key |= {each.id for each in names if isinstance(each, ast.Name)}
    if len({tuple(map(ast.dump, nodes)) for nodes in found.values()}) > 1:
        # The tests that choose among different calls choose what's stored.
        for call in list(found):
            nodes, behind = caller.once(Flow).behind(caller.once(Flow).conditions_of(call))
            found[call] += nodes
            parameters |= behind
    return [node for nodes in found.values() for node in nodes], parameters, in_key - parameters


def _calls_by_name(function):
    """Returns each call that runs or is handed something named like a member, with the node that names it."""
    body, calls = function.once(Body), defaultdict(list)
    for call in (node for node in function.nodes if isinstance(node, ast.Call)):
        for node in [call.func, *_arguments_of(call)]:
            if isinstance(slot := body.of(node), Slot):
                calls[slot.attribute].append((call, node))
            elif isinstance(node, ast.Attribute):
                calls[node.attr].append((call, node))
    return calls


def _placed(call, naming, callee, is_unbound):
    """Pairs each argument with its parameter's name, or with None if there's no telling which that is."""
    if naming is not call.func:
        return [(each, None) for each in _arguments_of(call) if each is not naming]
    signature = callee.node.args
    names = callee.positional[0 if is_unbound and not callee.is_class_method else bool(callee.receiver):]
    names += [getattr(signature.vararg, "arg", "")] * len(call.args)
    spread = next((at for at, each in enumerate(call.args) if isinstance(each, ast.Starred)), len(call.args))
    placed = [(node, names[at] if at < spread else None) for at, node in enumerate(call.args)]
    rest = getattr(signature.kwarg, "arg", "")
    return placed + [(k.value, k.arg if k.arg in (None, *callee.parameters) else rest) for k in call.keywords]
