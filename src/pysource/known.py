"""Finds the names that are known to hold an object of a class in the files."""
import ast
from collections import defaultdict
from dataclasses import dataclass

from .classes import Function
from .variables import variables_in


@dataclass(eq=False)
class KnownName:
    function: Function
    name: str
    rank: int  # by where it first appears
    variables: list  # a comprehension's may share the name with the function's own
    holdings: list  # for each of those

    def __str__(self):
        return name_of_check(self.function, self.name)

    def origins_in(self, family):
        return [each for holding in self.holdings for each in holding.origins() if each.fits(family)]

    def callers_parameter(self):
        """If a caller that passes the object answers for all that the name holds, returns the function's node and
        the parameter that it's passed by."""
        is_hidden = self.function.is_private or self.function.outer
        is_assigned = any(each.taken for each in self.holdings)
        return (self.function.node, self.holdings[0].name) if is_hidden and not is_assigned else None


def name_of_check(function, name):
    return f"{function.owner.name + '.' if function.owner and not function.outer else ''}{function.name}({name})"


def position_of(function):
    return function.module.file, function.node.lineno


def functions_of(project):
    """Returns each function once, in the order of the source. Of two names for one, it takes the public one."""
    by_node = {each.node: each for each in sorted(reversed(project.functions), key=lambda each: not each.is_private)}
    return sorted(by_node.values(), key=position_of)


def known_names(function, origins):
    """Returns those of the function and of the functions inside it."""
    by_name = defaultdict(list)
    known = filter(origins.holding_of, variables_in(function))
    for variable in sorted(known, key=lambda each: min((node.lineno, node.col_offset) for node in each.nodes)):
        by_name[variable.scope.function, variable.name].append(variable)
    return [
        KnownName(*key, rank, variables, [_to_follow(each, origins) for each in variables])
        for rank, (key, variables) in enumerate(by_name.items())
    ]


def _to_follow(variable, origins):
    """Returns its Holding. If it's only ever a second name for one object, that's followed from its first name on."""
    own = origins.holding_of(variable)
    match list(variable.assignments.values()):
        case [(scope, ast.Name(id=name), *_)] if not variable.is_parameter:
            first = scope.find(name)
            if first and first.scope is variable.scope and (holding := origins.holding_of(first)):
                is_set_once = sum(1 + each.is_in_loop for each in first.assignments.values()) + first.is_parameter == 1
                lineages = [origins.project.lineage(each.cls) for each in holding.origins()]
                if is_set_once and all(each.cls in lineage for each in own.origins() for lineage in lineages):
                    return holding
    return own
