"""Finds who calls what, going by names, among all the functions in the files."""
from collections import defaultdict


class Callers:
    def __init__(self, project, walk):
        """`walk` returns a function's Mentions."""
        self.of = defaultdict(set)  # by a Call's target, the functions that make such a call
        self.on_others = defaultdict(set)  # just those that name it on something other than `self`
        self.targets = defaultdict(list)  # by a function, the targets that may run it
        for function in project.functions:
            mentions = walk(function)
            for call in mentions.calls.values():
                is_inherited = call.target == ("__init__", "get") and function.owner
                self.of[function.owner if is_inherited else call.target].add(function)
                if not (call.is_implied or mentions.is_self(call.arguments[0])):
                    self.on_others[call.target].add(function)
        for target in self.of:
            for function in project.functions_for(target):
                self.targets[function].append(target)
