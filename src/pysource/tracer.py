"""Describes one class: its figures, and the routines that work them out."""
import ast
import itertools
from dataclasses import replace

import stet

from .calls import Walker
from .values import UNKNOWN, Constant, Owner, Slot, Value, any_of, constant_of, from_outside


class Tracer:
    def __init__(self, family, figures):
        self.family = family
        self.figures = figures
        self.new_label = itertools.count().__next__
        self.results = []  # what each routine returns
        self.in_progress = []  # the functions that are being walked
        self._routines = []
        self._positions = {}
        self._followed = set()

    def figure_of(self, function):
        return next((figure for figure in self.figures if figure.decorated is function), None)

    def global_value(self, module, node):
        definition = self.family.project.resolve(module, node)
        if definition in self.family.lineage:
            return Value(Owner(is_instance=False, skip=self.family.lineage.index(definition)))
        # A switch such as DEBUG may be set either way, so only names are taken as known.
        value = constant_of(module.constants.get(node.id))
        return UNKNOWN if isinstance(value.exactly, Constant) and not isinstance(value.exactly.value, str) else value

    def routine(self, function, bound, statements=None):
        """Returns the position of the function's routine. A function has a routine for each set of
        things that are known about its arguments. `statements` are a part of its body to use instead."""
        key = function, tuple(bound.items()), tuple(statements or function.node.body)
        if key not in self._positions:
            self._positions[key] = position = len(self._routines)
            self._routines.append(None)
            self.results.append(UNKNOWN)
            self._followed.add(function)
            walker = Walker(self, function, bound)
            if (figure := self.figure_of(function)) and len(function.parameters) == 1:
                # The function only runs when its one answer is missing.
                walker.act(function.node, stet.Action.finds_empty(figure.index))
            self.in_progress.append(function)
            walker.run(statements or function.node.body)
            self.in_progress.pop()
            result = any_of(walker.results)
            # A function may also run off its end, so what it returns is never sure to be a constant.
            self.results[position] = result if isinstance(result.exactly, (Owner, Slot)) else replace(result, exactly=None)
            last_line = stet.Place(function.module.file, function.node.end_lineno)
            self._routines[position] = stet.Routine(function.name, walker.place(function.node), last_line, walker.steps)
        return self._positions[key]

    def methods(self):
        """Returns the methods that outside code calls. A private one that the class itself calls
        is left out, since its callers may do its clearing."""
        wrapped = {function for cls in self.family.lineage for function in cls.wrapped if function.is_private}
        members = {function: role for (_, role), function in self.family.members.items() if function not in wrapped}
        mentioned = {n.attr for f in members for n in ast.walk(f.node) if isinstance(n, ast.Attribute)}
        methods = {}
        # Callers come first, so that their helpers have been followed by the time they come up.
        for function in sorted(members, key=lambda f: (f.is_private, f.name in mentioned)):
            if not function.is_private or function not in self._followed or self.figure_of(function):
                role = members[function]
                methods[function] = stet.Method(
                    function.name if role == "get" else f"{function.name} ({role})",
                    self.routine(function, from_outside(function)),
                    function.is_constructor,
                )
        in_order = sorted(methods, key=lambda f: (-self.family.lineage.index(f.owner), f.node.lineno))
        return [methods[function] for function in in_order]

    def describe(self):
        methods = self.methods()
        figures = [
            stet.Figure(figure.name, figure.kept_by, [
                self.routine(function, from_outside(function), statements)
                for function, statements in figure.calculations
            ])
            for figure in self.figures
        ]
        cls = self.family.lineage[0]
        place = stet.Place(cls.module.file, cls.node.lineno)
        return stet.Class(cls.name, place, figures, methods, self._routines)
