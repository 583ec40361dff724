"""Describes one class: its figures, and the routines that work them out."""
import itertools

import stet

from .calls import Walker
from .values import SELF, TYPE, UNKNOWN


class Tracer:
    def __init__(self, cls, figures):
        self.cls = cls
        self.figures = figures
        self.new_label = itertools.count().__next__
        self._routines = []
        self._positions = {}

    def figure_of(self, function):
        return next((figure for figure in self.figures if figure.decorated is function), None)

    def routine(self, function, bound):
        """Returns the position of the function's routine. A function has a routine for each set of
        things that are known about its arguments."""
        key = function, tuple(bound.items())
        if key not in self._positions:
            self._positions[key] = position = len(self._routines)
            self._routines.append(None)
            walker = Walker(self, function, bound)
            walker.run(function.node.body)
            last_line = stet.Place(function.module.file, function.node.end_lineno)
            self._routines[position] = stet.Routine(function.name, walker.place(function.node), last_line, walker.steps)
        return self._positions[key]

    def describe(self):
        figures = [
            stet.Figure(figure.name, figure.kept_by, [self.routine(figure.decorated, _from_outside(figure.decorated))])
            for figure in self.figures
        ]
        place = stet.Place(self.cls.module.file, self.cls.node.lineno)
        return stet.Class(self.cls.name, place, figures, self._routines)


def _from_outside(function):
    """Returns the arguments of a call that might come from anywhere."""
    bound = dict.fromkeys(function.parameters, UNKNOWN)
    if function.positional and "staticmethod" not in function.decorators:
        bound[function.positional[0]] = TYPE if "classmethod" in function.decorators else SELF
    return bound
