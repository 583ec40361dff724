"""The parts of a class's description that any walk may add to, whether it's of the class or of outside code."""
import itertools
from typing import NamedTuple

import stet

from .accepting import names_given
from .values import UNKNOWN, Value


class Walked(NamedTuple):
    """A routine, with what its callers need to know of it."""
    routine: stet.Routine | None = None  # None until its walk ends
    result: Value = UNKNOWN
    left_behind: dict | None = None  # for a closure, the parts that it adds to the variables around it


class Routines:
    """A class's routines, by the positions that its steps call them by."""

    def __init__(self):
        self._walked = []

    def __len__(self):
        return len(self._walked)

    def __getitem__(self, position):
        return self._walked[position]

    def add(self, routine, result=UNKNOWN):
        self._walked.append(Walked(routine, result))
        return len(self._walked) - 1

    def reserve(self):
        """Returns the position of a routine that's about to be walked, since it may call itself."""
        return self.add(None)

    def finish(self, position, routine, result, left_behind):
        self._walked[position] = Walked(routine, result, left_behind)

    def abandon(self, start, stand_in):
        """Puts the stand-in in place of each routine from this position on whose walk never ended."""
        self._walked[start:] = [each if each.routine else Walked(stand_in) for each in self._walked[start:]]

    def describe(self):
        return [each.routine for each in self._walked]


class Draft:
    def __init__(self):
        self.routines = Routines()
        self.new_label = itertools.count().__next__
        self._flag_readers = {}  # by the figure, a list with the routine that just reads its flag
        self._cleared_at = {}  # the figures that each node clears, by its file and the node
        self._marks = {}  # those of the lines that change something, by the file and the line

    def flag_of(self, figure):
        """Returns the figure's flag as an ingredient, which it's built on from now on."""
        flag = stet.Ingredient.field(f"{figure.name}'s flag")
        if figure not in self._flag_readers:
            function = figure.calculations[0][0]
            place = stet.Place(function.module.file, function.node.lineno)
            steps = [stet.Step.act(place, stet.Action.reads(flag))]
            self._flag_readers[figure] = [self.routines.add(stet.Routine(figure.name, place, place, steps))]
        return flag

    def flag_readers_of(self, figure):
        return self._flag_readers.get(figure, [])

    def note_clearing(self, module, node, figure):
        self._cleared_at.setdefault((module.file, node), set()).add(figure.index)

    def joint_clearings(self):
        return [
            stet.JointClearing(stet.Place(file, node.lineno), list(cleared))
            for (file, node), cleared in self._cleared_at.items() if len(cleared) > 1
        ]

    def note_marks(self, module, line):
        """Keeps any `stale-ok:` marks of a line that changes something."""
        if marks := module.marks.get(line):
            self._marks[module.file, line] = marks

    def marks_for(self, figures):
        names = [figure.name for figure in figures]
        return [
            stet.Mark(stet.Place(file, line), name)
            for (file, line), marks in self._marks.items() for mark in marks for name in names_given(mark, names)
        ]
