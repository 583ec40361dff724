"""Notes what one tracer's walks come across, for the work that's done after them."""
from collections import defaultdict

from .syntax import walk


class Sightings:
    def __init__(self, figures):
        self._loaded = set()
        self._lookups = defaultdict(set)
        self._changes = defaultdict(set)
        self._requests = defaultdict(set)
        self._input_steps = {  # what's been done at each node of a figure's inputs
            node: {} for figure in figures for _, nodes in figure.inputs for top in nodes for node in walk(top)
        }

    def note_load(self, name):
        self._loaded.add(name)

    def loaded_names(self):
        """Returns the names of the object's attributes that have been looked at."""
        return self._loaded

    def note_lookup(self, node, function):
        self._lookups[node].add(function)

    def lookups_at(self, node):
        """Returns the class's functions that the node has been seen to look up."""
        return self._lookups.get(node, ())

    def note_change(self, node, ingredient):
        self._changes[node].add(ingredient)

    def changes_at(self, node):
        """Returns the ingredients that the node has been seen to change."""
        return self._changes.get(node, ())

    def note_request(self, host, name):
        self._requests[host].add(name)

    def requests_of(self, host):
        """Returns the names of the methods that may have been given the object, in a host's Family."""
        return self._requests.get(host, ())

    def note_input(self, node, key, step):
        """Keeps a step, once for each key, if it's a part of working out what goes into a figure."""
        if node in self._input_steps:
            self._input_steps[node][key] = step

    def steps_under(self, inputs):
        """Returns the steps that were taken at some of a figure's inputs."""
        return [step for top in inputs for node in walk(top) for step in self._input_steps[node].values()]
