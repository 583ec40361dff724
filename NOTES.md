# Notes

## Open questions
- **Is a figure that's used between a change and its clearing a fault?** The spec only speaks of a
  recalculation *before* the change. It's reported, since the method gets the old answer, and may
  store another figure that's worked out from it.
- **Is an exception a path?** A `raise` or an `assert` is. So is a call that fails inside a `try`
  which catches it. A call that fails and that nothing catches isn't, or no clearing that comes
  after a call could ever count.
- **Must a private helper clear what it changes?** Not if the class calls it: it's then judged as a
  part of each caller.

## Rules that must always hold
1. A change makes every figure that's built on it stale, however indirectly.
2. A method passes only if no path through it leaves a stale figure behind, or uses one.
3. A clearing before the change counts only if the figure isn't recalculated in between.
4. Changing a list or a dictionary in place, as by appending, counts as changing it.
5. Taking out all the clearings that are called unnecessary for a method never leaves a figure stale.
6. The code that's checked is never run or changed, and a file that can't be read never passes.
