# Notes

## Open questions
- **Does a flagged listing get a size, if its figures fit just one other district?** We assume not,
  since a mistyped side can fit some district by chance. It keeps both values, and the queue suggests
  the one that fits.
- **What if a listing names only a state, and the state's districts differ?** If the state defines the
  units, that's the most local definition we know to apply, and it wins. If it doesn't, all of its
  districts are equally possible.
- **How far off may a figure be before it contradicts an area?** The spec doesn't say. We allow 5% of
  the figure either way, and `--tolerance` changes that.

## Rules that must always hold
1. The most local definition wins, unless the listing's own figures contradict it.
2. A listing whose figures contradict its local definition is flagged, and is in the queue.
3. A plot is never published with one size that its own figures contradict, or while another size is
   just as possible.
4. An unresolved area keeps all its possible values.
5. Converting to square meters and back gives exactly the same area.
6. Every listing comes out once, in order, with the seller's wording unchanged.
