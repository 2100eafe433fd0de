# Notes

## Rules that must always hold
A decision that works outranks rules 1 and 2 on the most local definition, on ties, and on the figures
that it ignores. README.md's limits say where the program falls short of these.

1. The most local definition wins, unless the listing's own figures contradict it. Then the listing is
   flagged, and is in the queue.
2. A plot is never published with one size that its own figures contradict, a remark's included, or
   while another size is just as possible. In a place that isn't in the tree, that's any size in its
   region that fits as well.
3. An unresolved area keeps all its possible values, also when it's given twice.
4. Converting to square meters and back gives exactly the same area.
5. Every listing comes out once, in order, with the seller's wording unchanged.
6. "Patna District" and "Dist. Patna" give just the answer that "Patna" gives, and so for any region,
   unless the staff gave that wording to another one.
7. A decision affects only listings with its id. It never gives a size to one that no longer matches it,
   or a size that's contradicted by a figure which the staff didn't set aside.
8. A run never overwrites a decision.
9. Nothing in a remark is ever added to a plot's size. An area that can be read whole, brackets and all,
   is read that way, and has no remark.

## Other rules

### Regions and units
- Case, spaces, dots and a plural s don't matter in a unit's name, which can't have a digit.
- The standard units can't be redefined. Subdivisions are settled before sizes, each from the most
  local region upward. So a district's "bigha = 16 katha" keeps whichever size its state gave, and its
  size for one unit changes any other that a subdivision ties to it, even one that its state sized.
- A region's two sizes are refused if they break a subdivision that it inherits.

### Locations
- All three commands read a location alike. A blank one means the whole tree.
- A part with no letter or digit is passed over, as in "Punjab, -". But a location with nothing else,
  such as "?", is unknown and not blank.
- A part of several names reads as if commas separated them. They're taken from the left, and a shorter
  one only if the longest would leave a word over. "District" with no name in its part names no region.
- Six digits of any script are a postal code, which names no region. If the staff make one a region's
  name, it finds that region only in the digits that they wrote, so "१४४००१" doesn't find 144001.
- Case, punctuation, emoji and invisible characters don't matter in a region's name, so "SAS Nagar" and
  "S. A. S. Nagar" find each other. Vowel marks do matter, and so do a plain space and a sign between
  digits: "Ram Nagar" isn't Ramnagar, and "Ward 1-2" isn't Ward 12.
- Of the staff's names that differ only by a sign, such as "Rampur" and "Ram-pur", a location may mean
  either if the one with its own words would make it contradict itself.
- A name that several regions share means any of them that define the units, until another part of
  the location or a figure tells them apart. Even "Patna, Patna" may mean the district or its town, so
  the staff can give the town a second name, such as "Patna City".
- An area in standard units alone is resolved even if its location is unknown.

### Areas
- An area is unreadable if it's zero, names a unit twice, or has a number that's ambiguous, such as
  "2,5".
- A dot never groups digits. It's a decimal point unless it follows a letter of any script, so
  "2 ac.5 guntha" has 5 guntha.
- A number may have 5,000 digits in the regions file or for `to-metric`, and any number of them for
  `from-metric`. In those and in a listing, a fraction's parts are counted separately.
- What follows a part of an area must come to less than one of that part's units. So "1 bigha 18
  katha" contradicts a bigha of 16 katha.
- Last parts that begin with a local unit and follow a count of 1 are a repeat only if they're under 1%
  from the rest, so "1 bigha 19 katha" is added up. Several that follow just 1 of a local unit and come
  to less are never one, as in "1 bigha 19 katha 19 dhur".
- If a repeat could begin at more than one part, each single size is kept, the largest first. So
  "2 bigha 1 katha, 55811 sq ft" in Patna keeps both 2 bigha 1 katha and 2 bigha.
- Only a local definition can flag a repeat, so "1 katha 1361 sq ft" is added up in Muzaffarpur. But a
  listing that's flagged anyway keeps its single size from each other region where it looks given twice,
  on the same terms as any other region's size. Those values come last, and add no problem.

### Figures
- A figure that can't be read or used, such as "30 x 40" with no unit, contradicts nothing. The listing
  is resolved or decided without it.
- A price or a unit price alone counts as blank, both as a figure and in matching a decision. The two
  are taken to be in the same currency.
- A dot straight after ₹, ₨ or ৳ belongs to the sign, so "₹.500" is 500. "$.50" is a half.
- If the location is too wide to give a unit price's unit one size, any size used inside it will do,
  from a region where the area's own units have the same sizes. If there's none, it's flagged.
- A flagged listing gets no size, even if its figures fit just one other district, since a mistyped
  side can do that by chance. The queue suggests that size.

### Remarks
- A remark's brackets are ASCII's ( and ), with no other inside. The spaces around it may be any of
  Unicode's. Only a listing's area takes one, and not a decision's `size` or the area for `to-metric`.
- The last brackets are a remark whatever keeps the whole area from being read, even a unit that's
  named twice. If the rest can't be read either, the problem is the one that the rest has.
- A remark looks like a figure if it has a number just before a unit of area, or an x between numbers.
  The unit is the longest name there that ends with a word, so "2 halls" has no hectares. A hyphen may
  join the two, as in "a 2-acre plot".
- As in the sides, ×, * and "by" may stand for an x. The x of a word such as "next" doesn't count.
- An area can't be read if another unit's name includes, as whole words, any name of the unit just before
  its remark. Any sign or space ends a word, so "k.bigha" and "old-bighas" both include "bigha".

### Results and the queue
- A file of listings that isn't valid CSV, or has two columns of one name, stops the run before anything
  is written.
- The sizes that an unlisted place may have are in the order of the regions file.
- Each run replaces the queue whole, and refuses a queue that's one of its inputs or the file that
  its results go to.
- The queue puts a ' before any cell that a spreadsheet would run as a formula, and any of a listing's
  that it would change. That includes an id with a digit, and a price that ends in one, unless it's a
  plain whole number of up to 11 digits. Such a ' is always taken off a decision's cell, so `'007`
  decides the id `007`, and the id `'007` needs `''007`, which is how the queue writes it.
- Before anything is written, the file that a queue would replace is searched for decisions, even if
  `--decisions` would refuse it, as for another separator, or for UTF-16 or UTF-32 in either byte order,
  with or without a mark. It needs two of the headings `id`, `size` and `ignore`. If a quote that's out
  of place hides some of its rows, it's taken to have a decision. The search is made again just before
  the queue is saved, and if a decision has appeared by then, the run exits 2 with its results printed.

### Decisions
- A file of decisions is read like a file of listings, and also needs `size` and `ignore`. A figure's
  column that's missing from it is blank, and is reported.
- Spaces around a `size` or an `ignore` don't matter, and nor does the case of an `ignore`. A row with
  both blank isn't a decision, and one for an absent id is passed over.
- A decided number is compared by its value, so 529.90 is 529.9, and 353.264 picks nothing. The figures
  have to agree with it in a region that gives that size, though its parts needn't nest there.
- A decision has to agree with a remark's figure even if the rest of the seller's area can't be read.
  Ignoring the remark sets aside only its figure, and doesn't make "2 bigha (kacha)" readable.
- A decision that doesn't work adds the first of these problems that applies:
  1. "the listing has changed since it was decided", if no decision for its id matches.
  2. "can't read the decision", as for an area of "2 kata".
  3. "the decided size isn't one of the possible ones", if a number picks none or several.
  4. "the decision doesn't give one size that fits the listing".
