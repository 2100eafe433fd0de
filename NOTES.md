# Notes

## Rules that must always hold
A decision that works outranks rules 1 and 2 on the most local definition, on ties, and on the figures
that it ignores.

1. The most local definition wins, unless the listing's own figures contradict it. Then the listing is
   flagged, and is in the queue.
2. A plot is never published with one size that its own figures contradict, a remark's included, or
   while another size is just as possible. In a place that isn't in the tree, that's any size in its
   region that fits as well.
3. An unresolved area keeps all its possible values, also when it's given twice.
4. Converting to square meters and back gives exactly the same area.
5. Every listing comes out once, in order, with the seller's wording unchanged.
6. "Patna District" and "Dist. Patna" give just the answer that "Patna" gives, and so for any region,
   unless the staff gave that wording to another one.
7. A decision affects only listings with its id. It never gives a size to one that no longer matches it,
   or a size that's contradicted by a figure which the staff didn't set aside.
8. A run never overwrites a decision.
9. Nothing in a remark is ever added to a plot's size. An area that can be read whole, brackets and all,
   is read that way, and has no remark.

## Other rules
- A part of a location with no letter or digit is passed over, as in "Punjab, -". But a location with
  nothing else, such as "?", is unknown and not blank.
- A part's names are taken from the left, and a shorter one only if the longest would leave a word
  over. "District" with no name in its part names no region.
- Six digits of any script are a postal code. If the staff make one a region's name, it finds that
  region only in the digits that they wrote, so "१४४००१" doesn't find a region named 144001.
- Case, punctuation, emoji and invisible characters don't matter in a region's name, so "SAS Nagar" and
  "S. A. S. Nagar" find each other. Vowel marks do matter, and so do a plain space and a sign between
  digits: "Ram Nagar" isn't Ramnagar, and "Ward 1-2" isn't Ward 12.
- If the staff have names that differ only by a sign, such as "Rampur" and "Ram-pur", a location means
  the one with its own words, unless it would then contradict itself.
- "Patna, Patna" may mean a district or its town of the same name, and is ambiguous if their sizes
  differ and no figure settles it. The staff can give the town a second name, such as "Patna City".
- A name that several regions share means any of them that define the units, until another part of
  the location or a figure tells them apart. A blank location means the whole tree.
- An area in standard units alone is resolved even if its location is unknown.
- What follows a part of an area must come to less than one of that part's units. So "1 bigha 18
  katha" contradicts a bigha of 16 katha.
- If a repeat could begin at more than one part, each single size is kept, the largest first. So
  "2 bigha 1 katha, 55811 sq ft" in Patna keeps both 2 bigha 1 katha and 2 bigha.
- A flagged listing gets no size, even if its figures fit just one other district, since a mistyped
  side can do that by chance.
- A flagged listing keeps any other region's size that one figure supports or that nothing rules out.
  A price per katha supports every katha, and "1 bigha 18 katha" fits every bigha of 20.
- Sides or prices that can't be read or used, such as "30 x 40" with no unit, contradict nothing. The
  listing is resolved without them, and is queued.
- A price or a unit price alone says nothing about the area, and is ignored. Both are taken to be in
  the same currency.
- If the location is too wide to give a unit price's unit one size, any size used inside it will do,
  from a region where the area's own units have the same sizes. If there's none, it's flagged.
- An area is unreadable if it's zero, names a unit twice, or has a number that's ambiguous, such as
  "2,5". A dot never groups digits. It's a decimal point unless it follows a letter of any script, so
  "2 ac.5 guntha" has 5 guntha.
- In a remark, the unit after a number is the longest name there that ends with a word, so "2 halls" has
  no hectares. A hyphen may join the two, as in "a 2-acre plot".
- As in the sides, ×, * and "by" may stand for an x. The x of a word such as "next" doesn't count.
- A decision has to agree with a remark's figure even if the rest of the seller's area can't be read.
  Ignoring the remark sets aside only its figure, and doesn't make "2 bigha (kacha)" readable.
- A remark's brackets are ASCII's ( and ), and the spaces around it may be any of Unicode's.
- The last brackets are a remark whatever keeps the whole area from being read, even a unit that's
  named twice. If the rest can't be read either, the problem is the one that the rest has.
- Any sign or space ends a word of a unit's name, so "k.bigha" and "old-bighas" both include "bigha".
- A dot straight after ₹, ₨ or ৳ belongs to the sign, so "₹.500" is 500. "$.50" is a half.
- A number is unreadable if it has over 100 digits in a listing's cells, or over 5,000 in the regions
  file or for `to-metric`. A fraction's parts are counted separately. `from-metric` reads square meters
  of any length, since an exact size may have more digits than that.
- Case, spaces, dots and a plural s don't matter in a unit's name, which can't have a digit.
- The standard units can't be redefined. Subdivisions are settled before sizes, each from the most
  local region upward, so a district's "bigha = 16 katha" keeps whichever size its state gave.
- A district's size for one unit also changes a unit that its state sized, if a subdivision ties the
  two, even a national one.
- A file of listings that isn't valid CSV stops the run before anything is written.
- Each run replaces the queue whole, and refuses a queue that's one of its inputs or the file that
  its results go to.
- The queue puts a ' before any cell that a spreadsheet would run as a formula, and any of a listing's
  that it would change. That includes an id with a digit, and a price that ends in one, unless it's a
  plain whole number of up to 11 digits. Such a ' is always taken off a decision's cell, so `'007`
  decides the id `007`, and the id `'007` needs `''007`, which is how the queue writes it.
- A cell of only spaces is a blank `size` or `ignore`, and spaces around either don't matter.
- A decided number is compared by its value, so 529.90 is 529.9, and 353.264 picks nothing. It may
  pick a size whose parts don't nest, since only the sides, the price and the remark are figures.
- A figure that can't be read doesn't stop a decision, even if it isn't ignored.
- A decided area that can't be read, such as "2 kata", is a decision that can't be read.
- A figure's column that's missing from a file of decisions is blank, and is reported.
- The file that a queue would replace is searched for decisions even if `--decisions` would refuse
  it, as for another separator, or for UTF-16 or UTF-32 in either byte order, with or without a mark.
  It needs two of the headings `id`, `size` and `ignore`.
  If a quote that's out of place hides some of its rows, it's taken to have a decision.
- That search is made again just before the queue is saved. If a decision has appeared by then, the
  run exits 2 with its results printed, and leaves the file alone. Only a save by another program in
  the instant between that last look and the rename can't be seen.
