# landmeasure

Reads plot sizes in traditional units, such as "2 bigha 3 katha", whose sizes vary by district. It
tests each possible meaning against the listing's location, sides, unit price and remark, and gives
searchable square meters, the seller's wording, and a queue of listings for the staff to review.

Build it with `stet release -o out/landmeasure`, and then:

    out/landmeasure resolve --regions example/regions.txt --queue out/queue.csv example/listings.csv

    out/landmeasure to-metric --regions example/regions.txt --location Patna "2 bigha 3 katha"
    # 5437.9633176	Patna, Bihar, India

    out/landmeasure from-metric --regions example/regions.txt --location Patna --units bigha,katha 5437.9633176
    # 2 bigha 3 katha	Patna, Bihar, India

The two conversions are exact, and print a line for each size that the location may have. The exit
code is 0 even if listings are flagged, 1 for a mistake in an input, 2 for a wrong option or a file
that can't be read, 3 if output was lost, and 141 if its reader closed the pipe.

## The regions

    unit bigha, beegha, बीघा      # a unit and its spellings, declared before it's used
    unit katha, cottah
    unit sq yd, gaj               # another spelling for a standard unit

    region Bihar
      bigha = 20 katha            # a subdivision
      region Patna, पटना          # indented with spaces, under its parent
        katha = 1361.25 sq ft     # a size

A size is in a standard unit: sq m, sq ft, sq yd, acre or hectare. A subdivision ties two local units
together, so a size for either gives both. A region inherits what it doesn't define, so one that
resizes the katha also resizes the bigha. Definitions that disagree, where neither is more local, are
refused with a line number. So are a region's two sizes that break a subdivision which it inherits.

## The listings

A UTF-8 CSV file, or standard input. It needs the first three of these columns, and others are ignored.
No two may have the same name.

| Column | Examples |
|-|-|
| `id` | anything |
| `location` | `Patna`, `Station Road, Danapur, Bihar`, or blank |
| `area` | `2 bigha 3½ katha`, `1 acre and 1,200 sq. ft.`, `२ बीघा` |
| `sides` | `60 x 40 ft`, `60' x 40'6"`, `30 x 40 x 50 m`, in meters, yards, feet or inches |
| `price` | `2500000`, `Rs. 25,00,000/-`, `₹1.2 crore` |
| `unit_price` | `500/sq ft`, `5 lakh per katha` |

Two sides are a rectangle and three a triangle. Four only give the most that they could enclose. The
price over the unit price gives another area. An area agrees with one of these figures if it's within
5% of it, or `--tolerance PERCENT`. A number in a listing may have up to 100 digits.

An area may end with a remark, which is one pair of round brackets with no other inside. It stays in
the wording, and is never added to the size.

| A remark with | Examples | Is |
|-|-|-|
| One amount of a standard unit, or usable sides, and no other number | `(approx 3800 sq ft)`, `(50 x 76 ft, corner)` | a figure, which picks, supports and contradicts sizes as sides do |
| Any other number just before a unit of area, or an x between numbers | `(3 katha)`, `(plot 14, 3800 sq ft)`, `(30 x 90)` | queued with "can't use the remark", and contradicts nothing |
| Neither | `(corner plot)`, `(on a 20 ft road)`, `(Rs 500/sq ft)` | passed over |

    printf 'id,location,area,sides,price,unit_price\n1,Patna,2 katha (3800 sq ft),,,\n' |
      out/landmeasure resolve --regions example/regions.txt
    # {"id":"1","wording":"2 katha (3800 sq ft)","status":"flagged",… but the remark gives 353.03 sq m"]}

The other words aren't understood, which has two limits:
- A figure is always taken to be the whole plot's, even in `(with a 900 sq ft house)` or
  `(Rs 500 sq ft)`. So is the 2 acres of `(2 AC rooms)`.
- A size in words, in a spelling that isn't declared, or apart from its unit is passed over, and isn't
  queued, as in `(half an acre)`, `(3800 sqr ft)` or `(sq ft: 3800)`.

An area has only one remark, so `2 katha (corner) (east facing)` can't be read. An area that can be
read whole has none, so if the staff name a unit `bigha (kachcha)`, then `2 bigha (kachcha)` is two of
that unit. No other cell takes a remark, and nor does a decision's `size` or the area for `to-metric`.

A remark may be part of a unit's name. So an area can't be read if another unit's name includes, as
whole words, any name of the unit just before its remark, as `bigha (kachcha)` and `kachcha bigha` do
for `2 bigha (kacha)`. This has two limits:
- It goes by the names alone. So `2 bigha (corner plot)` is refused too, even in a region that has no
  size for the other unit.
- It only knows the names that the staff declared. Without one, `2 bigha (kachcha)` is two plain bigha,
  and isn't queued.

## Locations

A location's parts are separated by commas, in any order, and all three commands read them alike.

A part may also be made of several names, with nothing else but "District", "Dist" or a six-digit
postal code, as in "Dist. Patna Bihar - 800001". It's read as if commas separated those, with the
longest name first, and the two words are dropped. A postal code names no region, and nor does a part
with any other word, such as "Patna Road".

A part that names no region may be anywhere inside the region that the other parts give. So
"Jullundur, Punjab" may have Punjab's marla or Jalandhar's, listed in the regions file's order. If the
figures don't settle it, it's queued, so that the staff learn which spellings to add.

This has three limits, and none puts a listing in the queue:
- Two of the staff's names that differ only by a sign stay two names, and each finds its own region. So
  a village "SAS Nagar" takes the listings that leave the dots out of the district "S.A.S. Nagar".
- A location that names only a state gets that state's own size, if it has one. So "Punjab" has
  Punjab's marla, even for a plot that's really in Jalandhar. If the state has none, all of its
  districts are equally possible.
- A plot in an unlisted district may be resolved by its own figures. So "Gaya, Bihar" gets
  Muzaffarpur's katha if its sides fit only that, though nothing says what Gaya's is.

## The results

`resolve` prints a line of JSON for each listing, with its `id`, its area's `wording`, and a `status`:

| Status | When | `possible` has |
|-|-|-|
| `resolved` | The most local definitions that fit the figures give one size | that size |
| `ambiguous` | They give several, as in a state that has no size of its own | each of them |
| `flagged` | The listing contradicts all of them | their sizes, and any other region's that fits or that a figure supports |
| `flagged` | The area may be given twice, as in `1 katha 1361 sq ft` | the same, and its size without the repeat |
| `flagged` | The location is unknown, or doesn't define the units | every size in the tree |
| `flagged` | The area can't be read | nothing |
| `decided` | The staff's decision gives it a size | that size |

An area may be given twice if its last part, or several last parts together, are within 10% of the rest,
as in `1 marla 25 sq m` or `0.2 acre, 1 kanal 12 marla`. It isn't flagged for this if a figure rules the
single size out. These are added up, and aren't queued for it:
- Last parts that are further from the rest, as in `1 kanal, 500 sq yd`.
- Those that begin with a local unit and follow a count of 1, unless they're under 1% from the rest. So
  `1 bigha 19 katha` is added up, but so is `1 acre, 1.5 bigha` in Patna.
- Several that follow just 1 of a local unit and come to less, as in `1 bigha 19 katha 19 dhur`.

Only a local definition can flag a repeat, so `1 katha 1361 sq ft` is added up in Muzaffarpur. But a
listing that's flagged anyway keeps its single size from each other region where it looks given twice,
on the same terms as any other region's size. Those values come last, and add no problem. `to-metric`
always adds up every part.

Each possible value has `square_meters`, rounded to two places, its `regions`, and an `exact` text
such as `"252.9285264"` or `"200/3"`, which `from-metric` converts back. `min_square_meters` and
`max_square_meters` span them all, for searching. Only a resolved or decided listing has its own
`square_meters` and `exact`.

A listing with `problems` goes in the `--queue` file, a CSV for a spreadsheet. That's every flagged
listing, any with a figure that can't be read or a location that contradicts itself, any that's
ambiguous and has a part of its location that names no region, and any whose decision doesn't work. If
a flagged listing's figures fit just one size, the queue suggests it.

## Deciding a listing

1. Make a queue.

       out/landmeasure resolve --regions example/regions.txt --queue out/queue.csv example/listings.csv
       # landmeasure: 7 listings, 2 to review

2. Open it in a spreadsheet, and fill in `size`, `ignore` or both, which are the last two columns. Here
   the seller of a5 confirms the sides, and a7 is left for later.

   | id | location | area | sides | … | possible_square_meters | … | size | ignore |
   |-|-|-|-|-|-|-|-|-|
   | 'a5 | Patna | 2 katha | 50 x 76 ft | | 252.93 or 353.26 | | **353.26** | |
   | 'a7 | Patna | 10 marla | | | 252.93 or 192.31 | | | |

   Leave the other cells as they are. A ' keeps the spreadsheet from changing one such as 007, and is
   taken off when the file is read.

3. Save it as UTF-8 CSV, and rename it.

       mv out/queue.csv out/monday.csv

4. Give it to every later run. Repeat `--decisions` for each such file, with the oldest first.

       out/landmeasure resolve --regions example/regions.txt --decisions out/monday.csv \
         --queue out/queue.csv example/listings.csv
       # {"id":"a5","wording":"2 katha","status":"decided","square_meters":353.26,"exact":"353.2638096",…
       # landmeasure: 7 listings, 1 decided, 1 to review

If the queue would replace a file that has a decision in it, or a `--decisions` file, the run says so
and exits 2 before it writes anything.

`ignore` names the figures that are wrong: `sides`, `price`, `both` of those, `remark` or `all` three,
in any case. `size` is one of these, and a row with both blank isn't a decision.

| `size` | The decision works if |
|-|-|
| A number, such as `353.26` | Just one of the listing's possible values rounds to it, and the figures that aren't ignored agree with that value in a region that gives it |
| An area, such as `2 katha` or `2,722 sq ft` | The listing is resolved with that as its area, and without the ignored figures |
| Blank | The listing is resolved with the seller's own area, and without the ignored figures |

A file of decisions is read like a file of listings, and also needs those two columns. A decision is
for each listing, queued or not, that has exactly its id, location, area, sides, price and unit price.
The area includes any remark. A price or a unit price alone counts as blank. If several match, only
the last is tried, and those for absent ids are passed over.

A decided listing keeps the seller's wording, has no problems, and isn't queued. Any other whose id has
a decision comes out as it would with none, but is queued with the first of these that applies:
1. "the listing has changed since it was decided", if no decision matches.
2. "can't read the decision"
3. "the decided size isn't one of the possible ones", if a number picks none or several.
4. "the decision doesn't give one size that fits the listing"

## What's proved, and what's tested

The proofs hold for any tree and any tolerance. They begin once a listing's cells are read and its
location is found, and end before its result is written. They don't rule out a crash.

Here, a listing's *local sizes* are what its area comes to in its most local regions. A size *fits* if
it's within the tolerance of the sides, of what the price buys and of the remark's figure, where those
can be read, and if what follows each part of the area is less than one of that part's units.

Proved of a listing with no decision:
- Its most local regions are the ones that it names, if they have its units, and otherwise all of
  those inside them that define the units. If a part of the location names no region, they also include
  every region inside that changes the size of the area's units or the price's.
- In each region, its size is the exact sum of its parts. A unit price is measured in that same region,
  or else in one inside it where the area's units have the same sizes.
- It's resolved only at a local size that fits, and only if no different local size fits too. So that
  size never contradicts the sides, the price or the remark's figure that were read. It's ambiguous only
  if two different local sizes fit.
- It's flagged exactly when no local size fits, or when its area looks given twice and would fit
  without the repeat.
- If it isn't flagged, its possible values are just the local sizes that fit.
- If it's flagged, they're just all its local sizes, their sizes without any repeat, and each other
  region's size, with or without a repeat, that fits or that agrees with one figure. With no local
  size, it keeps every region's.
- It has a stated problem if it's flagged, if a figure can't be read, or if it's ambiguous and a part of
  its location names no region. A listing with a problem is counted among those to review.
- Its result has its own id, wording, status, problems and possible values. It has a `square_meters`
  only if it's resolved, and that comes from the size that it was resolved at.

Proved of decisions, once their rows are read and the queue's ' marks are taken off:
- A decision is for just the listings that match it, and replaces any earlier one for them. A blank row
  changes nothing, and nor does a decision for another id.
- A listing whose id has no decision gets just its usual result. Any other that isn't decided gets its
  usual result with one more problem, which says that it has changed exactly when no decision matches.
- A listing is decided only by a decision that matches it. Its size is then within the tolerance of its
  sides, of what its price buys and of its remark's figure, unless those are ignored or can't be read.
  For a unit price in a local unit, that's only proved of some region's size for the unit, which may
  not be the right one.
- A decided listing's result has the status `decided`, one size and no problems.

Proved of remarks: an area that can be read whole is read that way. Any other is read exactly when it
ends with a remark, what's before the remark can be read, and its last unit isn't found in another's
name. Then nothing in the remark is added to its size. It's only tested that an area such as
`2 katha (2722 sq ft)` can't be read whole, which is what keeps its two numbers from being added up.

Also proved: a region with no definitions has its parent's sizes. Adding up an area's parts in square
meters, and splitting that into any units again, gives exactly the same area.

Checked on every call: reducing a fraction stops the program if that would change its value.

Only tested:
- Reading the files, the area, the sides and the prices, and working out the areas that the sides and
  the prices give.
- Which remarks are figures or can't be used, what area a figure gives, and that a remark with no number
  changes nothing unless it may be part of a unit's name.
- Which units' names include another's.
- Splitting a location into names, finding its regions, which regions lie inside which, and the sizes
  that a region's own and inherited definitions give it.
- That a plot in a place that isn't in the tree is never published while another size in its region
  fits. The proofs leave out the regions there that have the same sizes as their parents.
- Which areas look given twice, and what their size is without the repeat.
- That equal sizes are listed once, the `regions` that are named for each, the least and greatest
  sizes for searching, and the suggestion.
- Writing the numbers, the JSON and the queue's rows, and that each listing comes out once, in order.
- That the text in `exact` loses nothing, and that `to-metric` and `from-metric` read and print an area
  exactly.
- Reading a decision's `size` and `ignore`, that a good decision works and gives the size that the staff
  meant, and which problem a bad one gets.
- That a row of the queue matches its own listing, and that no run overwrites a decision. The old queue
  is looked at again just before it's replaced, but another program's save in that instant is missed.

Two of the bugs in REVIEWS.md are still open. A postal code that names a region isn't found in another
script's digits, and an area can't be read if its "and" has a capital.

The tests compare the results and the queue with a plain model, on generated trees, listings,
decisions and tolerances, and convert each printed value back. A script runs 100,000 listings against
75,000 regions, which takes a few seconds. Only 200 of those are flagged or have no location. Such a
listing is much slower than the rest, since the whole tree is searched for it. Other scripts have
40,000 regions that share a name, street addresses in a state of 5,000 districts, and 100,000
decisions, which add under a second. A decided area costs what a seller's would, so it's slower if its
location leaves hundreds of districts to weigh.
