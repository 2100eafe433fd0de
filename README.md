# landmeasure

Sellers give plot sizes in traditional units, such as "2 bigha 3 katha", whose sizes vary by district.
This command tests each possible meaning against the listing's location and its other figures. It gives
a listings website searchable square meters, and gives the staff a queue of listings to review.

## Resolving listings

Build the program, and give it a file of regions and some listings.

    stet release -o out/landmeasure

    printf '%s\n' 'id,location,area,sides,price,unit_price' \
        '1,Bihar,2 katha,50 x 76 ft,,' \
        '2,Patna,2 katha,50 x 76 ft,,' > out/listings.csv

    out/landmeasure resolve --regions example/regions.txt --queue out/queue.csv out/listings.csv

It prints a line of JSON for each listing, and then a count on standard error.

    {"id":"1","wording":"2 katha","status":"resolved","square_meters":353.26,"exact":"353.2638096","min_square_meters":353.26,"max_square_meters":353.26,"possible":[{"square_meters":353.26,"exact":"353.2638096","regions":["Muzaffarpur, Bihar, India"]}],"problems":[]}
    {"id":"2","wording":"2 katha","status":"flagged","min_square_meters":252.93,"max_square_meters":353.26,"possible":[{"square_meters":252.93,"exact":"252.9285264","regions":["Patna, Bihar, India"]},{"square_meters":353.26,"exact":"353.2638096","regions":["Muzaffarpur, Bihar, India"]}],"problems":["the area is 252.93 sq m at this location, but the sides give 353.03 sq m"]}
    landmeasure: 2 listings, 1 to review

Bihar has two sizes of katha, and the first plot's sides fit only Muzaffarpur's. The second plot is in
Patna, where those sides are too long, so it keeps both sizes and gets a row in out/queue.csv.

    line,id,location,area,sides,price,unit_price,status,problems,possible_square_meters,suggestion,size,ignore
    3,2,Patna,2 katha,50 x 76 ft,,,flagged,"the area is 252.93 sq m at this location, but the sides give 353.03 sq m",252.93 or 353.26,"the figures fit 353.26 sq m, as in Muzaffarpur, Bihar, India",,

## The rules

### Results

| `status` | What it means |
|-|-|
| `resolved` | The most local definitions that fit the figures give one size. |
| `ambiguous` | They give several, as in a state that has no size of its own. |
| `flagged` | The listing contradicts them all, or there are none, or its area can't be read or may be given twice. |
| `decided` | The staff gave it a size, and it has no problems. |

Only a resolved or decided listing has its own `square_meters`, which is rounded to two places, and its
`exact` size, which may be a fraction such as `"200/3"`. For searching, `min_square_meters` and
`max_square_meters` span all the `possible` values.

A flagged listing keeps its local sizes, and any other region's that nothing rules out or that one
figure supports. If its location is unknown or doesn't define the units, it keeps every size in the tree.
An area that can't be read has no sizes.

A listing with `problems` is queued. That's every flagged listing, and any with a figure that can't be
read, a location that contradicts itself or a decision that doesn't work. An ambiguous listing is also
queued if part of its location names no region, so that the staff learn which spellings to add.

The exit code is 0 even if listings are flagged. It's 1 for a mistake in an input, 2 for a wrong option
or a file that can't be read, 3 if output was lost, and 141 if its reader closed the pipe.

### Regions

    unit bigha, beegha, बीघा      # a unit and its spellings, declared before it's used
    unit katha, cottah
    unit sq yd, gaj               # another spelling for a standard unit

    region Bihar
      bigha = 20 katha            # a subdivision
      region Patna, पटना          # indented with spaces, under its parent
        katha = 1361.25 sq ft     # a size

A size is in a standard unit: sq m, sq ft, sq yd, acre or hectare. A subdivision ties two local units
together, so a size for either gives both. A region inherits what it doesn't define. Definitions that
disagree, where neither is more local, are refused with a line number.

### Listings

The listings are UTF-8 CSV, in a file or on standard input. They need the first three of these columns,
and any that aren't listed are ignored.

| Column | Examples |
|-|-|
| `id` | anything |
| `location` | `Patna`, `Station Road, Danapur, Bihar`, `Dist. Patna Bihar - 800001`, or blank |
| `area` | `2 bigha 3½ katha`, `1 acre and 1,200 sq. ft.`, `२ बीघा`, `2 katha (corner plot)` |
| `sides` | `60 x 40 ft`, `60' x 40'6"`, `30 x 40 x 50 m`, in meters, yards, feet or inches |
| `price` | `2500000`, `Rs. 25,00,000/-`, `₹1.2 crore` |
| `unit_price` | `500/sq ft`, `5 lakh per katha` |

A **location** has parts that are separated by commas, in any order. A part may hold several names, with
"District", "Dist" or a postal code. If it has any other word, it names no region, and the plot may be
anywhere inside the region that the other parts give. So "Jullundur, Punjab" may have Punjab's marla or
Jalandhar's.

The **figures** are the sides, the price over the unit price, and the remark. Two sides make a rectangle,
and three a triangle. An area agrees with a figure if it's within 5% of it, or `--tolerance PERCENT`.

A **remark** is one pair of round brackets at the end of the area, and is never added to the size. It's
a figure if its only numbers are sides or one amount of a standard unit, as in `(approx 3800 sq ft)`. One
that just looks like a figure, such as `(3 katha)` or `(30 x 90)`, is queued. Any other is passed over.

An area may be **given twice** if its last parts are within 10% of the rest, as in `1 marla 25 sq m`.
It's flagged unless a figure rules out the single size, and keeps both that size and the sum.

### Decisions

Open the queue in a spreadsheet, and fill in `size`, `ignore` or both. Leave the other cells as they are,
including any ' that begins one. Save it as UTF-8 CSV under a new name, and give it to every later run.

    out/landmeasure resolve --regions example/regions.txt --decisions out/monday.csv \
      --queue out/queue.csv out/listings.csv

Repeat `--decisions` for each such file, oldest first, since only the last decision that matches is
tried. If the queue would replace a file of decisions, the run exits 2 and leaves the file alone.

`ignore` names the figures that are wrong: `sides`, `price`, `both` of those, `remark` or `all` three.
The other figures still have to agree with the size.

| `size` | The decision works if |
|-|-|
| A number, such as `353.26` | Just one of the listing's possible values rounds to it. |
| An area, such as `2,722 sq ft` | The listing is resolved with that as its area. |
| Blank | The listing is resolved with the seller's own area. |

A decision is for any listing that has exactly its id, location, area, sides, price and unit price. If
the listing has changed, or the decision doesn't work, it gets its usual result with one more problem.

### Conversions

Both conversions are exact, and print a line for each size that the location may have.

    out/landmeasure to-metric --regions example/regions.txt --location Patna "2 bigha 3 katha"
    # 5437.9633176	Patna, Bihar, India

    out/landmeasure from-metric --regions example/regions.txt --location Patna --units bigha,katha 5437.9633176
    # 2 bigha 3 katha	Patna, Bihar, India

## Limits

These can publish a wrong size without queuing it:
- A plot in an unlisted place is resolved if just one known size fits. "1 bigha" in "Pune, Maharashtra"
  gets Aurangabad's, and "2 katha" in the misspelled "Aurangabad, Maharastra" gets Bihar's.
- "Boring Road Patna, Bihar" and "Patna 800 001, Bihar" count as unlisted, so their sides may pick
  Muzaffarpur's katha. So may those of "Patna, Bihar", if the staff named the region "Patna District".
- A postal code that names a region isn't found in another script's digits, and counts as unlisted too.
- A wide location gets its own size, so "Punjab" has Punjab's marla even for a plot in Jalandhar. If it
  has none, one town's size may stand for the whole district.
- A village counts as much as a district of the same name, even in "Patna District".
- Two of the staff's names that differ only by a sign stay two names, and each finds its own region. So
  a village "SAS Nagar" takes the listings that leave the dots out of the district "S.A.S. Nagar".
- A district's subdivision can resize a unit that it didn't define. If its state sized the bigha, its
  `bigha = 30 guntha` changes a guntha that the country sized.
- A number is taken as written. "1200/1500 sq ft" is 0.07 sq m, "11/2 katha" is 5½ katha, and
  "1 kanal...10 marla" has 0.10 marla.
- Some repeats are added up, such as "1 acre, 1.5 bigha" in Patna, which is too rough, and
  "1 kanal, 500 sq yd" in Ludhiana, which means another kanal. `to-metric` always adds up every part.
- Four sides only give the most that they could enclose, so any smaller area agrees with them.
- A remark's size is missed if it's in words, misspelled or apart from its unit, as in `(half an acre)`.
  `2 bigha (kachcha)` is two plain bigha, unless the staff declared a kachcha bigha.
- A decided number may pass a price per katha by another state's katha.

These can lose a decision:
- If the staff rename the queue's `size` or `ignore` column, or delete its headings, the next run
  overwrites what they filled in there.
- A decision that's saved in the very instant that the queue is replaced is missed.

These are the other limits:
- "2-3 katha", "approx 2 katha" and "1-5-10" can't be read. Nor can an area with two remarks, with "AND"
  or "And" for "and", or with a number of over 100 digits.
- If the staff declare a unit such as `bigha (kachcha)`, a plain bigha takes no remark in any region, so
  `2 bigha (corner plot)` can't be read.
- A remark's figure is always taken as the whole plot's, even in `(with a 900 sq ft house)` or the two
  acres of `(2 AC rooms)`.
- `from-metric` may end in a long fraction. The rounded 252.93 is 105387500/52693443 katha in Patna.
- With thousands of sizes for one unit, a cell in the queue can be too long for a spreadsheet.
- 100,000 listings against 75,000 regions take a few seconds. But the whole tree is searched for each
  one that's flagged or has no location, so 10,000 of those against 600,000 regions take about a minute.

## What's proved, and what's only tested

The proofs hold for any tree and any tolerance. They begin once a listing's cells are read and its
location is found, and end before its result is written. They don't rule out a crash. Here, a size *fits*
if it agrees with every figure that can be read, and if what follows each part of the area is less than
one of that part's units.

These are proved:
- A listing's most local regions are those that it names, if they have its units, and otherwise all
  those inside them that define the units. An unlisted place adds every region inside that resizes the
  area's units or the price's. A region with no definitions has its parent's sizes.
- In each region, the size is the exact sum of the parts, and splitting it into any units again gives
  the same area. A unit price is measured in that region, or in one inside it with the same sizes for
  the area's units.
- A listing is resolved only at a local size that fits, and only if no other local size does. It's
  ambiguous only if two do. It's flagged exactly when none does, or when a local size without a repeat
  would fit.
- A flagged listing keeps just the sizes that are given under Results, with and without any repeat. A
  resolved or ambiguous one keeps just the local sizes that fit.
- A listing is counted for review if it's flagged, if a figure can't be read, or if it's ambiguous in an
  unlisted place, unless it's decided.
- A result has the listing's own id, wording, status, problems and possible values, and has
  `square_meters` only for the size that it was resolved or decided at.
- A listing is decided only by the last decision that matches it. It then has no problems, and one size,
  which agrees with each readable figure that isn't ignored. For a unit price in a local unit, that's
  only proved of some region's size for the unit.
- Any other listing gets its usual result, with one more problem if its id has a decision. That says
  that it has changed exactly when no decision matches.
- An area that can be read whole is read that way, and any other only from what's before its remark.

Reducing a fraction is checked on every call, and stops the program if it would change the value.

The rest is only tested, by examples, by large runs, and against a plain model on generated input:
- Reading the files, the cells and the decisions, and working out the area that each figure gives.
- That an area such as `2 katha (2722 sq ft)` can't be read whole, which keeps its numbers from being
  added up, and which units' names include another's.
- Finding a location's regions, which regions lie inside which, and the sizes that definitions give.
- That a plot in an unlisted place is never published while another size there fits. The proofs leave
  out the regions that have their parents' sizes.
- Which areas look given twice, and where the repeat begins.
- That equal sizes are listed once, their `regions`, the least and greatest sizes, and the suggestion.
- Writing the JSON, the queue and the conversions, with each listing once and in order, and with nothing
  lost from an exact size.
- That a row of the queue matches its listing, that a good decision works, which problem a bad one gets,
  and that no run overwrites one.
