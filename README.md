# landmeasure

Reads plot sizes in traditional units, such as "2 bigha 3 katha", whose sizes vary by district. It
tests each possible meaning against the listing's location, sides and unit price, and gives
searchable square meters, the seller's wording, and a queue of listings for the staff to review.

Build it with `stet release -o out/landmeasure`, and then:

    out/landmeasure resolve --regions example/regions.txt --queue out/queue.csv example/listings.csv

    out/landmeasure to-metric --regions example/regions.txt --location Patna "2 bigha 3 katha"
    # 5437.9633176	Patna, Bihar, India

    out/landmeasure from-metric --regions example/regions.txt --location Patna --units bigha,katha 5437.9633176
    # 2 bigha 3 katha	Patna, Bihar, India

The two conversions are exact, and print a line for each size that the location may have. The exit
code is 0 even if listings are flagged, 1 for a mistake in an input, 2 for a wrong option or a file
that can't be read, and 3 if output was lost.

## The regions

    unit bigha, beegha, बीघा      # a unit and its spellings, declared before it's used
    unit katha, cottah
    unit sq yd, gaj               # another spelling for a standard unit

    region Bihar
      bigha = 20 katha            # a subdivision
      region Patna, पटना          # indented with spaces, under its parent
        katha = 1361.25 sq ft     # a size

A size is in a standard unit: sq m, sq ft, sq yd, acre or hectare. A subdivision ties two local units
together, so a size for either gives both. A region inherits what it doesn't define, so one that
resizes the katha also resizes the bigha. Definitions that disagree, where neither is more local, are
refused with a line number.

## The listings

A UTF-8 CSV file, or standard input. It needs the first three of these columns, and others are ignored.

| Column | Examples |
|-|-|
| `id` | anything |
| `location` | `Patna`, `Station Road, Danapur, Bihar`, or blank |
| `area` | `2 bigha 3½ katha`, `1 acre and 1,200 sq. ft.`, `२ बीघा` |
| `sides` | `60 x 40 ft`, `60' x 40'6"`, `30 x 40 x 50 m`, in meters, yards, feet or inches |
| `price` | `2500000`, `Rs. 25,00,000/-`, `₹1.2 crore` |
| `unit_price` | `500/sq ft`, `5 lakh per katha` |

Two sides are a rectangle and three a triangle. Four only give the most that they could enclose. The
price over the unit price gives another area. An area agrees with one of these figures if it's within
5% of it, or `--tolerance PERCENT`.

## The results

`resolve` prints a line of JSON for each listing, with its `id`, its area's `wording`, and a `status`:

| Status | When | `possible` has |
|-|-|-|
| `resolved` | The most local definitions that fit the figures give one size | that size |
| `ambiguous` | They give several, as when the location is only a state | each of them |
| `flagged` | The listing contradicts all of them | their sizes, and any other region's that a figure supports |
| `flagged` | The location is unknown, or doesn't define the units | every size in the tree |
| `flagged` | The area can't be read | nothing |

Each possible value has `square_meters`, rounded to two places, its `regions`, and an `exact` text
such as `"252.9285264"` or `"200/3"`, which `from-metric` converts back. `min_square_meters` and
`max_square_meters` span them all, for searching. Only a resolved listing has its own `square_meters`
and `exact`.

A listing with `problems` goes in the `--queue` file, a CSV for a spreadsheet. That's every flagged
listing, and any with a figure that can't be read or a location that contradicts itself. If a flagged
listing's figures fit just one size, the queue suggests it.

## What's proved, and what's tested

Proved, for any set of meanings that a listing may have:
- It's flagged exactly when it contradicts every one of its most local meanings, and then it has a
  stated problem.
- It gets a size only from a most local meaning that it fits, and only if no other of those that it
  fits has a different size. It's ambiguous only if two of them really differ.
- It keeps every most local meaning that it fits. If it's flagged, it keeps all the local ones, and
  each other one that a figure supports, or all the others if there's no local one.

Also proved: adding up an area's parts in square meters, and splitting that into any units again,
gives exactly the same area.

Only tested: reading the files and the wording, inheriting definitions, finding a listing's meanings
and which are most local, the areas that sides and prices allow, and writing the numbers, the results
and the queue. The tests compare results with a plain model on generated trees, convert printed areas
back, and run 100,000 listings against 75,000 regions, which takes a few seconds.
