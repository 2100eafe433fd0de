# Reviews

## 2027-01-07, at 6ba611d

I read the code and its claims, and ran the built program on:
- about 200 listings and decisions, with odd numbers, units, remarks, places, sides and prices
- 60,000 rows of random awkward text, taken through the queue and back as decisions. Each matched its
  listing, and no decision was overwritten, with any of four separators and four encodings.
- files that were cut short, linked, piped, given twice or saved during a run, and four runs at once
- cells of a megabyte, sizes of 5,000 digits, and trees 1,000 deep or with 600,000 regions

Nothing panicked, and remarks were read as their ticket says. I didn't try a real spreadsheet. The
regions below are example/regions.txt, unless others are given.

### Bugs, worst first

**1. An area that's given again in two units is published at double its size.**

    id,location,area
    1,Ludhiana,"0.2 acre, 1 kanal 12 marla"
    2,Patna,"0.75 acre, 1 bigha 4 katha"

Each should be flagged and keep its single size, 809.37 and 3035.14 sq m, since what follows the comma
is exactly the acres again. That's what "0.2 acre, 32 marla" and "1 kanal 12 marla, 0.2 acre" get.
README.md's rule speaks only of the last part, but no owner would want the doubled size.

They're `resolved` at 1618.74 and 6070.28, and aren't queued. With its true sides, `66 x 132 ft`, the
first is flagged, but 1618.74 is still its only possible value.

**2. An invisible character can hide a region's name, and the plot then gets another region's size.**

    printf 'id,location,area,sides\n1,"Jalandhar \342\235\244\357\270\217, Punjab",10 marla,45 x 60 ft\n'

That's "Jalandhar ❤️, Punjab", where the heart is followed by the invisible U+FE0F, as it is when a
phone types it. NOTES.md says that invisible characters don't matter in a region's name. So it should
be flagged and queued, as it is without the U+FE0F, since its sides contradict Jalandhar's 192.31 sq m.

It's `resolved` at Punjab's 252.93, and isn't queued. With no sides it's `ambiguous`, where it should be
resolved at 192.31. "✔️Jalandhar" is flagged as an unknown place, though "✔Jalandhar" is found.

**3. So can leaving out the punctuation inside a word.**

    unit marla
    region Punjab
      marla = 272.25 sq ft
      region S.A.S. Nagar
        marla = 225 sq ft

    id,location,area,sides
    1,"SAS Nagar, Punjab",10 marla,45 x 60 ft
    2,SAS Nagar,10 marla,

NOTES.md says that punctuation doesn't matter in a region's name. So the first should be flagged and
queued, as it is with "S.A.S. Nagar", and the second should be resolved at 209.03 sq m.

The first is `resolved` at Punjab's 252.93, and isn't queued. The second is flagged as an unknown place.
"Coxs Bazar" misses "Cox's Bazar" in the same way, and "HP" misses "H.P.".

**4. Decisions are overwritten if their file is UTF-16 with no byte-order mark.** This should be rare,
since spreadsheets usually write the mark. Make the example's queue, put 353.26 in a5's `size`, and then:

    tail -c +4 queue.csv | iconv -f UTF-8 -t UTF-16LE > saved.csv
    landmeasure resolve --regions example/regions.txt --queue saved.csv example/listings.csv

It should exit 2 and leave the file alone. NOTES.md says that a run never overwrites a decision, even
in another encoding. It exits 0, and the decision is gone. So it does for UTF-16BE, and for UTF-32 with
its mark.

### For the owner to decide

These follow README.md or NOTES.md, or aren't ruled out there, but could hurt a user. None of the
listings in the first five is queued.

1. Should a plot in an unknown place be published when only one region could size it? With no figure
   at all, "1 bigha" in "Pune, Maharashtra" gets Aurangabad's bigha, and "2 guntha" in "Chennai, India"
   gets Maharashtra's. "2 katha" in "Aurangabad, Maharastra", which is misspelled, gets the katha of
   Bihar's Aurangabad, though it's flagged if it's spelled right. README.md's two limits don't warn of
   this.
2. Should figures settle an unknown place whose wording has a district's name in it? "2 katha" with
   sides of `50 x 76 ft` is flagged in "Patna, Bihar". In "Boring Road Patna, Bihar" or
   "Patna 800 001, Bihar", it's resolved at Muzaffarpur's 353.26 sq m.
3. Should a remark that may be part of a unit's name be queued? I confirmed NOTES.md's open question.
   If "bigha (kachcha)" is a third of a bigha, then "2 bighas (kachcha)", "2 bigha, (kachcha)" and
   "2 bigha (kachcha, approx)" are all published at three times their size. Declaring spellings can't
   cover every wording like the last.
4. Should a remark that's an area be checked? "2 bigha (3 katha)" is resolved as 2 bigha.
5. Should a seller's fraction have to be a likely one? "1200/1500 sq ft", which offers two sizes, is
   resolved at 0.07 sq m, and "11/2 katha", which may be meant as 1½, is resolved as 5½.
6. Should a queue whose headings were edited be kept? If the staff rename `size` to `Size (sq m)`, or
   delete the row of headings, the next run overwrites the sizes that they filled in, and exits 0.
7. Does the tree list every village? If so, flagged listings are slow, even though the villages define
   nothing. With 750 districts and 100,000 listings, a tenth of them flagged, a run takes 4.5 s with no
   villages, 8 s with 75,000, and 71 s with 600,000, which is about what India has. With none flagged,
   that last run takes 1.5 s. A blank or unknown location costs about as much as a flag.

## 2027-01-07, a second review, at 946c204

The code hasn't changed since the review above, so I don't repeat its findings. I read the code and its
claims, and ran the built program on:
- about 250 listings and decisions, many where two rules meet, such as an area that's given twice in an
  unknown place, or a decision whose tree has been edited since
- 16 odd or mistaken regions files, odd headings and line endings, tolerances from 0 to 100, and output
  that can't be written
- input built from a known answer: 30,000 locations in trees full of shared names, 16,000 sets of sides,
  most of them just inside or outside the tolerance, and 1,500 trees of inherited definitions, each with
  an area taken to square meters and back. Every one came out right.
- a million listings (3 s, 220 MB), 100 units, 75,000 regions with sizes of their own, and prices per
  katha in wide locations. No run took over 4 s.

Nothing panicked. I didn't try a real spreadsheet either. The regions below are example/regions.txt,
unless others are given.

### Bugs, worst first

**1. An area that's given twice loses its real size, unless a local definition shows the repeat.**

    id,location,area,sides
    1,Gaya,"2 katha, 2722 sq ft",30 x 90 ft
    2,Jalandhar,"10 marla, 2722 sq ft",45 x 60 ft

Each should be flagged with 252.93 sq m among its possible values, since SPEC.md says that an unresolved
area keeps them all. That's 2 of Patna's katha or 10 of Punjab's marla, and the square feet and the sides
both agree with it. Each keeps it without the ", 2722 sq ft", and the first does in "Gaya, Bihar" or with
no location. README.md's table has a row for each reason to flag, but none for two of them at once.

They're flagged, but keep only sums of both parts, all of which their sides rule out. The first spans
386.66 to 606.15, and the second has just 445.19. So a search for the real size misses them, and their
problems don't mention a repeat. A decision of 252.93 on the first is refused as not a possible size.

**2. A postal code that names a region isn't found in another script's digits.** Change Jalandhar's line
to `region Jalandhar, 144001`.

    id,location,area,sides
    1,Punjab - १४४००१,10 marla,45 x 60 ft
    2,੧੪੪੦੦੧,10 marla,

NOTES.md says that a postal code may be in the digits of any script, and is a name if the staff make it
one. So the first should be flagged and queued, as "Punjab - 144001" is, and the second should be
resolved at 192.31 sq m, as "144001" is.

The first is `resolved` at Punjab's 252.93, and isn't queued. The second is flagged as an unknown place.

**3. An area can't be read if its "and" has a capital.** This one is small, since the listing is queued.

    id,location,area
    1,Patna,"1 ACRE AND 1,200 SQ. FT."
    2,Patna,2 Katha And 3 Dhur

They should be resolved at 4158.34 and 271.9 sq m, as they are with "and". The first is README.md's own
example in capitals. No rule speaks of this word, but case doesn't matter in a unit, "BY" or "PER".

Both are flagged with no possible values, and a problem such as `"ACRE AND" isn't a known unit`.

### For the owner to decide

These follow README.md or NOTES.md, or aren't ruled out there, but could hurt a user. None of the sizes
that are questioned in the first eight puts its listing in the queue.

1. Should a run of dots end in a decimal point? "1 kanal...10 marla" in Ludhiana is read as 1 kanal and
   0.10 marla, and is resolved at 508.39 sq m. With one dot, or a space after the three, it's 758.79.
2. Are the limits on an area that's given twice wide enough? "1 acre, 1.5 bigha" in Patna is resolved at
   7840.78 sq m, and "1 hectare, 7.4 bigha" in Kolkata at 19899.75, though a hectare is 7.47 bigha there.
   A seller who means another size of unit is added up too: "1 kanal, 500 sq yd" in Ludhiana is 923.92.
   `to-metric` never warns of a repeat, so "2 katha, 2722 sq ft" in Patna is 505.81.
3. Should a district's subdivision resize a unit that it didn't define? Say that India has
   `guntha = 1/40 acre`, Maharashtra `bigha = 1/2 acre` and Aurangabad `bigha = 30 guntha`. In Aurangabad,
   "1 bigha" stays the state's 2023.43 sq m, and not 3035.14. The guntha shrinks instead, so "40 guntha"
   is 2697.9 and not an acre. Nothing tells the staff.
4. Should a region that's named with "District" be found without it? With `region Patna District`,
   "2 katha" with sides of `50 x 76 ft` is flagged in "Patna District, Bihar". In "Patna, Bihar" and
   "Dist. Patna, Bihar", it's resolved at Muzaffarpur's 353.26 sq m.
5. Should a village weigh as much as a district of the same name? If Muzaffarpur has a village named
   Patna, that same plot is resolved at 353.26 even in "Patna District, Bihar". With no sides, it's
   ambiguous there.
6. Should one town's size stand for its whole district? Add a Gaya with no katha, and inside it a Bodh
   Gaya with one. "2 katha" in "Gaya" or in the unlisted "Sherghati, Gaya" is resolved at Bodh Gaya's
   size, though it's flagged in another town of Gaya's that is listed.
7. Should a decided number pass by another state's unit price? "1440 sq ft" in Patna, for 10 lakh at
   5 lakh per katha, is flagged, since that buys 2722.5 sq ft there. With nothing ignored, a `size` of
   "1440 sq ft" is refused. But 133.78, which is the same size, is `decided` by West Bengal's katha.
8. Should four sides flag an area that's far below what they enclose? "2 katha" in Patna is resolved at
   252.93 sq m with sides of `500 x 760 x 500 x 760 ft`, which as a rectangle is 140 times that.
9. Should the queue cut a long list of possible sizes short? With 7,500 sizes of katha in the tree, one
   listing in an unknown place gets a cell of about 81,000 characters. A cell in Excel holds 32,767.
