# Reviews

## 2027-01-07, at 6ba611d

I read the code and its claims, and ran the built program on:
- about 200 listings and decisions, with odd numbers, units, remarks, places, sides and prices
- 60,000 rows of random awkward text, taken through the queue and back as decisions. Each matched its
  listing, and no decision was overwritten, with any of four separators and four encodings.
- files that were cut short, linked, piped, given twice or saved during a run, and four runs at once
- cells of a megabyte, sizes of 5,000 digits, and trees 1,000 deep or with 600,000 regions

Nothing panicked, and remarks were read as their ticket says. I didn't try a real spreadsheet. The
regions below are example/regions.txt, unless others are given.

### Bugs, worst first

**1. An area that's given again in two units is published at double its size.**

    id,location,area
    1,Ludhiana,"0.2 acre, 1 kanal 12 marla"
    2,Patna,"0.75 acre, 1 bigha 4 katha"

Each should be flagged and keep its single size, 809.37 and 3035.14 sq m, since what follows the comma
is exactly the acres again. That's what "0.2 acre, 32 marla" and "1 kanal 12 marla, 0.2 acre" get.
README.md's rule speaks only of the last part, but no owner would want the doubled size.

They're `resolved` at 1618.74 and 6070.28, and aren't queued. With its true sides, `66 x 132 ft`, the
first is flagged, but 1618.74 is still its only possible value.

**2. An invisible character can hide a region's name, and the plot then gets another region's size.**

    printf 'id,location,area,sides\n1,"Jalandhar \342\235\244\357\270\217, Punjab",10 marla,45 x 60 ft\n'

That's "Jalandhar ❤️, Punjab", where the heart is followed by the invisible U+FE0F, as it is when a
phone types it. NOTES.md says that invisible characters don't matter in a region's name. So it should
be flagged and queued, as it is without the U+FE0F, since its sides contradict Jalandhar's 192.31 sq m.

It's `resolved` at Punjab's 252.93, and isn't queued. With no sides it's `ambiguous`, where it should be
resolved at 192.31. "✔️Jalandhar" is flagged as an unknown place, though "✔Jalandhar" is found.

**3. So can leaving out the punctuation inside a word.**

    unit marla
    region Punjab
      marla = 272.25 sq ft
      region S.A.S. Nagar
        marla = 225 sq ft

    id,location,area,sides
    1,"SAS Nagar, Punjab",10 marla,45 x 60 ft
    2,SAS Nagar,10 marla,

NOTES.md says that punctuation doesn't matter in a region's name. So the first should be flagged and
queued, as it is with "S.A.S. Nagar", and the second should be resolved at 209.03 sq m.

The first is `resolved` at Punjab's 252.93, and isn't queued. The second is flagged as an unknown place.
"Coxs Bazar" misses "Cox's Bazar" in the same way, and "HP" misses "H.P.".

**4. Decisions are overwritten if their file is UTF-16 with no byte-order mark.** This should be rare,
since spreadsheets usually write the mark. Make the example's queue, put 353.26 in a5's `size`, and then:

    tail -c +4 queue.csv | iconv -f UTF-8 -t UTF-16LE > saved.csv
    landmeasure resolve --regions example/regions.txt --queue saved.csv example/listings.csv

It should exit 2 and leave the file alone. NOTES.md says that a run never overwrites a decision, even
in another encoding. It exits 0, and the decision is gone. So it does for UTF-16BE, and for UTF-32 with
its mark.

### For the owner to decide

These follow README.md or NOTES.md, or aren't ruled out there, but could hurt a user. None of the
listings in the first five is queued.

1. Should a plot in an unknown place be published when only one region could size it? With no figure
   at all, "1 bigha" in "Pune, Maharashtra" gets Aurangabad's bigha, and "2 guntha" in "Chennai, India"
   gets Maharashtra's. "2 katha" in "Aurangabad, Maharastra", which is misspelled, gets the katha of
   Bihar's Aurangabad, though it's flagged if it's spelled right. README.md's two limits don't warn of
   this.
2. Should figures settle an unknown place whose wording has a district's name in it? "2 katha" with
   sides of `50 x 76 ft` is flagged in "Patna, Bihar". In "Boring Road Patna, Bihar" or
   "Patna 800 001, Bihar", it's resolved at Muzaffarpur's 353.26 sq m.
3. Should a remark that may be part of a unit's name be queued? I confirmed NOTES.md's open question.
   If "bigha (kachcha)" is a third of a bigha, then "2 bighas (kachcha)", "2 bigha, (kachcha)" and
   "2 bigha (kachcha, approx)" are all published at three times their size. Declaring spellings can't
   cover every wording like the last.
4. Should a remark that's an area be checked? "2 bigha (3 katha)" is resolved as 2 bigha.
5. Should a seller's fraction have to be a likely one? "1200/1500 sq ft", which offers two sizes, is
   resolved at 0.07 sq m, and "11/2 katha", which may be meant as 1½, is resolved as 5½.
6. Should a queue whose headings were edited be kept? If the staff rename `size` to `Size (sq m)`, or
   delete the row of headings, the next run overwrites the sizes that they filled in, and exits 0.
7. Does the tree list every village? If so, flagged listings are slow, even though the villages define
   nothing. With 750 districts and 100,000 listings, a tenth of them flagged, a run takes 4.5 s with no
   villages, 8 s with 75,000, and 71 s with 600,000, which is about what India has. With none flagged,
   that last run takes 1.5 s. A blank or unknown location costs about as much as a flag.
