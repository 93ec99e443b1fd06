# Reviews

## 2027-01-09, of 1514013

I read the code and drove the released page in headless Chromium, with no GPU. I found three bugs.

These held:

- 25 drawn surveys of 61 sequences, with exclusions, moves and checklists, against a model written
  from README.md: placements, marks of dependence, the species file's sums and the copied species.
- Replacing the data and getting it back, reloads, two tabs, the Back button, data too large to save,
  and some hundreds of random steps.
- Byte order marks, names such as `__proto__`, a line break in a sample's name, counts of 4 billion,
  copying twice, and a real refusal of the clipboard.
- 60,000 matches in several shapes, and 500 samples. The slowest step took 3 seconds.

### Bugs, worst first

**1. A placeholder is named as a species, and copied for the client.**

    Classification             Matches               Read counts
    g__Cottus;s__Cottus sp. 1  a,Cottus sp. 1,100    id,R
                                                     a,50

- *Right:* the row is "Ambiguous" and no species is named, as happens for `Cottus sp.`, and for
  `Cottus sp. 1` with no ranks. README.md says that a placeholder such as *Salmo* sp. never counts as
  a species. Reference databases are full of such names.
- *Seen:* "Species named" is 1, the list and the species file say "Species", and the copy is
  `1 species in all samples but blanks`, `Cottus sp. 1: 50 reads`. There's no warning.
- Under a first line of `genus;species`, the same goes for `Cottus sp. BOLD:AAB1234` and
  `Cottus environmental sample`. `Cottus uncultured` and `Cottus unknown` are species with ranks or
  without, though `Cottus unidentified` isn't.

**2. A group inside a genus is taken for a species, and swallows the species that it holds.**

    Classification                                  Matches                     Read counts
    Lampetra;Lampetra complex;Lampetra planeri      a,Lampetra planeri,100      id,R
    Lampetra;Lampetra complex;Lampetra fluviatilis  b,Lampetra fluviatilis,100  a,100
                                                                                b,101

- *Right:* two species are named, and each is copied with its own reads. README.md says that a name
  like *Genus epithet* is no species if it holds other groups.
- *Seen:* the list has both as "Species", but "Species named" is 1, and the only line copied is
  `Lampetra complex: 201 reads`. Neither species reaches the client.
- A sequence that ties between the two is listed as the "Species" Lampetra complex, with no close
  matches given, so its ambiguity is hidden.

**3. Selecting "All life" freezes the page for minutes if many unclassified names settle there.**

The classification is `Salmo;Salmo trutta`. The matches give accession numbers, five to a sequence, all
scoring 100: `q0,MN0.1,100` to `q1999,MN9999.1,100`. Each sequence has 50 reads in one sample.

- *Right:* a few seconds at most. The survey opens in 3, and its other tabs in under 2. README.md warns
  only of a slow opening, and "All life" is the one place where this survey has reads to select.
- *Seen:* the page didn't respond for 256 seconds. With 3,000 names it took 20 to 39 seconds, and
  closing the selection took 36 more. A classified survey with 1,500 genera directly under the root
  took 8 seconds each way. A browser with a GPU may do better, and wasn't tried.

### For the owner to decide

README.md allows each of these. I tried them, and each could mislead a client.

- **A copied species can look clean when a blank may hold it.** *Salmo fario* has 25 reads, and is moved
  into *S. trutta*, which has no row. A sequence tied between *S. trutta* and *S. salar* has 500 reads
  in the blank. The line is `Salmo trutta (brown trout): 25 reads`. Should it be "possibly in blanks"?
- **"No hit" isn't just a taxon, but a species.** `b,No hit,100` is counted in "Species named", and copied
  as `No hit: 60 reads`. "Loose ends" does list it.
- **A sum under an unknown name doubles the reads,** with no warning. That goes for a column named
  `Total abundance`, as well as for `Gesamt`.
- **The copy doesn't say that the blanks are unconfirmed,** as the record does. With a blank named `NC1`,
  which isn't guessed, a species found only there is copied as found. Nor does it say which species
  are not on the checklist.
- **With no ranks, some real species are "Ambiguous", and aren't copied:** `Daphnia (Daphnia) pulex`,
  `Cottus gobio Linnaeus 1758`, and `Salmo trutta fario` directly under its genus.
- **A checklist can expect more than it lists.** With the genus and the epithet in two columns, whole
  genera are expected. The hybrid `Salmo trutta x Salmo salar` makes *S. trutta* expected. The record
  shows both.
- **Ranks in the wrong order can be accepted.** Under `species;genus;family`, with one species to each
  family, the tree is upside down, and a match to the genus *Cottus* is copied as *Cottus gobio*.

## 2027-01-09, of 293d1c4

A second look at the same code, where the first didn't go: the mouse and keyboard, the picture as it's
drawn, and tables in other shapes. I drove the released page in headless Chromium. I found four bugs,
of which only the first changes a result without warning. The three above are still open.

These held:

- Dragging in the Classification tab, real pasting, and Ctrl+Z with the data dialog open.
- Bad values in a threshold's field, files that aren't UTF-8, and a window 390 pixels wide.
- 8,000 random clicks and keys, with Undo and Redo across three surveys. There was no error, and the
  reads added up after each.
- A classification of 35,000 species, 20,000 sequences in 97 samples, and 60,000 sequences at one
  species. The slowest step took 5 seconds.

### Bugs, worst first

**1. A double click on "Settle the reads" or "Cancel" can change a threshold, with no warning.**

Open the page at 1440 by 900, paste these, and double-click the middle of "Settle the reads".

    Classification       Matches              Read counts
    Salmo;Salmo trutta   a,Salmo trutta,100   id,R,Blank
    Salmo;Salmo salar    a,Salmo salar,98.5   a,50,0
                         b,Salmo salar,97.5   b,60,0

- *Right:* the same as for one click, with all 110 reads assigned and two species named. She touched
  no threshold. "Rule out" already ignores a second click.
- *Seen:* the second click lands on a slider that was behind the dialog. "Minimum reads" goes from 10
  to 197, every read is filtered out, and no species is named. The only message is "Read 2 sequences
  in 2 samples." The change is saved and outlasts a reload. Undo takes it back, if she notices.
- At 1440 by 790 the minimum score becomes 100, and at 1536 by 730 the margin becomes 8.5. Each leaves
  a believable list, with one species of the two. It happened at 3 of the 12 sizes that I tried.
- A double click on that dialog's "Cancel" did the same at 4 sizes of 6, so cancelling changes her
  work. At 1440 by 900 it set the minimum reads to 115.

**2. In the tree, a long name is drawn over its neighbor's scissors and flask.**

Add these lines to the example's tables, and rule out *Salmo marmoratus*.

    Actinopterygii;Cypriniformes;Xenocyprididae;Hypophthalmichthys;Hypophthalmichthys molitrix
    Actinopterygii;Cypriniformes;Xenocyprididae;Hypophthalmichthys;Hypophthalmichthys nobilis

    x,Xenocyprididae,100
    x,Salmo marmoratus,100
    y,Hypophthalmichthys molitrix,100
    y,Hypophthalmichthys nobilis,100

    x,50,0,0,0,5,0
    y,50,0,0,0,0,0

- *Right:* Xenocyprididae shows scissors and a flask. It depends on the exclusion and is in a blank,
  and rule 3 covers the tree.
- *Seen:* the label *Hypophthalmichthys* covers both, and leaves a few specks. The ring on the bead
  still shows the dependence, but nothing that's drawn shows the trace.

**3. A species is counted as named "only by exclusion" when it's named without one.**

    Classification                              Matches                        Read counts
    Salmo;Salmo trutta;Salmo trutta fario       a,Salmo trutta fario,100       id,R
    Salmo;Salmo trutta;Salmo trutta lacustris   a,Salmo trutta lacustris,100   a,50

"Species named" is 1, with 50 reads at *S. trutta*. Now rule out *S. t. lacustris*.

- *Right:* the subspecies' row is marked, but the count stays a plain 1. The species has the same 50
  reads with the exclusion or without.
- *Seen:* "Species named" says "1 only by exclusion".

**4. A sound table with commas is misread if its first line has a semicolon, even in quotes.**

- *Input:* the read counts `id,"Upper; left",Lower` and `a,50,60`, as a spreadsheet would save them.
- *Right:* two samples. README.md allows commas, and doesn't restrict a sample's name.
- *Seen:* it's refused, with "Line 2: This line has 1 cell, but the first has 2." Both have three.
- A classification that begins `Salmonidae,Salmo,Salmo trutta (brown trout; sea trout)` is accepted,
  but a tie between two *Salmo* settles at "All life", and "Loose ends" says that it lacks both.

### For the owner to decide

I tried each of these. README.md allows it or doesn't say, and each could mislead a client.

- **The third column is the score, whatever its heading says.** Under `qseqid,ssciname,length,pident`,
  the lines `a,Salmo trutta,172,91` and `a,Salmo salar,170,100` name and copy *S. trutta*, the 91%
  match, with no warning. Should a heading such as `length` or `staxid` be refused there?
- **Ruling out one species can make another look clean.** *S. trutta* has 50 reads. A sequence with
  500 in the blank matches *S. salar* at 97.2 and *S. trutta* at 96.8, so the trout is "possibly in
  blanks". Rule out *S. salar*, and that warning goes, with no mark of dependence. Nor is the trout
  flagged if the blank's sequence matches just the genus *Salmo*.
- **A new plate with the same sample names keeps the old blanks, already confirmed.** "Keep my
  decisions" is ticked by default. If `S2` was the blank last time and is a river now, a species with
  900 reads there is "Only in blanks" and isn't copied, and no notice appears.
- **A lineage with a rank left out shifts the rest.** Under `class;order;family;genus;species`, the line
  `Actinopteri;Moronidae;Dicentrarchus;Dicentrarchus labrax` makes the sea bass "Ambiguous", so it isn't
  copied. A line with one rank too many, which stops at a genus, has that genus copied as a species.
- **Names that differ only in parentheses are merged, under the first.** With `Sus scrofa (wild boar)`
  and then `Sus scrofa (pig)` in the classification, a match to the pig is copied as
  `Sus scrofa (wild boar): 50 reads`. The same goes for `Gammarus fossarum (type A)` and `(type B)`.
