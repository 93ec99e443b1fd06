# Reviews

## 2027-01-09, of 1514013

I read the code and drove the released page in headless Chromium, with no GPU. I found three bugs.

These held:

- 25 drawn surveys of 61 sequences, with exclusions, moves and checklists, against a model written
  from README.md: placements, marks of dependence, the species file's sums and the copied species.
- Replacing the data and getting it back, reloads, two tabs, the Back button, data too large to save,
  and some hundreds of random steps.
- Byte order marks, names such as `__proto__`, a line break in a sample's name, counts of 4 billion,
  copying twice, and a real refusal of the clipboard.
- 60,000 matches in several shapes, and 500 samples. The slowest step took 3 seconds.

### Bugs, worst first

**1. A placeholder is named as a species, and copied for the client.**

    Classification             Matches               Read counts
    g__Cottus;s__Cottus sp. 1  a,Cottus sp. 1,100    id,R
                                                     a,50

- *Right:* the row is "Ambiguous" and no species is named, as happens for `Cottus sp.`, and for
  `Cottus sp. 1` with no ranks. README.md says that a placeholder such as *Salmo* sp. never counts as
  a species. Reference databases are full of such names.
- *Seen:* "Species named" is 1, the list and the species file say "Species", and the copy is
  `1 species in all samples but blanks`, `Cottus sp. 1: 50 reads`. There's no warning.
- Under a first line of `genus;species`, the same goes for `Cottus sp. BOLD:AAB1234` and
  `Cottus environmental sample`. `Cottus uncultured` and `Cottus unknown` are species with ranks or
  without, though `Cottus unidentified` isn't.

**2. A group inside a genus is taken for a species, and swallows the species that it holds.**

    Classification                                  Matches                     Read counts
    Lampetra;Lampetra complex;Lampetra planeri      a,Lampetra planeri,100      id,R
    Lampetra;Lampetra complex;Lampetra fluviatilis  b,Lampetra fluviatilis,100  a,100
                                                                                b,101

- *Right:* two species are named, and each is copied with its own reads. README.md says that a name
  like *Genus epithet* is no species if it holds other groups.
- *Seen:* the list has both as "Species", but "Species named" is 1, and the only line copied is
  `Lampetra complex: 201 reads`. Neither species reaches the client.
- A sequence that ties between the two is listed as the "Species" Lampetra complex, with no close
  matches given, so its ambiguity is hidden.

**3. Selecting "All life" freezes the page for minutes if many unclassified names settle there.**

The classification is `Salmo;Salmo trutta`. The matches give accession numbers, five to a sequence, all
scoring 100: `q0,MN0.1,100` to `q1999,MN9999.1,100`. Each sequence has 50 reads in one sample.

- *Right:* a few seconds at most. The survey opens in 3, and its other tabs in under 2. README.md warns
  only of a slow opening, and "All life" is the one place where this survey has reads to select.
- *Seen:* the page didn't respond for 256 seconds. With 3,000 names it took 20 to 39 seconds, and
  closing the selection took 36 more. A classified survey with 1,500 genera directly under the root
  took 8 seconds each way. A browser with a GPU may do better, and wasn't tried.

### For the owner to decide

README.md allows each of these. I tried them, and each could mislead a client.

- **A copied species can look clean when a blank may hold it.** *Salmo fario* has 25 reads, and is moved
  into *S. trutta*, which has no row. A sequence tied between *S. trutta* and *S. salar* has 500 reads
  in the blank. The line is `Salmo trutta (brown trout): 25 reads`. Should it be "possibly in blanks"?
- **"No hit" isn't just a taxon, but a species.** `b,No hit,100` is counted in "Species named", and copied
  as `No hit: 60 reads`. "Loose ends" does list it.
- **A sum under an unknown name doubles the reads,** with no warning. That goes for a column named
  `Total abundance`, as well as for `Gesamt`.
- **The copy doesn't say that the blanks are unconfirmed,** as the record does. With a blank named `NC1`,
  which isn't guessed, a species found only there is copied as found. Nor does it say which species
  are not on the checklist.
- **With no ranks, some real species are "Ambiguous", and aren't copied:** `Daphnia (Daphnia) pulex`,
  `Cottus gobio Linnaeus 1758`, and `Salmo trutta fario` directly under its genus.
- **A checklist can expect more than it lists.** With the genus and the epithet in two columns, whole
  genera are expected. The hybrid `Salmo trutta x Salmo salar` makes *S. trutta* expected. The record
  shows both.
- **Ranks in the wrong order can be accepted.** Under `species;genus;family`, with one species to each
  family, the tree is upside down, and a match to the genus *Cottus* is copied as *Cottus gobio*.
