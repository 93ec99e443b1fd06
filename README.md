# Where the DNA Reads Settle

This is a web page that turns the DNA found in river water into a species list. It has no server, and
your data stays in your browser.

A laboratory sequences the DNA in each water sample, and compares each sequence with known species.

- A **read** is one appearance of a sequence in a sample.
- A **match** is a name that a sequence resembles, with a score. A **close match** is one that scores
  nearly as well as the sequence's best. By default it has to be within 1 of the best, and the best
  has to reach 97.
- A **blank** is a control sample that should hold no DNA. Reads in a blank are a **trace**, and warn
  of contamination.
- A **taxon** is any name in the classification, such as a species, a genus or a family.

One sequence often has several close matches, so it **settles** at their common ancestor. The page
draws the classification as a river and each sequence as a bead, which drifts up or down as you rule
out branches or correct the classification.

## Getting a species list

The page is written in Stet, whose pages are experimental, and it has been tried only in Chromium.
Start it with the first of these commands, and open http://127.0.0.1:8080.

```sh
stet run --watch    # serves the page, and needs Node 22.15 or later
stet release        # writes the site to site/dist, for any web host
```

It opens on an invented survey, with a tour of four steps. To try a survey of your own, press **Paste
your data** and then **Clear all**. Paste this under **Classification**:

```
Salmonidae;Salmo;Salmo trutta (brown trout)
Salmonidae;Salmo;Salmo marmoratus (marble trout)
Cottidae;Cottus;Cottus gobio (bullhead)
```

Paste this under **Matches**:

```
sequence,taxon,score
ASV1,Salmo trutta,100
ASV1,Salmo marmoratus,99.4
ASV2,Cottus gobio,100
```

Paste this under **Read counts**:

```
sequence,Upper,Lower,Blank
ASV1,1200,300,0
ASV2,40,0,3
```

1. Press **Settle the reads**. Both trout are close matches of ASV1, so its 1,500 reads stop at their
   genus, *Salmo*.
2. The page has taken the sample "Blank" for a blank. That's right, so press **Confirm the blanks**.
3. Suppose that marble trout don't live in this river. Select *Salmo marmoratus* in the tree, and
   press **Rule out**. The reads move down to the brown trout.
4. Open the **Species list** tab, and press **Copy the species**. This is then on your clipboard:

```
2 species in all samples but blanks
Cottus gobio (bullhead): 40 reads, also in blanks
Salmo trutta (brown trout): 1,500 reads. Depends on excluding Salmo marmoratus
```

Select any name or bead to see why reads are there, and to rule out or **move** a taxon. The
**Samples** tab lets you change which samples are blanks. **Download** gives the species by sample,
every sequence, and a record of your thresholds and decisions. Your work is saved in the browser, and
the page says so if it can't be saved, or if what was saved can't be read.

## The rules that always hold

1. **Every read is counted once,** as assigned, unassigned or filtered out.
2. **A sequence is never placed below the common ancestor of its remaining close matches.**
3. **An identification that depends on a manual exclusion always says so,** in the tree, the lists,
   the downloads and the copied species. Setting a match aside by a checklist counts as one. An
   identification with no such mark stays put whichever exclusions are taken back, with the checklist
   or without.
4. **A checklist never changes whether a read is assigned, unassigned or filtered out,** and never
   moves a sequence that has no expected close match.
5. **A close match of a sequence with reads in a blank never looks clean.** If it has a row in the
   species list, that shows a trace or a possible trace. If it's at or inside a copied species, that
   line says "also in blanks" or "possibly in blanks".
6. **A name is never a species if any of its words is** `sp`, `spp`, `cf`, `aff`, `indet`, `incertae`,
   `uncultured`, `unclassified`, `unidentified`, `unknown`, `environmental`, `no`, `complex`, `group`,
   `clade` or `agg`.
7. **The copied species are just those that "Species named" counts,** each once, with the reads that
   the species list gives its rows.
8. **Copying changes nothing in your work,** so Undo ignores it.
9. **A double click or a double tap that closes a dialog never acts on the page behind it.** The same
   goes for the menu, a list of options and the selection.

## How it works

### The three tables

Cells are separated by tabs, commas or semicolons. A line that begins with `# ` is a comment. In the
matches and the counts, a comment that would be a sound line without its mark is refused, if it has a
score or some reads. That goes even for a sequence that has another line.

- **The classification** has a lineage on each line, with the largest group first. Ranks may be given
  in a first line, or by prefixes such as `g__`. A name can have only one parent, so homonyms have to
  be renamed.
- **The matches** have a sequence, a taxon and a score on each line. A higher score is better, and
  it's kept to three decimals. Leave out thousands marks: `1,204` beside `987` is refused, but where
  all the scores could be decimals or percentages, they're read that way. A line whose whole taxon is
  `Unassigned`, in upper or lower case, is no match, whatever its score. So is `k__Unassigned`, which
  is the same name.
- **The read counts** have a line for each sequence, under a line that names the samples. If any
  sample is named by a number, begin that line with `sequence`. A row or a column that's named like a
  sum is refused.

A matched name that the classification lacks hangs from the root, and is shown under "Loose ends".
Dropping it would let a sequence settle deeper than its evidence.

### Which names are species

Without ranks, a name like *Genus epithet* counts as a species, unless it holds other groups, as "Bony
fishes" would.

In rule 6, a word is a run of letters, in either case, and the common name doesn't count. The rule
holds with ranks or without, and for a name that only the matches give. Such a name is still a taxon,
and is listed as ambiguous. If it's inside a species, it belongs to that species. Otherwise the
species inside it count on their own, with their synonyms. That includes a *Genus epithet* in the
subspecies column, directly under it.

### Where reads settle

- The minimum score is asked only of a sequence's best match that isn't excluded. If that reaches it,
  every remaining match within the margin is close, even one under the minimum. So changing the
  minimum never moves a sequence from one taxon to another. Excluding the best match can let others
  in, and move reads up.
- Reads are **unassigned** if none of their sequence's matches reaches the minimum. They're **filtered
  out** if all that do are excluded, or if the sequence has too few reads in that sample, which by
  default is under 10. Reads that settle at the root are **assigned**, to "All life".
- A sequence **depends on an exclusion** if putting back one of its excluded matches would move it.

### Blanks

- A single read in a blank is flagged, at the taxon where it settled. Blanks are left out of the
  totals, and their reads are never subtracted.
- Blanks are guessed from their names, and you confirm them. Until you do, a notice on every tab names
  them, and the downloaded record says that they're unconfirmed. It blocks nothing. Confirming is
  saved and can be undone, and marking a sample afterwards leaves it confirmed. New data needs it
  again, unless you keep your decisions and it has no new sample. A sample that left the data and
  comes back is new. Work that was saved with no confirmation needs one, and the invented survey
  doesn't.
- A listed taxon's **possible trace** is the reads in the blanks of every sequence that settled
  somewhere else, and has a close match at that taxon or inside it. Each sequence counts once for a
  taxon. It's a warning in the species list, the taxon's details and the species download, and it adds
  no row and changes no count.

### A regional checklist

**Add a checklist,** under "Your decisions", takes a title, a list of names, and the groups that the
list covers. It breaks ties in favor of the region's species, and leaves any other sequence where it
is. The invented survey offers one to try.

- Each line's first cell is a name. If the tree lacks it, its first two words are tried. Comments,
  repeats and lines with no name in that cell are skipped. The names that weren't found are shown
  before it's applied, afterwards and in the record. It's refused if no name is found, if it has no
  group, or if a stray quotation mark would join two names. It needs no title.
- In the corrected tree, a taxon is **expected** if the checklist names it, or anything above or
  inside it. Any other taxon at or inside a covered group is **unexpected**. The rest are neither.
- Your own exclusions come first. If one of a sequence's close matches is then expected, all of its
  unexpected matches are **set aside**. Close is measured again from the best match left, with no
  minimum score, and those are the remaining close matches of rule 2.
- Any other sequence stays where it is. If one of its close matches is unexpected, it's **not on the
  checklist**. A taxon of any rank is flagged if such a sequence has reads there in the samples shown.
- A sequence **depends on the checklist** if putting back one match that's set aside would move it.
- Your own exclusion is named if putting its match back among those left would move the sequence, even
  where the checklist would've set that match aside. It's also named if allowing the match would let
  the checklist move the sequence. Sometimes that takes two matches, of which one lets the checklist
  act and the other is close only once it has. Then both are named.
- A match gives a possible trace if it's close either before or after the checklist acts.
- Applying, editing and removing it are each one step for Undo. It's saved, and stays for new data if
  you keep your decisions. Its names are then looked up afresh, and a group that the data lacks covers
  nothing.
- While there's a checklist, both CSV files have a column "Not on the checklist". A list of close
  matches gives those that were set aside, as it gives those that were ruled out.

### The copied species

The copy is plain text for a report. It covers the samples shown, whatever the table's search,
filters, sorting and page.

- The species come in alphabetical order of Latin name, ignoring case. An accented letter goes beside
  its plain one. Ambiguous identifications get no line, nor do species found only in blanks, unless
  the sample shown is that blank.
- A species takes in the rows of its subspecies and synonyms. It's "also in blanks" if any of its rows
  has a trace. Otherwise it's "possibly in blanks" just when the species itself has a possible trace,
  whether or not it has a row of its own.
- If any of its rows depends on an exclusion or on the checklist, for its reads or for its trace, the
  line ends by saying so, in the species list's words. Exclusions are named in the order that you made
  them.
- A line break inside a name is copied as a space.
- The page says how many species were copied, or that the browser refused. With no species named, the
  button is disabled.

## Limits

### Saved work

- Only one study is kept. New data replaces the old, and no download can be opened again.
- Work is saved only if it fits in about 5 MB. If it doesn't, a reload brings back the last work that
  did.
- Undo doesn't outlast a reload.

### Reading the tables

- Accession numbers aren't looked up, so the matches have to give the classification's names.
- The matches' third column is the score, even if it's headed `length`.
- A sum under an unknown name, such as "Gesamt" or "Total abundance", is taken for a sample, which
  doubles the reads. A column of lengths is taken for a sample too.
- A table with commas is refused or misread if its first line has a semicolon, even in quotes.
- Ranks in the wrong order can be accepted, and the tree is then upside down.
- A lineage with a rank left out or added shifts the rest, so a species can be taken for a genus, or a
  genus for a species.

### Names

- Placeholder names other than "Unassigned" are taxa, such as "Unclassified" or "No hit".
- Only the sixteen words of rule 6 are recognized, so "Salmo hybrid" and "Cottus species" are species.
- `g__Lampetra complex;s__planeri` is read as "Lampetra complex planeri", which is ambiguous. It has
  to have its species written in full, as `g__Lampetra complex;s__Lampetra planeri`.
- With no ranks, some real species are ambiguous, and aren't copied. Examples are
  `Daphnia (Daphnia) pulex`, `Cottus gobio Linnaeus 1758`, and `Salmo trutta fario` directly under its
  genus.
- Names that differ only in parentheses, such as `(type A)` and `(type B)`, are merged under the first.
- A checklist can expect more than it lists. It expects whole genera if the epithets are in a second
  column, and it expects a hybrid's first parent.

### Warnings

- If you keep your decisions, new data with the same sample names keeps the old blanks, confirmed.
- Ruling out one species can remove another's possible trace, with no mark of dependence.
- A blank's sequence that matches just a genus flags none of its species.
- The copy doesn't say that the blanks are unconfirmed, or which species are not on the checklist.
- "Only by exclusion" counts a species even if the exclusion just chose between its subspecies.

### The screen and the mouse

- In the tree, a long name can cover its neighbor's scissors and flask, which mark a dependence and a
  trace.
- In a very tall tree, the dotted lines are drawn solid.
- The selection lists 100 matches at a time, and says how many more there are. The downloads have them
  all.
- A double click's second press, if it's held, can still drag a name in the Classification tab.

### Speed

- A survey of 60,000 matches takes about two seconds to open, and a fifth of a second for each
  decision. With a checklist of 5,000 names, a decision takes up to two fifths.
- Many thousands of unclassified names are slow, since each gets a row in the river. With 10,000,
  selecting "All life" or closing the selection takes a second or two. Matches that give 30,000
  accession numbers in place of names take over 15 seconds to open.
- Ruling out many expected matches that change nothing can be slow, since they're tried in pairs. If
  600 sequences each have 50 of them, and no other expected match, a decision takes 5 seconds.

## What's proved, and what's only tested

The proofs begin with the three tables already split into names and numbers, and end before anything
is drawn, copied or saved. They hold for every survey and every set of choices, but don't show that
the page never crashes or hangs. These two commands check the proofs and run the tests:

```sh
stet prove --thorough
stet test --thorough --scripts
```

### The survey and the choices

It's proved that:

- Each line of counts becomes one sequence, with just those reads, and with every taxon that it
  matched at its best score. All of them are placed, by your thresholds, exclusions and checklist.
- Each taxon is in the group that the classification gives it, or in the one that it was moved to.

It's only tested that a move takes effect, that each name is in the tree once, and that a ruled-out
group is found there by its name. That every matched name is there is checked on every call.

### Rule 1: counting reads

It's proved that:

- For the samples counted, the reads in the species list, the unassigned and the filtered add up to
  those in the survey.
- Each taxon has exactly the reads that settled there. The same goes for how many of them depend on an
  exclusion, and for its trace in the blanks. A taxon is listed just when it has reads or a trace.
- "All samples but blanks" has each such sample once.

Guessing a blank from its name and confirming it are only tested, and so is which reasons go under
"Unassigned" and which under "Filtered out".

### Rule 2: placing sequences

It's proved that:

- A sequence settles at exactly the common ancestor of its remaining close matches, once the
  checklist has had its say, and never inside an excluded branch. It settles nowhere only if no match
  that your own exclusions leave reaches the minimum score.
- If it settles under two minimum scores, with all else the same, it's at the same taxon under both.

### Rule 3: marks of dependence

Here, "marked" means marked as depending on an exclusion or on the checklist. It's proved that:

- A sequence that isn't marked stays where it is whichever exclusions are taken back, even all of
  them, and whether the checklist is kept or removed. One that's marked would be moved by putting
  back one match that's excluded or set aside, or by allowing two together.
- A taxon of any rank is marked just when a marked sequence has reads there, in the samples counted
  or in a blank. It depends on exactly what those sequences depend on.
- Whatever is marked, and nothing else, gets a sentence that says so, a filled Exclusions cell in the
  CSV files, and a flag on its label or bead in the tree. A folded branch is flagged for all it hides.
- If any row of a copied species is marked, its line ends with such a sentence.

What a sentence says is only tested, including which exclusions it names and how many reads it gives.
So are drawing the flags, and that a copied species with no mark gets no sentence.

### Rule 4: the checklist

It's proved that:

- Given the taxa that its names and groups stand for, each taxon is expected, unexpected or neither,
  just as is said above.
- A checklist can change only which taxon a sequence has, and only if it has an expected close match.
- A sequence is "not on the checklist" just when a close match is unexpected and none is expected.
  Each listed taxon's count of such reads is exact.

Reading the names and finding each in the tree are only tested. So are the flags, the number of
flagged taxa, the list of only those taxa, the CSV columns and the record.

### Rule 5: traces in blanks

It's proved that:

- Each listed taxon's possible trace is exactly as defined above.
- If a sequence has a read in a blank, each of its close matches that has a row in the species list
  has a trace or a possible trace.
- If such a sequence has a close match at or inside a copied species, that line says "also in blanks"
  or "possibly in blanks", whether or not the species has a row.

Showing a possible trace is only tested. So are which of those two a line says, and that a clean
species gets neither.

### Rule 6: which names are species

It's proved that:

- A name that's found to have one of the sixteen words is never counted or copied as a species.
- A row belongs to the outermost name with the rank of species that holds it, so only a species can
  hide another.

Finding the words in a name is only tested. So is which other names get that rank, including those
inside a complex. One that's wrongly taken for a species is listed, counted and copied as one,
whatever else is proved.

### Rules 7 and 8: copying

It's proved that:

- The species picked for copying are those that "Species named" counts, each once, and each with just
  its own rows of the species list.
- A species' line begins with its name.

The compiler also checks that copying never touches the saved work. That Undo ignores it is only
tested, and so is the rest of the text: that each species picked gets its line, the reads, the order
and the first line. A browser's refusal is tested with a stand-in for the clipboard.

### Rule 9, and all the rest

Double clicks are only tested. So are reading the pasted text, telling when two names are the same,
which rows are called ambiguous, the lists of close matches, the counts beside "Species named", the
totals for whole branches, the river's layout and which beads it has, the numbers and other cells in
the downloads, writing them as CSV, and all that the page passes to the proved code, draws and saves.

- Most of that is compared with a slow model, `analysis/model.tests`, on thousands of drawn surveys.
  Each has its own tree, corrections, exclusions, thresholds and blanks, and is tried with a checklist
  and without. Many have matched names that the classification lacks.
- Ten of them are also opened in the page, three with a checklist. The tree, the lists, the selection
  and the copied species are read back for each sample, and both CSV files are downloaded.
- The drawn surveys have at most eight names and four samples, so size is tested by one survey of
  60,000 matches, and a checklist of 5,000 names for it.
- Drawn tables are pasted with slips and in several styles of number, and have to be refused or read
  whole.
- Drawn runs of work fill a browser's storage, which has to hold a whole study throughout. In others,
  the page and the record have to warn just while a sample is unconfirmed.
- A double click is compared with a single one, in each dialog at four sizes and over six controls.
- Two scripts in test/ drive the built page in Chromium, in real time. One tries a double tap and a
  slow double click, and the other times the selection with 10,000 names in five shapes.

## The code

All of it is in site/src. The four folders that come first have no vars or views.

| Place | What it does |
|-|-|
| `rules/` | It places and counts sequences. The code calls one that's not on the checklist a newcomer. |
| `input/` | It reads the tables. `ranks.stet` decides which names are species. |
| `analysis/` | It applies your choices to a survey, which makes a study. From that it makes the species list (`findings.stet`), the species named (`species.stet`), the copied text (`short_list.stet`) and the downloads. |
| `river/` | It lays out the picture. |
| `state`, `focus`, `decide` | They hold and change the page's state. |
| `copier` | It reaches the clipboard. |
| `double_clicks` | It drops stray presses, and says which guard covers what. |
| `views/` | It draws the page. |

The main claims are in the three files whose names end in `promises.stet`. The page tests share their
steps in `steps.tests`, and their tables in `surveys.tests`. Keep each spec function, the slow model
and the tests' list of the sixteen words apart from the code that they check, however alike they look.

The page uses Stet's look, data tables, tree view, code view and field, combobox, dialog, menus, tabs,
toasts, tooltips, shortcuts, uploads, icons and undo. It leaves out these parts:

- The river isn't a **tree_view**, as the Classification tab is, since rows can't show reads flowing.
- It isn't **zoomable** either. Scaling a tall tree makes its names too small, so the river folds, and
  opens a branch.
- There are no **panes**. The river scrolls with the page beside a sidebar of one width, so there's
  nothing to resize.
- The species list has no **column chooser**, since that could hide the notes that rule 3 needs.
