# Where the DNA Reads Settle

A web page, with no server, for turning DNA found in river water into a species list. One sequence
often matches several species, so each settles at the common ancestor of its close matches. The tree
is drawn as a river and each sequence as a bead, which drifts up or down as you rule out branches or
correct the classification.

It's written in Stet, whose pages are experimental. This one has been tried only in Chromium.

    stet run --watch    # serves it at http://127.0.0.1:8080, and needs Node 22.15 or later
    stet release        # writes the site to site/dist

## Using it

It opens on an invented survey, with a tour of four steps. **Paste your data** takes three tables,
separated by tabs, commas or semicolons. A line that begins with `# ` is a comment. In the matches
and the counts, one that would be a sound line without its mark is refused, if it has a score or some
reads. That goes even for a sequence that has another line.

| Table | Each line |
|-|-|
| Classification | `Salmonidae;Salmo;Salmo trutta (brown trout)`. Ranks may be a first line, or prefixes such as `g__`. Without them, a name like *Genus epithet* counts as a species, unless it holds other groups, as "Bony fishes" would. See below for names that never do. |
| Matches | `ASV01,Salmo trutta,99.4`. A higher score is better, and it's kept to three decimals. Leave out thousands marks: `1,204` beside `987` is refused, but where all the scores could be decimals or percentages, they're read that way. A line whose whole taxon is `Unassigned`, in upper or lower case, is no match, whatever its score. So is `k__Unassigned`, which is the same name. |
| Read counts | `ASV01,9120,7480,0`, under a line that names the samples. If any is named by a number, begin that line with `sequence`. A row or a column named like a sum is refused. |

**A name is never a species if any of its words is** `sp`, `spp`, `cf`, `aff`, `indet`, `incertae`,
`uncultured`, `unclassified`, `unidentified`, `unknown`, `environmental`, `no`, `complex`, `group`,
`clade` or `agg`. A word is a run of letters, in either case, and the common name doesn't count. This
holds with ranks or without, and for a name that only the matches give. Such a name is still a taxon,
and is listed as ambiguous. If it's inside a species, it belongs to that species. Otherwise the
species inside it count on their own, with their synonyms. That includes a *Genus epithet* in the
subspecies column, directly under it.

Select a name or a bead to see why reads are there, and to **rule out** or **move** a taxon. Check
under **Samples** that the right ones are marked as blanks, and **confirm** them. **Download** gives
the species by sample, every sequence, and a record of your thresholds and decisions. Your work is
saved in the browser, if it fits in about 5 MB. If it doesn't, the page says so, and a reload brings
back the last work that did. It also says if what was saved can't be read. A survey of 60,000 matches
takes about two seconds to open, and a fifth of a second for each decision. With a checklist of 5,000
names, a decision takes up to two fifths.

The selection lists 100 matches at a time, and says how many more there are. The downloads have them
all. In a very tall tree, the dotted lines are drawn solid. With 10,000 unclassified names, selecting
"All life" or closing the selection takes a second or two.

**A double click that closes a dialog never acts on the page behind it,** and nor does a double tap.
The same goes for the menu, a list of options and the selection.

## Limits

- **One study is kept.** New data replaces the old, and no download can be opened again.
- **Undo doesn't outlast a reload.**
- **A sum under an unknown name is a sample,** as "Gesamt" and "Total abundance" are, which doubles
  the reads. So is a column of lengths.
- **Placeholder names other than "Unassigned" are taxa,** such as "Unclassified" or "No hit".
- **Only the sixteen words above are recognized.** "Salmo hybrid" or "Cottus species" is a species.
- **With no ranks, some real species are ambiguous,** and aren't copied: `Daphnia (Daphnia) pulex`,
  `Cottus gobio Linnaeus 1758`, or `Salmo trutta fario` directly under its genus.
- **Ranks in the wrong order can be accepted,** and the tree is then upside down.
- **A lineage with a rank left out or added shifts the rest,** so a species can be taken for a genus,
  or a genus for a species.
- **Names that differ only in parentheses are merged,** under the first, as `(type A)` and `(type B)` are.
- **The matches' third column is the score,** even if it's headed `length`.
- **A table with commas is refused or misread if its first line has a semicolon,** even in quotes.
- **New data with the same sample names keeps the old blanks, confirmed,** if she keeps her decisions.
- **Ruling out one species can remove another's possible trace,** with no mark of dependence.
- **A blank's sequence that matches just a genus flags none of its species.**
- **The copy doesn't say that the blanks are unconfirmed,** or which species are not on the checklist.
- **A checklist can expect more than it lists:** whole genera if the epithets are in a second column,
  or a hybrid's first parent.
- **"Only by exclusion" counts a species even if the exclusion just chose between its subspecies.**
- **In the tree, a long name can cover its neighbor's scissors and flask.**
- **Many thousands of unclassified names are slow.** Each gets a row in the river, so matches that
  give 30,000 accession numbers in place of names take over 15 seconds to open.
- **Ruling out many expected matches that change nothing can be slow,** since they're tried in pairs.
  If 600 sequences each have 50 of them, and no other expected match, a decision takes 5 seconds.

## The rules that it keeps

1. **Every read is counted once,** as assigned, unassigned or filtered out.
2. **A sequence is never placed below the common ancestor of its remaining close matches.**
3. **An identification that depends on a manual exclusion always says so,** in the tree, the lists,
   the downloads and the copied species.

The brief left these open, and this is what was decided:

- The minimum score is asked only of a sequence's best match that isn't excluded. If that reaches it,
  every remaining match within the margin is **close**, even one under the minimum. So changing the
  minimum never moves a sequence from one taxon to another. Excluding the best match can let others
  in, and move reads up.
- Reads are **unassigned** if none of their sequence's matches reaches the minimum. They're **filtered
  out** if all that do are excluded, or if it has too few reads in that sample. Reads that settle at
  the root are assigned, to "All life".
- A sequence **depends on an exclusion** if putting back one of its excluded matches would move it.
- A matched name that the classification lacks hangs from the root. Dropping it would let a sequence
  settle deeper than its evidence. A name can have only one parent, so homonyms have to be renamed.
- A single read in a blank is flagged, at the taxon where it settled. Blanks are left out of the
  totals, and their reads are never subtracted.
- Blanks are guessed from their names, and she **confirms** them. Until she does, a notice on every tab
  names them, and the downloaded record says that they're unconfirmed. It blocks nothing. Confirming
  is saved and can be undone, and marking a sample afterwards leaves it confirmed. New data needs it
  again, unless she keeps her decisions and it has no new sample. A sample that left the data and
  comes back is new. Work that was saved with no confirmation needs one, and the example doesn't.
- A listed taxon's **possible trace** is the reads in the blanks of every sequence that settled
  somewhere else, and has a close match at that taxon or inside it. Each sequence counts once for a
  taxon. So a listed close match of a sequence in a blank always shows a trace or a possible trace.
  It's a warning in the species list, the taxon's details and the species download, and it adds no
  row and changes no count.

## A regional checklist

**Add a checklist,** under "Your decisions", takes a title, a list of names, and the groups that the
list covers. It breaks ties in favor of the region's species, and leaves a newcomer standing. The
example offers one to try.

- Each line's first cell is a name. If the tree lacks it, its first two words are tried. Comments,
  repeats and lines with no name in that cell are skipped. The names that weren't found are shown
  before it's applied, afterwards and in the record. It's refused if no name is found, if it has no
  group, or if a stray quotation mark would join two names. It needs no title.
- In the corrected tree, a taxon is **expected** if the checklist names it, or anything above or
  inside it. Any other taxon at or inside a covered group is **unexpected**. The rest are neither.
- Her own exclusions come first. If one of a sequence's close matches is then expected, all of its
  unexpected matches are **set aside**. Close is measured again from the best match left, with no
  minimum score, and those are the remaining close matches of rule 2.
- Any other sequence stays where it is. If one of its close matches is unexpected, it's **not on the
  checklist**. A taxon of any rank is flagged if such a sequence has reads there in the samples shown.
- Setting a match aside is a manual exclusion, so rule 3 applies. A sequence **depends on the
  checklist** if putting back one such match would move it.
- Her own exclusion is named if putting its match back among those left would move the sequence, even
  where the checklist would've set that match aside. It's also named if allowing the match would let
  the checklist move the sequence. Sometimes that takes two matches, of which one lets the checklist
  act and the other is close only once it has. Then both are named.
- A match gives a possible trace if it's close either before or after the checklist acts.
- Applying, editing and removing it are each one step for Undo. It's saved, and stays for new data if
  she keeps her decisions. Its names are then looked up afresh, and a group that the data lacks covers
  nothing.
- While there's a checklist, both CSV files have a column "Not on the checklist". A list of close
  matches gives those that were set aside, as it gives those that were ruled out.

Two more rules always hold:

4. **A checklist never changes whether a read is assigned, unassigned or filtered out,** and never
   moves a sequence that has no expected close match.
5. **An identification with no mark of dependence stays put** whichever exclusions are taken back,
   with the checklist or without.

## Copying the species

**Copy the species,** above the species list, puts plain text on the clipboard for a report. It covers
the samples shown, whatever the table's search, filters, sorting and page.

    3 species in all samples but blanks
    Cottus gobio (bullhead): 40 reads, also in blanks
    Salmo salar: 1 read, possibly in blanks
    Salmo trutta (brown trout): 1,570 reads. 70 of its 1,570 reads depend on the checklist

- There's a line for each species that "Species named" counts, in alphabetical order of Latin name,
  ignoring case. An accented letter goes beside its plain one. Ambiguous identifications get no line,
  nor do species found only in blanks, unless the sample shown is that blank.
- A species takes in the rows of its subspecies and synonyms. It's "also in blanks" if any of its rows
  has a trace. Otherwise it's "possibly in blanks" just when the species itself has a possible trace,
  whether or not it has a row of its own.
- **Rule 3 applies here too,** though the request for this list didn't mention it. If any of its rows
  depends on an exclusion or on the checklist, for its reads or for its trace, the line ends by saying
  so, in the species list's words. Every other line is just as was asked.
- A line break inside a name is copied as a space.
- The page says how many species were copied, or that the browser refused. With no species named, the
  button is disabled.

Three more rules always hold:

6. **The copied species are just those that "Species named" counts,** each once, with the reads that
   the species list gives its rows.
7. **Copying changes nothing in her work,** so Undo ignores it.
8. **If a sequence with reads in a blank has a close match at or inside a copied species,** its line
   says "also in blanks" or "possibly in blanks".

## What's proved, and what's only tested

The proofs begin with the three tables already split into names and numbers, and end before anything
is drawn, copied or saved. They hold for every survey and every set of choices, but don't show that
the page never crashes or hangs. The main claims are in `rules/promises.stet`, `analysis/promises.stet`
and `analysis/short_list.stet`, in site/src.

**Which names are species**

- A name that's found to have one of the sixteen words is never counted or copied as a species.
  Finding the words in a name is only tested.
- A row belongs to the outermost name with the rank of species that holds it, so only a species can
  hide another.
- Which other names get that rank is only tested, including those inside a complex. One that's
  wrongly taken for a species is listed, counted and copied as one, whatever is proved below.

**The survey and the choices**

- Each line of counts becomes one sequence, with just those reads, and with every taxon that it
  matched at its best score. All of them are placed, by the analyst's thresholds, exclusions and
  checklist.
- Each taxon is in the group that the classification gives it, or in the one that it was moved to.
- That a move takes effect, that each name is in the tree once, and that a ruled-out group is found
  there by its name are only tested. That every matched name is there is checked on every call.

**Rule 1**

- For the samples counted, the reads in the species list, the unassigned and the filtered add up to
  those in the survey.
- Each taxon has exactly the reads that settled there. The same goes for how many of them depend on an
  exclusion, and for its trace in the blanks. A taxon is listed just when it has reads or a trace.
- "All samples but blanks" has each such sample once. Guessing a blank from its name and confirming
  it are only tested, and so is which reasons go under "Unassigned" and which under "Filtered out".

**Rule 2**

- A sequence settles at exactly the common ancestor of its remaining close matches, once the
  checklist has had its say, and never inside an excluded branch. It settles nowhere only if no match
  that her own exclusions leave reaches the minimum score.
- If it settles under two minimum scores, with all else the same, it's at the same taxon under both.

**Rules 3 and 5**

Here, "marked" means marked as depending on an exclusion or on the checklist.

- A sequence that isn't marked stays where it is whichever exclusions are taken back, even all of
  them, and whether the checklist is kept or removed. One that's marked would be moved by putting
  back one match that's excluded or set aside, or by allowing two together.
- A taxon of any rank is marked just when a marked sequence has reads there, in the samples counted
  or in a blank. It depends on exactly what those sequences depend on.
- Whatever is marked, and nothing else, gets a sentence that says so, a filled Exclusions cell in the
  CSV files, and a flag on its label or bead in the tree. A folded branch is flagged for all it hides.
- What a sentence says is only tested, here and in the copied species. That includes which exclusions
  it names, and how many reads it gives. Drawing the flags is only tested too.

**The checklist, and rule 4**

- Given the taxa that its names and groups stand for, each taxon is expected, unexpected or neither,
  just as is said above. Reading the names, and finding each in the tree, are only tested.
- A checklist can change only which taxon a sequence has, and only if it has an expected close match.
- A sequence is "not on the checklist" just when a close match is unexpected and none is expected.
  Each listed taxon's count of such reads is exact. The flags, the number of flagged taxa, the list
  of only those taxa, the CSV columns and the record are only tested.

**Possible traces**

- Each listed taxon's possible trace is exactly as defined above. Showing it is only tested.
- If a sequence has a read in a blank, each of its close matches that has a row in the species list
  has a trace or a possible trace.

**The copied species, and rules 6 to 8**

- The species picked for copying are those that "Species named" counts, each once, and each with just
  its own rows of the species list.
- A species' line begins with its name. If any of its rows is marked, it ends with a sentence that
  says so.
- If a sequence with a read in a blank has a close match at or inside a species, its line says "also
  in blanks" or "possibly in blanks", whether or not the species has a row.
- The rest of the text is only tested: that each species picked gets its line, the reads, which of
  those two it says, that a clean species gets neither, that an unmarked species gets no sentence, the
  order and the first line. A browser's refusal is tested with a stand-in for the clipboard.
- The compiler checks that copying never touches the saved work. That Undo ignores it is only tested.

**All the rest is only tested:** reading the pasted text, telling when two names are the same, which
rows are called ambiguous, the lists of close matches, the counts beside "Species named", the totals
for whole branches, the river's layout and which beads it has, the numbers and other cells in the
downloads, writing them as CSV, and all that the page passes to the proved code, draws and saves.

Most of that is compared with a slow model, `analysis/model.tests`, on thousands of drawn surveys.
Each has its own tree, corrections, exclusions, thresholds and blanks, and is tried with a checklist
and without. Many have matched names that the classification lacks. Ten of them are also opened in
the page, three with a checklist, where the tree, the lists, the inspector and the copied species are
read back for each sample, and both CSV files are downloaded. The drawn surveys have at most eight
names and four samples, so size is tested by one survey of 60,000 matches, and a checklist of 5,000
names for it.
Drawn tables are also pasted with slips and in several styles of number, and have to be refused or
read whole. Drawn runs of work fill a browser's storage, which has to hold a whole study throughout.
In others, the page and the record have to warn just while a sample is unconfirmed.
A double click is compared with a single one, in each dialog at four sizes and over six controls. Two
scripts in test/ drive the built page in Chromium, in real time. One tries a double tap and a slow
double click, and the other times the selection with 10,000 names in five shapes.

    stet prove --thorough
    stet test --thorough --scripts

## The code

In site/src, `rules` places and counts sequences, `input` reads the tables, `analysis` applies the
analyst's choices, and `river` lays out the picture. None of those has vars or views. `state`, `focus`
and `decide` hold and change the page's state, `copier` reaches the clipboard, `double_clicks` drops
stray presses, and `views` draws it.

It uses Stet's look, data tables, tree view, code view and field, combobox, dialog, menus, tabs,
toasts, tooltips, shortcuts, uploads, icons and undo. These parts were left:

- **tree_view, for the river.** It draws the Classification tab, but rows can't show reads flowing.
- **zoomable.** Scaling a tall tree makes its names too small, so the river folds, and opens a branch.
- **panes.** The river scrolls with the page beside a sidebar of one width, so there's nothing to resize.
- **The species list's column chooser,** since it could hide the notes that rule 3 needs.
