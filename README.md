# Where the DNA Reads Settle

A web page, with no server, for turning DNA found in river water into a species list. One sequence
often matches several species, so each settles at the common ancestor of its close matches. The tree
is drawn as a river and each sequence as a bead, which drifts up or down as you rule out branches or
correct the classification.

It's written in Stet, whose pages are experimental. This one has been tried only in Chromium.

    stet run --watch    # serves it at http://127.0.0.1:8080, and needs Node 22.15 or later
    stet release        # writes the site to site/dist

## Using it

It opens on an invented survey, with a tour of four steps. **Paste your data** takes three tables,
separated by tabs, commas or semicolons:

| Table | Each line |
|-|-|
| Classification | `Salmonidae;Salmo;Salmo trutta (brown trout)`. Ranks may be a first line, or prefixes such as `g__`. Without them, a name like *Genus epithet* counts as a species. |
| Matches | `ASV01,Salmo trutta,99.4`. A higher score is better, and it's kept to three decimals. |
| Read counts | `ASV01,9120,7480,0`, under a line that names the samples. |

Select a name or a bead to see why reads are there, and to **rule out** or **move** a taxon. Check
under **Samples** that the right ones are marked as blanks. **Download** gives the species by sample,
every sequence, and a record of your thresholds and decisions. Your work is saved in the browser, if
it fits in about 5 MB, and the page says when it doesn't. A survey of 60,000 matches takes about two
seconds to open, and a fifth of a second for each decision.

## The rules that it keeps

1. **Every read is counted once,** as assigned, unassigned or filtered out.
2. **A sequence is never placed below the common ancestor of its remaining close matches.**
3. **An identification that depends on a manual exclusion always says so,** in the tree, the lists
   and the downloads.

The brief left these open, and this is what was decided:

- A match is **close** if it reaches the minimum score, and is within the margin of the best match
  that isn't excluded. So excluding the best match can let others in, and move reads up.
- Reads are **unassigned** if their sequence has no match that's good enough. They're **filtered
  out** if all its good matches are excluded, or if it has too few reads in that sample. Reads that
  settle at the root are assigned, to "All life".
- A sequence **depends on an exclusion** if putting back one of its excluded matches would move it.
- A matched name that the classification lacks hangs from the root. Dropping it would let a sequence
  settle deeper than its evidence. A name can have only one parent, so homonyms have to be renamed.
- A single read in a blank is flagged, at the taxon where it settled. Blanks are left out of the
  totals, and their reads are never subtracted.

## What's proved, and what's only tested

These are proved for every tree, set of matches and table of counts, in site/src/rules and
site/src/analysis/study.stet:

- A sequence settles at exactly the common ancestor of its remaining close matches, and never inside
  an excluded branch. It settles nowhere only if no remaining match reaches the minimum score.
- A sequence that isn't marked as depending on an exclusion stays where it is whichever exclusions
  are taken back, even all of them. One that's marked would be moved by one of its excluded matches.
- For the samples counted, the assigned, unassigned and filtered reads add up to the total. Each
  taxon's count, its count that depends on an exclusion and its trace in the blanks are just the
  reads that belong there. Placing the sequences drops none, repeats none and changes no count.

All the rest is only tested: reading the pasted text, building and correcting the tree, looking up
names in it, choosing the samples, naming the exclusions behind a mark, the totals for whole
branches, and all that the page shows, saves and downloads. The path from pasted text to counts is
compared with a slow model on generated surveys, and page tests read back the figures and the drawing.

    stet prove --thorough
    stet test --thorough --scripts

## The code

In site/src, `rules` has the proved core, `input` reads the tables, `analysis` applies the analyst's
choices, and `river` lays out the picture. None of those has vars or views. `state`, `focus` and
`decide` hold and change the page's state, and `views` draws it.

It uses Stet's look, data tables, tree view, code field, combobox, dialog, menus, tabs, toasts,
tooltips, shortcuts, uploads, icons and undo. These parts were left:

- **tree_view, for the river.** It draws the Classification tab, but rows can't show reads flowing.
- **zoomable.** Scaling a tall tree makes its names too small, so the river folds, and opens a branch.
- **panes.** The river scrolls with the page beside a sidebar of one width, so there's nothing to resize.
- **The species list's column chooser,** since it could hide the notes that rule 3 needs.
