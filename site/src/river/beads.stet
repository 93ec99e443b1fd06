// Gives each sequence a bead, in the place where its reads are counted.
import ../analysis/findings { Report }
import ../analysis/study { Study }
import ../rules/placement { Outcome }
import ../rules/tree { Taxon }
import ./layout { Layout }

// The two places for reads that aren't in the tree.
pub table Tray | title: Str     | left: F64 {
  unassigned   | "Unassigned"   | 14.0
  filtered     | "Filtered out" | 330.0
}

pub const tray_width = 304.0
pub const tray_middle = 34.0
const tray_lane = 110.0
const channel_lane = 62.0

// A crowded place shows only its largest sequences. Its label still counts them all.
pub const most_beads = 12

pub type Spot = stop(Taxon) | tray(Tray)
pub type Kind = species | ambiguous | unassigned | filtered

pub data Bead {
  key id: Text,
  sequence: Size,
  reads: Int,
  kind: Kind,
  is_dependent: Bool = false,
  is_in_crowd: Bool = false,
  x: F64 = 0.0,
  y: F64 = 0.0,
  radius: F64 = 0.0,
}

// The beads keep the order of their sequences, since one that's reordered would jump and not glide.
pub fn string_beads(study: Study, report: Report, layout: Layout) -> List<Bead> {
  claim every bead in result { has_its_mark(bead, study) }

  // The beads shrink when no sequence stands out, or a large survey would be all beads.
  largest = study.rows.map(row => row.share(report.scope).total()).max() else return []
  full_size = max(largest, report.ledger.total / 6)
  var beads = List<Bead>()
  for spot, group in gather(study, report, layout) {
    var shown = group.sorted_by(bead => -bead.reads)
    shown.truncate(most_beads)
    for edit bead in shown {
      bead.radius = 2.5 + 9.0 * (F64(bead.reads) / F64(full_size)).sqrt()
      bead.is_in_crowd = group.size > most_beads
    }

    match spot {
      :stop(taxon) =>
        line_up(edit shown, layout.stops[taxon].x, layout.stops[taxon].y, channel_lane)
      :tray(tray) => line_up(edit shown, tray.left + tray_width - 20.0, tray_middle, tray_lane)
    }

    beads.append(shown)
  }

  beads.sorted_by(bead => (bead.sequence, bead.id))
}

// Whether a bead that's in the tree is marked just when its sequence is.
pub spec fn has_its_mark(bead: Bead, study: Study) -> Bool {
  if bead.kind is :species | :ambiguous {
    study.rows.get(bead.sequence)?.placement.depends_on_exclusion() == bead.is_dependent
  } else {
    true
  }
}

// A sequence has a second bead for the reads that it loses to the minimum.
fn gather(study: Study, report: Report, layout: Layout) -> Map<Spot, List<Bead>> {
  claim every _, group in result {
    every bead in group { has_its_mark(bead, study) }
  }

  var groups = Map<Spot, List<Bead>>()
  for sequence, row in study.rows {
    share = row.share(report.scope)
    if share.too_few > 0 {
      bead = Bead { id: "{sequence} too few", sequence, reads: share.too_few, kind: :filtered }
      groups.get_or_insert(:tray(:filtered), []).push(bead)
    }

    if share.kept == 0 { continue }
    (spot, kind) = destination(study, layout, row.placement.outcome) else continue
    is_dependent = row.placement.depends_on_exclusion()
    groups.get_or_insert(spot, [])
      .push(Bead { id: "{sequence}", sequence, reads: share.kept, kind, is_dependent })
  }

  groups
}

// It's none for a sequence that has settled outside the branch that's drawn.
fn destination(study: Study, layout: Layout, outcome: Outcome) -> (Spot, Kind)? {
  match outcome {
    :settled(taxon) => {
      kind: Kind = if study.taxonomy.species_of(taxon) is none { :ambiguous } else { :species }
      (:stop(try layout.stop_for(study.taxonomy, taxon)), kind)
    }
    :no_matches | :weak_matches => (:tray(:unassigned), :unassigned)
    :ruled_out => (:tray(:filtered), :filtered)
  }
}

// Puts the first bead at a point and the rest upstream of it, overlapping if they'd outrun the
// lane.
fn line_up(edit beads: List<Bead>, x: F64, y: F64, lane: F64) {
  var offsets: List<F64> = [0.0]
  for i in 1..beads.size {
    offsets.push(offsets[i - 1] + beads[i - 1].radius + beads[i].radius + 2.0)
  }

  squeeze = lane / max(lane, offsets[offsets.size - 1])
  for i, edit bead in beads { (bead.x, bead.y) = (x - offsets[i] * squeeze, y) }
}
