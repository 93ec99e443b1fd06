// Counts every read once, as assigned, unassigned or filtered out.
import ./placement { Outcome, Placement }
import ./tree { Taxon }

// A sample is known by its column in the table of read counts.
pub type Sample = Size

// One sequence, with where it settled and how often it appeared in each sample.
pub data Row { placement: Placement, reads: List<u32> }

// The samples to count. A sequence that has fewer than `min_reads` in one is filtered out there.
pub data Scope { samples: List<Sample>, min_reads: Int = 0 }

// No minimum applies in the blank controls, since even one stray read there is worth knowing about.
pub fn Scope.of_blanks(blanks: [Sample]) -> Scope {
  claim result.samples == blanks and result.min_reads == 0

  Scope { samples: blanks }
}

// A sequence's reads, divided by the minimum.
pub data Share { kept: Int = 0, too_few: Int = 0 }

pub fn Share.total(self) -> Int { @kept + @too_few }

pub fn Row.share(self, scope: Scope) -> Share {
  claim result.kept == kept_reads(self, scope)
  claim result.kept + result.too_few == all_reads(self, scope)

  var share = Share {}
  for sample in scope.samples {
    count = @reads[sample]
    if count >= scope.min_reads { share.kept += count } else { share.too_few += count }
  }

  share
}

pub type Ledger {
  pub readonly total: Int = 0,
  // The reads that settled at each taxon, how many of those depend on an exclusion, and how many
  // are from newcomers.
  pub readonly settled: List<Int>,
  pub readonly dependent: List<Int>,
  pub readonly newcomers: List<Int>,
  pub readonly no_matches: Int = 0,
  pub readonly weak_matches: Int = 0,
  pub readonly ruled_out: Int = 0,
  pub readonly too_few: Int = 0,
}
  claim @total == @settled.sum() + @no_matches + @weak_matches + @ruled_out + @too_few
  claim @dependent.size == @settled.size and @newcomers.size == @settled.size

pub fn Ledger.assigned(self) -> Int { @settled.sum() }

pub fn Ledger.unassigned(self) -> Int { @no_matches + @weak_matches }

pub fn Ledger.filtered(self) -> Int {
  claim @assigned() + @unassigned() + result == @total

  @ruled_out + @too_few
}

pub fn tally(rows: [Row], scope: Scope, taxon_count: Size) -> Ledger {
  claim result.settled.size == taxon_count
  claim is_account_of(result, rows, scope)

  zeros = List.filled(taxon_count, 0)
  var ledger = Ledger { settled: zeros, dependent: zeros, newcomers: zeros }
  for row in rows { ledger.add(row.placement, row.share(scope)) }

  ledger
}

fn Ledger.add(edit self, placement: Placement, share: Share) {
  @total += share.total()
  @too_few += share.too_few
  match placement.outcome {
    :settled(taxon) => {
      @settled[taxon] += share.kept
      if placement.depends_on_exclusion() { @dependent[taxon] += share.kept }
      if placement.is_newcomer { @newcomers[taxon] += share.kept }
    }
    :no_matches => @no_matches += share.kept
    :weak_matches => @weak_matches += share.kept
    :ruled_out => @ruled_out += share.kept
  }
}

// Returns the reads at each taxon in the blank controls.
pub fn traces(rows: [Row], blanks: [Sample], taxon_count: Size) -> List<Int> {
  claim result.size == taxon_count
  claim are_traces_of(result, rows, blanks)

  tally(rows, Scope.of_blanks(blanks), taxon_count).settled
}

// Whether each figure in the ledger is just the reads that belong there.
pub spec fn is_account_of(ledger: Ledger, rows: [Row], scope: Scope) -> Bool {
  ledger.total == rows.sum(row => all_reads(row, scope))
    and ledger.too_few == rows.sum(row => all_reads(row, scope) - kept_reads(row, scope))
    and ledger.no_matches == reads_ending(rows, scope, :no_matches)
    and ledger.weak_matches == reads_ending(rows, scope, :weak_matches)
    and ledger.ruled_out == reads_ending(rows, scope, :ruled_out)
    and every taxon in 0..ledger.settled.size {
      ledger.settled[taxon] == reads_ending(rows, scope, :settled(taxon))
        and ledger.dependent[taxon] == dependent_reads(rows, scope, taxon)
        and ledger.newcomers[taxon] == newcomer_reads(rows, scope, taxon)
    }
}

pub spec fn are_traces_of(found: [Int], rows: [Row], blanks: [Sample]) -> Bool {
  every taxon in 0..found.size {
    found[taxon] == rows.sum(row => if row.placement.outcome == :settled(taxon) {
      blanks.sum(blank => reads_in(row, blank))
    } else {
      0
    })
  }
}

pub spec fn reads_in(row: Row, sample: Sample) -> Int { row.reads.get(sample) else 0 }

pub spec fn all_reads(row: Row, scope: Scope) -> Int {
  scope.samples.sum(sample => reads_in(row, sample))
}

pub spec fn kept_reads(row: Row, scope: Scope) -> Int {
  scope.samples.sum(sample => if reads_in(row, sample) >= scope.min_reads {
    reads_in(row, sample)
  } else {
    0
  })
}

pub spec fn reads_ending(rows: [Row], scope: Scope, outcome: Outcome) -> Int {
  rows.sum(row => if row.placement.outcome == outcome { kept_reads(row, scope) } else { 0 })
}

pub spec fn dependent_reads(rows: [Row], scope: Scope, taxon: Taxon) -> Int {
  rows.sum(
    row => if row.placement.outcome == :settled(taxon) and row.placement.depends_on_exclusion() {
      kept_reads(row, scope)
    } else {
      0
    }
  )
}

pub spec fn newcomer_reads(rows: [Row], scope: Scope, taxon: Taxon) -> Int {
  rows.sum(row => if row.placement.outcome == :settled(taxon) and row.placement.is_newcomer {
    kept_reads(row, scope)
  } else {
    0
  })
}
