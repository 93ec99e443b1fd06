import ./settling { Match }

fn row(outcome: Outcome, reads: [u32], is_dependent: Bool = false) -> Row {
  decisive: List<Match> = if is_dependent { [Match { taxon: 0, score: 100 }] } else { [] }
  Row { placement: Placement { outcome, decisive }, reads }
}

fn rows() -> List<Row> {
  [
    row(:settled(1), [100, 9, 1]),
    row(:settled(1), [10, 20, 0], is_dependent: true),
    row(:settled(2), [0, 300, 50]),
    row(:no_matches, [40, 2, 0]),
    row(:weak_matches, [0, 500, 0]),
    row(:ruled_out, [60, 0, 7], is_dependent: true),
  ]
}

test "each read is in one place, and the minimum applies to each sample by itself" {
  ledger = tally(rows(), Scope { samples: [0, 1], min_reads: 10 }, 3)
  expect ledger.settled == [0, 130, 300] and ledger.dependent == [0, 30, 0]
  expect (ledger.assigned(), ledger.unassigned(), ledger.filtered()) == (430, 540, 71)
  expect ledger.total == 1041
}

test "with no samples there's nothing to count" {
  expect tally(rows(), Scope { samples: [] }, 3).total == 0
}

test "a single read in a blank is a trace" { expect traces(rows(), [2], 3) == [0, 1, 50] }
