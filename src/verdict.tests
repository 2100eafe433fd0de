// A meaning of so many square meters, in a listing whose figures give these areas.
fn meaning(square_meters: u64, figures: [u64], is_local: Bool) -> Meaning {
  Meaning {
    region: 1,
    is_local,
    omits_repeat: false,
    square_meters: fraction.whole(square_meters),
    is_nested: true,
    allowances: figures.map(area => Allowance {
      source: :sides,
      spans: [span.exactly(fraction.whole(area))],
    }),
  }
}

fn verdict_on(local: [u64], others: [u64], figures: [u64]) -> Text {
  verdict = decide(
    local.map(area => meaning(area, figures, is_local: true))
      + others.map(area => meaning(area, figures, is_local: false))
  )
  outcome = match verdict.outcome {
    :resolved(area) => "resolved as {area.exact()}"
    :ambiguous => "ambiguous"
    :flagged => "flagged"
    :decided(_) => panic("only the staff decide")
  }

  "{outcome}: {verdict.possible.map(kept => kept.square_meters.exact()).join(" ")}"
}

test verdict_on {
  [10], [20], []               => "resolved as 10: 10"
  [10], [10, 20], [10]         => "resolved as 10: 10"
  [10, 10], [], []             => "resolved as 10: 10 10"
  [10, 20], [30], []           => "ambiguous: 10 20"
  [10, 20], [30], [20]         => "resolved as 20: 20"
  [10], [20, 30], [20]         => "flagged: 10 20"
  [10], [20, 30, 40], [20, 30] => "flagged: 10 20 30"
  [10], [20], [10, 99]         => "flagged: 10"
  [], [20, 30], [20]           => "flagged: 20 30"
  [], [], []                   => "flagged: "
}
