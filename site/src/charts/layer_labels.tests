import ../rules/dive { Water }

// A pixel is a tenth of a degree across, and a metre down.
const temperatures = Axis { span: Span { from: 0.0, to: 20.0 }, start: 0.0, length: 200.0 }
const depths = Axis { span: Span { from: 0.0, to: 100.0 }, start: 0.0, length: 100.0 }

fn level(degrees: Int) -> List<Water?> {
  List.filled(101, some(Water { temperature: degrees * 10_000, salinity: 0 }))
}

test "a label is shortened until it fits beside every trace, or else left out" {
  (coldest, warmest, expected) = each(
    (12, 12, some(Label { text: "Layer 6 · 27 m", is_on_left: true })),
    (8, 8, some(Label { text: "Layer 6 · 27 m", is_on_left: false })),
    (8, 14, some(Label { text: "Layer 6", is_on_left: true })),
    (1, 17, some(Label { text: "6", is_on_left: false })),
    (1, 19, none),
  )

  drawn = Traces {
    descent: level(coldest),
    bottom_work: [],
    ascent: [],
    uncorrected_descent: [],
    uncorrected_ascent: level(warmest),
  }

  expect place(["Layer 6 · 27 m", "Layer 6", "6"], drawn, temperatures, depths, 50.0) == expected
}
