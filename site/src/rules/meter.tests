fn lengths(meter: Meter) -> List<(Int, Int)> {
  meter.groups().map(group => (group.source.length, group.target.length))
}

expect Signature.all.map(it => (it.label(), it.usual_meter().steps()))
  == [("5/4", 20), ("7/4", 28), ("9/4", 36), ("5/8", 10), ("7/8", 14), ("9/8", 18), ("4/4", 16)]

expect lengths(Meter { signature: :five_four, grouping: [3, 2] }) == [(8, 12), (8, 8)]
expect lengths(Meter { signature: :seven_eight, grouping: [2, 3, 2] }) == [(4, 4), (8, 6), (4, 4)]

test "the groups cover both bars with no gap, and each gets at least a beat" {
  for meter in each(Signature.all).meters() {
    var ends = (0, 0)
    for group in meter.groups() {
      expect (group.source.start, group.target.start) == ends
      expect group.source.length >= 4
      ends = (group.source.end(), group.target.end())
    }

    expect ends == (16, meter.steps())
  }
}

// The claims about added time rest on `groups`, so each meter's are worked out by hand here.
fn beats_served(signature: Signature) -> List<Text> {
  signature.meters().map(meter => {
    beats = meter.groups().map(group => "{F64(group.source.length) / 4.0}")
    "{meter.grouping_label()}: {beats.join(" ")}"
  })
}

test "each group serves its share of the four beats" {
  expect beats_served(:four_four) == ["2+2: 2 2"]
  for five in [Signature.five_four, :five_eight] {
    expect beats_served(five) == ["3+2: 2 2", "2+3: 2 2"]
  }

  for seven in [Signature.seven_four, :seven_eight] {
    expect beats_served(seven) == ["2+2+3: 1 1 2", "2+3+2: 1 2 1", "3+2+2: 2 1 1"]
  }

  for nine in [Signature.nine_four, :nine_eight] {
    expect beats_served(nine) == [
      "2+2+2+3: 1 1 1 1", "2+2+3+2: 1 1 1 1", "2+3+2+2: 1 1 1 1", "3+2+2+2: 1 1 1 1",
      "3+3+3: 1 2 1",
    ]
  }
}

test "each group lasts for as many counts as the grouping says" {
  for meter in each(Signature.all).meters() {
    expect meter.groups().map(group => group.target.length)
      == meter.grouping.map(counts => counts * meter.signature.steps_per_count)
  }
}
