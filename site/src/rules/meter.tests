fn lengths(meter: Meter) -> List<(Int, Int)> {
  meter.groups().map(group => (group.source.length, group.target.length))
}

expect Signature.all.map(it => (it.label(), it.usual_meter().steps()))
  == [("5/4", 20), ("7/4", 28), ("9/4", 36), ("5/8", 10), ("7/8", 14), ("9/8", 18), ("4/4", 16)]

expect lengths(Meter { signature: :five_four, grouping: [3, 2] }) == [(8, 12), (8, 8)]
expect lengths(Meter { signature: :seven_eight, grouping: [2, 3, 2] }) == [(4, 4), (8, 6), (4, 4)]

test "the groups cover both bars with no gap, and each gets at least a beat" {
  for meter in each(Signature.all).meters() {
    var ends = (0, 0)
    for group in meter.groups() {
      expect (group.source.start, group.target.start) == ends
      expect group.source.length >= 4
      ends = (group.source.end(), group.target.end())
    }

    expect ends == (16, meter.steps())
  }
}
