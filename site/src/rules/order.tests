test "a grouping is kept for as long as it adds up" {
  order = Order(Platter(Groove {}), Signature.seven_four.meters()[2], :sunny)
    .after(:signature(:seven_eight))
  expect order.meter == Meter { signature: :seven_eight, grouping: [3, 2, 2] }
  expect order.after(:signature(:five_eight)).meter.grouping == [3, 2]
}
