test "a grouping is kept for as long as it adds up" {
  order = Order(Platter(Groove {}), Way { meter: Signature.seven_four.meters()[2], recipe: :sunny })
    .after(:signature(:seven_eight))
  expect order.way.meter == Meter { signature: :seven_eight, grouping: [3, 2, 2] }
  expect order.after(:signature(:five_eight)).way.meter.grouping == [3, 2]
}
