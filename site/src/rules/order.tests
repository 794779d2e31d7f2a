test "a grouping is kept for as long as it adds up" {
  var order = Order { groove: Groove {}, meter: Signature.seven_four.meters()[2], recipe: :sunny }
  order.choose_signature(:seven_eight)
  expect order.meter == Meter { signature: :seven_eight, grouping: [3, 2, 2] }
  order.choose_signature(:five_eight)
  expect order.meter.grouping == [3, 2]
}
