import ./groove { Groove }

test "an order reads back from its link" (groove: Groove, signature: Signature, recipe: Recipe) {
  for meter in signature.meters() {
    order = Order(Platter(groove), meter, recipe)
    expect parse(write(order)) == order
  }
}

test "a link that's cut short, or whose grouping doesn't add up, is refused" {
  code = write(Order(Platter(Groove {}), Signature.five_four.usual_meter(), :sunny))
  for size in 0..code.size { expect parse(code[..size]) is none }
  expect parse(code.replace("_32", "_33")) is none
}
