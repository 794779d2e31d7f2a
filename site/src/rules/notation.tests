const rests = "----------------"

test "a groove reads back as it was written" (groove: Groove) {
  lanes = write(groove.moments)
  expect parse(lanes.map(lane => lane[..])) == groove
}

expect parse([rests, rests, rests]) is none
expect parse([rests, rests, rests, each("", "m---", "x---------------", "é--------------")]) is none
