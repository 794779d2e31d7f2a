import ./meter { Signature }

test "every meter has a word for each group, with a syllable for each count" {
  for meter in each(Signature.all).meters() {
    expect words(meter).map(word => Int(word.size)) == meter.grouping.map(size => Int(size))
  }
}
