// A meter as a breakfast order, with a word for each group and a syllable for each count. Every
// word is stressed on its first syllable, so saying it aloud gives the grouping.
import ./meter { Meter }

const twos: List<Text> = ["BA-con", "PAN-cake", "COF-fee", "WAF-fle"]
const threes: List<Text> = ["BUT-ter-milk", "BLUE-ber-ry", "HAM-bur-ger", "MAR-ma-lade"]

// The counts of a bar are numbered from 0.
pub data Syllable { key count: Int, text: Text }

pub fn words(meter: Meter) -> List<List<Syllable>> {
  var spoken = List<List<Syllable>>(), count = 0
  for index, size in meter.grouping {
    menu = if size == 2 { twos } else { threes }
    var word = List<Syllable>()
    for text in menu[index].split('-') {
      word.push(Syllable { count, text })
      count += 1
    }

    spoken.push(word)
  }

  spoken
}
