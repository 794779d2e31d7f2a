import ./meter { Signature }
import ./recipe { Recipe }
import ./refit
import ./specials { Special }

fn rock_tally(signature: Signature, recipe: Recipe) -> Text {
  (groove, meter) = (Special.rock.groove(), signature.usual_meter())
  tally(groove, meter, plating.as_cooked(groove, refit.cook(groove, meter, recipe)))
}

// The rock groove has 14 hits. Three scrapes and a crack fall after the downbeat in its first half.
expect rock_tally(:five_four, :sunny) == "14 kept, 2 added"
expect rock_tally(:five_four, :scrambled) == "10 kept, 4 stretched"
expect rock_tally(:five_four, :boiled) == "7 kept, 2 stretched, 5 dropped"
expect rock_tally(:five_eight, :sunny) == "8 kept, 2 squeezed, 4 dropped"
expect rock_tally(:four_four, each(Recipe.all)) == "14 kept"

expect [0, 5, 10, 15].map(step => count_name(step)) == ["1", "2e", "3&", "4a"]
expect [0, 5, 12].map(step => count_name(step, 2)) == ["1", "3&", "7"]
