import ./meter { Signature }
import ./specials { Special }

fn rock_in(signature: Signature) -> Plating {
  groove = Special.rock.groove()
  as_cooked(groove, refit.cook(groove, signature.usual_meter(), :sunny)).plating
}

test "the cook's bar has a place for each survivor, and his scrapes are added strokes" {
  cooked = rock_in(:five_four)
  expect cooked.place(:toaster, 8) == 12 and cooked.origin(:toaster, 12) == 8
  expect cooked.place(:shell, 8) is none and cooked.origin(:shell, 12) is none
  expect cooked.stroke(:spatula, 8) == Accent.soft and cooked.origin(:spatula, 8) is none
  expect cooked.stroke(:spatula, 6) is none
  expect rock_in(:five_eight).place(:toaster, 10) is none
}
