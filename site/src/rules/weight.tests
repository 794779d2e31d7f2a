import ./specials { Special }

expect of_hit(:shell, 12, Hit { accent: :loud }) == 15
expect of_hit(:shell, 8, Hit { accent: :medium }) == 8
expect of_hit(:shell, 7, Hit { accent: :soft }) == 2

// The rock groove opens with a bell (3 × 2), a scrape (1 × 2) and a pop (6 × 3).
expect of_moment(0, Special.rock.groove().moments[0]) == 26

test "each voice has its role's weight on every step, times its accent" {
  by_hand = ["3333333333333333", "1111111111111111", "4222522242225222", "6222422242224222"]
  (accent, times) = each((Accent.soft, 1), (Accent.medium, 2), (Accent.loud, 3))
  for voice in Voice.all {
    for step, digit in by_hand[Int(voice)].bytes {
      expect of_hit(voice, step, Hit { accent }) == Int(digit - '0') * times
    }
  }
}
