import ./specials { Special }

expect of_hit(:shell, 12, Hit { accent: :loud }) == 15
expect of_hit(:shell, 8, Hit { accent: :medium }) == 8
expect of_hit(:shell, 7, Hit { accent: :soft }) == 2

// The rock groove opens with a bell (3 × 2), a scrape (1 × 2) and a pop (6 × 3).
expect of_moment(0, Special.rock.groove().moments[0]) == 26
