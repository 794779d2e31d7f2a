// The familiar grooves that the page starts people with.
import ./groove { Groove }
import ./notation

pub table Special | label: Str {
  rock            | "Blue Plate Rock"
  funk            | "Greasy Funk"
  disco           | "Disco Fries"
  bossa           | "Bossa Benedict"
  rush            | "Lunch Rush"
}

pub fn Special.groove(self) -> Groove {
  notation.parse(tablature(self).lines()) else panic("a special is written wrongly")
}

// The lanes are the bell, the spatula, the shell and the toaster.
fn tablature(special: Special) -> Str {
  match special {
    :rock => """
      m---------------
      m-s-m-s-m-s-m-s-
      ----L-------l---
      L-------m-m-----
      """
    :funk => """
      ----------------
      m-m-m-m-m-m-m-l-
      ----l--s-s--l--s
      L--m--m---m-----
      """
    :disco => """
      m---------------
      s-l-s-l-s-l-s-ls
      ----l-------l---
      L---m---l---m---
      """
    :bossa => """
      ----------------
      m-s-m-s-m-s-m-s-
      M--M--M---M--M--
      m--sm--sm--sm--s
      """
    :rush => """
      l---------m-----
      lsmslsmslsmslsms
      ----L--s----L-sm
      L-m-----m--m----
      """
  }
}
