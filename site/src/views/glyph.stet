import ../rules/groove { Hit, Voice }

// A hit is drawn as the thing that it cooks, and is larger the louder it is. An added stroke is
// paler, and has a ring.
pub view Glyph(voice: Voice, hit: Hit = Hit { accent: :medium }, is_added: Bool = false) {
  <svg class="glyph voice-{voice.name} {hit.accent.name}" viewBox="0 0 24 24" aria-hidden="true">
    if is_added { <circle class="ring" cx="12" cy="12" r="11.3"/> }
    <g class="food"><Food voice={voice}/></g>
    if hit.is_pinned {
      <path class="needle" d="M19 4l-6 8"/>
      <circle class="pin" cx="20" cy="3" r="4"/>
    }
  </svg>
}

view Food(voice: Voice) {
  match voice {
    :bell => {
      <path class="solid" d="M3 17a9 10 0 0 1 18 0zM1.5 17h21v3.5h-21z"/>
      <path d="M12 7V3.5M9 3.5h6"/>
    }
    :spatula => {
      <path class="solid" d="M5.5 1.5h13l-1 12-3.7 2v7h-3.6v-7l-3.7-2z"/>
      <path class="slots" d="M9 4.5l.3 6M12 4.5v6M15 4.5l-.3 6"/>
    }
    :shell => {
      <path
        fill="white"
        d="M12 1.5c4-1 5 3 8 5s4 7.5 1 10.5-5 6.5-10 5.5S0.5 18 1.5 13 5 2.5 12 1.5z"
      />
      <circle class="yolk" cx="12" cy="12" r="5.2"/>
    }
    :toaster => {
      <path class="solid" d="M4 22V11C0 9 1 2 8 2h8c7 0 8 7 4 9v11z"/>
      <path class="crumb" d="M7 19V9C4 8 5 5 8 5h8c3 0 4 3 1 4v10z"/>
    }
  }
}
