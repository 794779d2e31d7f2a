// A bar as text, with a line for each voice and a letter for each step. A hit is s, m or l, for
// soft, medium or loud, and is a capital if it's pinned. A rest is a dash.
import ./groove { Accent, Groove, Hit, Moment, Voice, groove_steps }

table letter(accent: Accent, is_pinned: Bool) -> u8 {
  :soft   | false => 's'
  :soft   | true  => 'S'
  :medium | false => 'm'
  :medium | true  => 'M'
  :loud   | false => 'l'
  :loud   | true  => 'L'
}

pub fn write_lane(bar: [Moment], voice: Voice) -> Text {
  var lane = ""
  for moment in bar {
    lane.push(if moment.hit(voice) is some(hit) { letter(hit.accent, hit.is_pinned) } else { '-' })
  }

  lane
}

pub fn write(bar: [Moment]) -> List<Text> { Voice.all.map(voice => write_lane(bar, voice)) }

fn read_hit(written: u8) -> Hit? {
  for accent in Accent.all {
    for is_pinned in [false, true] {
      if letter(accent, is_pinned) == written { return Hit { accent, is_pinned } }
    }
  }

  none
}

pub fn parse(lanes: [Str]) -> Groove? {
  if lanes.size != Voice.all.size { return none }
  var groove = Groove {}
  for voice in Voice.all {
    lane = lanes[Int(voice)]
    if lane.size != groove_steps { return none }
    for step, written in lane.bytes {
      if written != '-' { groove.put(voice, step, try read_hit(written)) }
    }
  }

  groove
}
