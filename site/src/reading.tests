// Helpers that read the page back, and never ask the rules. The drawings are read by where things
// are drawn, and the sound by what the speaker was given.
import test_tabs { BrowserTab, css }
import ./rules/groove { Voice }
import ./rules/recipe { Recipe }
import ./sound/speaker { Speaker }

const lane_names: List<Text> = ["bell", "spatula", "shell", "toaster"]

fn percent(style: Str, property: Str) -> F64 {
  (_, some(rest)) = style.cut_text("{property}:") else panic("no {property} in the style")
  rest.cut('%').0.trim().to_float() else panic("not a percentage")
}

// How far across the board something is, to the nearest percent.
pub fn left_edge(tab: BrowserTab, selector: Str) -> F64 {
  percent(tab.attribute(css(selector), "style") else panic("it has no place"), "left").round()
}

fn letter(tab: BrowserTab, place: Str) -> Text {
  accent = ["soft", "medium", "loud"].first_where(it => tab.count(css("{place} .{it}")) > 0)
    else return "-"
  if tab.count(css("{place} .pin")) > 0 { accent[..1].upper_ascii() } else { accent[..1] }
}

// A lane of the old bar, in the letters of rules/notation.
pub fn old_lane(tab: BrowserTab, voice: Str) -> Text {
  List.filled_by(16, step => letter(tab, ".lane.voice-{voice} > :nth-child({step + 2})")).join("")
}

// `only` is a selector that the hits have to match.
pub fn new_lane(tab: BrowserTab, voice: Str, only: Str = "") -> Text {
  var lane: List<Text> = List.filled(tab.count(css(".plate i")), "-")
  for child in 1..=tab.count(css(".new-bar > *")) {
    place = ".new-bar > .serving.voice-{voice}{only}:nth-child({child})"
    if tab.count(css(place)) == 0 { continue }
    style = tab.attribute(css(place), "style") else panic("a serving has no place")
    step = (percent(style, "left") / percent(style, "width")).round().to_int_clamped()
    expect lane[step] == "-"
      and lane_names[(percent(style, "top") / 25.0).to_int_clamped()] == voice
    lane[step] = letter(tab, place)
  }

  lane.join("")
}

pub fn old_bar(tab: BrowserTab) -> List<Text> { lane_names.map(voice => old_lane(tab, voice)) }

pub fn new_bar(tab: BrowserTab) -> List<Text> { lane_names.map(voice => new_lane(tab, voice)) }

// A lane of the picture on a recipe's card, which is 240 wide and shows no pins.
pub fn preview_lane(tab: BrowserTab, recipe: Str, voice: Str, steps: Size) -> Text {
  var lane: List<Text> = List.filled(steps, "-")
  for index in 1..=tab.count(css(".recipe-{recipe} circle")) {
    dot = css(".recipe-{recipe} circle.voice-{voice}:nth-of-type({index})")
    if tab.count(dot) == 0 { continue }
    x = tab.attribute(dot, "cx")?.to_float() else panic("a dot has no place")
    radius = tab.attribute(dot, "r")?.to_int() else panic("a dot has no size")
    lane[(x * F64(steps) / 240.0).floor().to_int_clamped()] = ["s", "m", "l"][radius - 2]
  }

  lane.join("")
}

// Each of a voice's lines, as "4>6" for one from step 4 to step 6, or "4x" for one that stops
// short. The board is 20 old steps wide, and `columns` new ones.
pub fn lines(tab: BrowserTab, voice: Str, columns: Int = 20) -> Text {
  var found = List<Text>()
  for child in 1..=tab.count(css(".lines path")) {
    line = css(".lines .line.voice-{voice}:nth-child({child})")
    if tab.count(line) == 0 { continue }
    path = tab.attribute(line, "d") else panic("a line has no path")
    words = path.split(' ').list()
    end = if words.last() == "100" { ">{column(words[words.size - 2], columns)}" } else { "x" }
    found.push("{column(words[1], 20)}{end}")
  }

  found.join(" ")
}

fn column(x: Str, columns: Int) -> Int {
  ((x.to_float() else panic("not a number")) * F64(columns) / 100.0).floor().to_int_clamped()
}

// The first bar that was played, at 150 beats a minute, after this many other sounds.
pub fn heard_lane(voice: Voice, steps: Size, skipping: Size = 0) -> Text {
  played = Speaker.play.calls[skipping..].map(call => call.args)
  var lane: List<Text> = List.filled(steps, "-")
  for note in played {
    :stroke(struck, accent) = note.sound else continue
    time = ((note.at - played[0].at) / 0.1).round_to(2)
    step = time.to_int_clamped()
    if struck != voice or step >= steps { continue }
    expect F64(step) == time and lane[step] == "-"
    lane[step] = accent.name[..1]
  }

  lane.join("")
}

// Why the last thing that was tried on the new bar was refused, or else nothing.
pub fn objection(tab: BrowserTab) -> Text { tab.texts(css(".objection")).join("") }

pub fn seasoned_cards(tab: BrowserTab) -> List<Recipe> {
  Recipe.all.filter(recipe => tab.has_text(css(".recipe-{recipe.name}"), "Seasoned"))
}

// As in "5/4 3+2 20 steps, Sunny side up". While the refit is refused, it's just the recipe.
pub fn way_shown(tab: BrowserTab) -> Text {
  tab.texts(css(".signature, [aria-selected='true'] .title b")).join(", ")
}

// The groove's lanes between dots, then the way that it's cooked, and then the tempo.
pub fn order_shown(tab: BrowserTab) -> Text {
  [tempo] = tab.texts(css(".tempo")) else panic("there should be one tempo")
  screen = tab.screen()
  lanes = Voice.all.map(voice => lane_by_labels(screen, voice))
  "{lanes.join(".")} | {way_shown(tab)} | {tempo}"
}

// This goes by labels such as "[Shell on 2: loud, pinned]", since asking about each cell, as
// `old_lane` does, is too slow for a generated test.
fn lane_by_labels(screen: Str, voice: Voice) -> Text {
  cells = screen.split_text("[{voice.label} on ").list()[1..]
  expect cells.size == 16
  cells
    .map(cell => {
      hit = cell.cut(']').0.cut_text(": ").1 else panic("a label has no colon")
      if hit == "rest" { return "-" }
      if hit.ends_with(", pinned") { hit[..1].upper_ascii() } else { Text(hit[..1]) }
    })
    .join("")
}

// The labels under Recent in the groove list, from the top.
pub fn recent_labels(tab: BrowserTab) -> List<Text> {
  tab.texts(css("optgroup[label='Recent'] option"))
}

// The parts of a label such as "Groove B: 2 bells, seasoned".
pub data Label { letter: Text, contents: Text }

pub fn parse_label(label: Str) -> Label {
  (name, some(contents)) = label.cut_text(": ") else panic("a label has no colon")
  letter = name.strip_prefix("Groove ") else panic("a label doesn't name a groove")
  expect letter.size == 1
  Label { letter, contents }
}

// As in "CBA".
pub fn recent_letters(tab: BrowserTab) -> Text {
  recent_labels(tab).map(label => parse_label(label).letter).join("")
}
