// How long a bar is, and how its counts are grouped.
import json { Json }
import ./groove { Step, groove_beats, groove_steps, steps_per_beat }

// A step is always a sixteenth note.
pub table Signature | counts: Int | steps_per_count: Int {
  five_four         | 5           | 4
  seven_four        | 7           | 4
  nine_four         | 9           | 4
  five_eight        | 5           | 2
  seven_eight       | 7           | 2
  nine_eight        | 9           | 2
  four_four         | 4           | 4
}

// The longest bar is one of 9/4.
pub const max_steps = Signature.nine_four.counts * Signature.nine_four.steps_per_count

pub fn Signature.label(self) -> Text { "{@counts}/{16 / @steps_per_count}" }

// Every way to make up the signature's counts from twos and threes, with the commonest first.
pub table groupings(signature: Signature) -> List<List<GroupSize>> {
  :four_four                  => [[2, 2]]
  :five_four or :five_eight   => [[3, 2], [2, 3]]
  :seven_four or :seven_eight => [[2, 2, 3], [2, 3, 2], [3, 2, 2]]
  :nine_four or :nine_eight   => [[2, 2, 2, 3], [2, 2, 3, 2], [2, 3, 2, 2], [3, 2, 2, 2], [3, 3, 3]]
}

pub type GroupSize = Int where 2 <= it <= 3

pub data Meter { signature: Signature, grouping: List<GroupSize> }
  where grouping.sum(size => Int(size)) == signature.counts

pub Signature is Json
pub Meter is Json

pub fn Signature.meters(self) -> List<Meter> {
  groupings(self).map(grouping => Meter { signature: self, grouping })
}

pub fn Signature.usual_meter(self) -> Meter { @meters()[0] }

pub fn Meter.steps(self) -> Size { @signature.counts * @signature.steps_per_count }

pub fn Meter.is_original(self) -> Bool { @signature == :four_four }

pub fn Meter.grouping_label(self) -> Text { @grouping.map(size => "{size}").join("+") }

// A run of steps.
pub data Span { start: Int, length: Int }

pub fn Span.end(self) -> Int { @start + @length }

pub fn Span.has(self, step: Int) -> Bool { @start <= step < @end() }

// One group of the new bar, and the whole beats of the old bar that are served in it.
pub data Group { source: Span, target: Span }

pub spec fn Group.is_inside(self, steps: Int) -> Bool {
  0 <= @target.start
    and @target.start + @target.length <= steps
    and 4 <= @target.length <= 12
    and 0 <= @source.start <= groove_steps
    and 0 <= @source.start + @source.length <= groove_steps
}

// Shares the old bar's beats among the groups, in proportion to their lengths.
pub fn Meter.groups(self) -> List<Group> {
  claim every group in result { group.is_inside(@steps()) }
  claim every old_step in 0..groove_steps {
    any group in result { 0 <= old_step - group.source.start < group.source.length }
  }

  var groups = List<Group>(), source_start = 0, target_start = 0
  for index, size in @grouping {
    invariant target_start == @grouping[..index].sum(done => Int(done)) * @signature.steps_per_count
    invariant 0 <= source_start <= groove_steps
    invariant if target_start == @steps() { source_start == groove_steps }
    invariant every old_step in 0..source_start {
      any group in groups { 0 <= old_step - group.source.start < group.source.length }
    }

    target = Span { start: target_start, length: size * @signature.steps_per_count }
    nearest_beat = (target.end() * groove_beats + @steps() / 2) / @steps()
    source = Span { start: source_start, length: nearest_beat * steps_per_beat - source_start }
    groups.push(Group { source, target })
    (source_start, target_start) = (source.end(), target.end())
  }

  groups
}

pub fn Meter.group_serving(self, old_step: Step) -> Group {
  claim result.is_inside(@steps()) and result.source.has(old_step)

  @groups().first_where(group => group.source.has(old_step))
    else panic("every step of the old bar belongs to a group")
}
