// Finds lines that cross or crowd each other.
import json { Json }
import ./cliff { Length }
import ./geometry { Segment }
import ./line { Line }

pub type Conflict = crosses | crowds
pub Conflict is Json

// Lines that meet anywhere cross, even at a shared start or anchor. Otherwise they crowd each other
// if they come closer than `min_spacing`.
pub fn conflict(a: Line, b: Line, min_spacing: Length) -> Conflict? {
  their_stretches = b.stretches()
  var is_crowded = false
  for ours in a.stretches() {
    for theirs in their_stretches {
      if ours.is_clear_of(theirs, min_spacing) { continue }
      if ours.meets(theirs) { return :crosses }
      is_crowded = is_crowded or are_close(ours, theirs, min_spacing)
    }
  }

  if is_crowded { :crowds } else { none }
}

// Two segments that don't meet are closest at an end of one of them.
fn are_close(a: Segment, b: Segment, spacing: Length) -> Bool {
  a.passes_near(b.from, spacing)
    or a.passes_near(b.to, spacing)
    or b.passes_near(a.from, spacing)
    or b.passes_near(a.to, spacing)
}
