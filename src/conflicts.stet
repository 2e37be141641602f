// Compares two lines, to see whether they cross or crowd each other.
import ./cliff { Length }
import ./geometry { come_closer_than, Segment, share_a_spot }
import ./line { Line }

pub type Conflict = crosses | crowds

// None stands for lines that are clear of each other.
pub table is_worse(conflict: Conflict?, than: Conflict?) -> Bool {
  some(_)        | none          => true
  some(:crosses) | some(:crowds) => true
  _              | _             => false
}

// Lines that meet anywhere cross, even at a shared start or anchor. Otherwise they crowd each other
// if they come closer than `min_spacing`.
pub fn conflict(a: Line, b: Line, min_spacing: Length) -> Conflict? {
  claim (result == :crosses) == any ours in a.stretches() {
    any theirs in b.stretches() { share_a_spot(ours, theirs) }
  }

  claim (result is none) == every ours in a.stretches() {
    every theirs in b.stretches() { stay_apart(ours, theirs, min_spacing) }
  }

  their_stretches = b.stretches()
  var is_crowded = false
  for i, ours in a.stretches() {
    invariant is_crowded != every done in a.stretches()[..i] {
      every theirs in their_stretches { stay_apart(done, theirs, min_spacing) }
    }

    spec was_crowded = is_crowded
    for j, theirs in their_stretches {
      invariant is_crowded
        == (was_crowded
          or any done in their_stretches[..j] { not stay_apart(ours, done, min_spacing) })

      proof geometry.far_boxes_are_not_close(min_spacing, ours, theirs)
      if ours.is_clear_of(theirs, min_spacing) { continue }
      if ours.meets(theirs) { return :crosses }
      is_crowded = is_crowded or are_close(ours, theirs, min_spacing)
    }
  }

  if is_crowded { :crowds } else { none }
}

spec fn stay_apart(a: Segment, b: Segment, spacing: Int) -> Bool {
  not share_a_spot(a, b) and not come_closer_than(spacing, a, b)
}

// Two segments that don't meet are closest at an end of one of them.
fn are_close(a: Segment, b: Segment, spacing: Length) -> Bool {
  claim share_a_spot(a, b) or result == come_closer_than(spacing, a, b) by {
    geometry.closest_at_an_end(spacing, a, b)
  }

  a.passes_near(b.from, spacing)
    or a.passes_near(b.to, spacing)
    or b.passes_near(a.from, spacing)
    or b.passes_near(a.to, spacing)
}
