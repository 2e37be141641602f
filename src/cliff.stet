// What a line is checked against. Every length is in centimeters.
import json { Json }
import ./geometry { Across, Height, Rectangle }
import ./signature { Name, Note, Signature }

pub type Length = Int where 0 <= it <= 5_000
pub type Percent = Int where 0 <= it <= 100

pub data Allowances is Json {
  slack: Length,             // spare rope that the belayer has out
  stretch_percent: Percent,  // how much the rope lengthens as it holds a fall
  clearance: Length,         // the room that a body needs, below its harness and to each side
  max_fall: Length,
  max_first_bolt: Length,      // its height above the start
  min_spacing: Length,         // between neighboring lines
  drilling_tolerance: Length,  // between a planned position and the measured one
}

// These stand in until the club enters its own.
pub const placeholder_allowances = Allowances {
  slack: 50,
  stretch_percent: 10,
  clearance: 100,
  max_fall: 800,
  max_first_bolt: 400,
  min_spacing: 150,
  drilling_tolerance: 30,
}

// A level shelf. A ramp, a boulder or rising ground is drawn as several.
pub data Ledge { name: Name, left: Across, right: Across, height: Height }
  where left <= right, "can't have left > right"

pub Ledge is Json

// An area that the village has closed.
pub data Closure { area: Rectangle, reason: Note, by: Signature }

// The allowances and the drawing as they are at one moment. The maps' keys are ids.
pub data Cliff {
  allowances: Allowances = placeholder_allowances,
  ledges: Map<Text, Ledge> = Map(),
  closures: Map<Text, Closure> = Map(),
}
