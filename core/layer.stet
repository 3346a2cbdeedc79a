// Where a band lies among the others.

pub const most_level = 100
const most_clearance = 200.0

pub type Level = Int where -most_level <= it <= most_level

// A band hides what's on lower levels, within its shape or `clearance` pixels of it.
pub type Layer { pub readonly level: Level, pub readonly clearance: F64 }

pub const default_layer = Layer { level: 0, clearance: 0.0 }

// These aren't cases of Problem, since a program may match on all of those.
pub type BadLayer = bad_level | bad_clearance

pub BadLayer is Shown {
  fn text(self) -> Text {
    match self {
      :bad_level => "a level has to be from -{most_level} to {most_level}"
      :bad_clearance => "a clearance has to be from 0 to {most_clearance} pixels"
    }
  }
}

// A higher level is in front.
pub fn Layer.new(level: Int = 0, clearance: F64 = 0.0) -> Layer fails BadLayer {
  if not 0.0 <= clearance <= most_clearance { fail BadLayer.bad_clearance }
  Layer { level: Level.of(level) else fail BadLayer.bad_level, clearance }
}
