// Where a band lies among the others.

pub const most_level = 100

pub type Level = Int where -most_level <= it <= most_level

// A band hides what's on lower levels.
pub type Layer { pub readonly level: Level }

pub const default_layer = Layer { level: 0 }

// These aren't cases of Problem, since a program may match on all of those.
pub type BadLayer = bad_level

pub BadLayer is Shown {
  fn text(self) -> Text {
    match self {
      :bad_level => "a level has to be from -{most_level} to {most_level}"
    }
  }
}

// A higher level is in front.
pub fn Layer.new(level: Int = 0) -> Layer fails BadLayer {
  Layer { level: Level.of(level) else fail BadLayer.bad_level }
}
