// What the engineer supplies.
import ./grid { Channel, Channels, Grid, Hertz, Steps }
import ./hours { Hours }

pub data Site {
  grid: Grid,
  protected: Channels,
  transmitters: List<Transmitter>,
  spacing: Hertz,
  margin: Hertz,
}

pub data Transmitter {
  name: Text,
  allowed: Channels,
  fixed: Channel?,
  hours: Hours,
  spacing: Hertz?,
}

// Returns how far a transmitter has to be from the others, and from protected channels.
pub fn Site.spacing_of(self, transmitter: Transmitter) -> Hertz {
  max(transmitter.spacing else @spacing, @margin)
}

// Returns the most steps from a transmitter that a channel can be, and still be too near.
pub fn Site.spacing_steps(self, transmitter: Transmitter) -> Steps {
  @grid.steps_within(@spacing_of(transmitter))
}
