// What the engineer supplies.
import ./grid { Channel, Channels, Grid }
import ./hours { Hours }

pub data Site { grid: Grid, protected: Channels, transmitters: List<Transmitter> }

pub data Transmitter { name: Text, allowed: Channels, fixed: Channel?, hours: Hours }
