// An earlier plan, whose transmitters have to stay where they are.
import ./grid { Channel }

// `kept` is by name, and may leave out any of the site's transmitters.
pub data OldPlan { kept: Map<Text, Channel> = Map(), dropped: List<Dropped> = [] }

// A line for a name that the site no longer has.
pub data Dropped { line: Int, name: Text }
