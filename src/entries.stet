// What the history says about a change, on plain values.
import json { Json }
import sql { Row }

// Who made a change. It's kept as it was then, since they may be removed.
pub data Actor {
  administrator: Text? = none,
  key: Text? = none,
  label: Text? = none,
  opening: Bool? = none,
}

pub Actor is Json

// One change's entries for a product are in this order.
pub type Event = bought | retired | revoked | granted | freed | taken
pub Event is Json
pub Event is Row
