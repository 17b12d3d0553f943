// A job, and the two stops that it adds to a route.
import json { Json }
import ./travel { Location, Seconds }
import ./vehicle { Load }

// The years 1970 to 9999, which is far from where a Moment's arithmetic is clamped.
pub type Time = Moment where Moment.epoch() <= it < Moment.from_seconds(253_402_300_800)

// The work at a location has to begin between `opens` and `closes`, both included. A courier who is
// early waits. Loading or unloading then takes `service_seconds`.
pub data Visit { location: Location, opens: Time, closes: Time, service_seconds: Seconds }
  where opens <= closes, "can't close before it opens"

pub Visit is Json

// When the work is over, if it begins just as the window closes.
pub fn Visit.finish_by(self) -> Moment { @closes + Duration.from_seconds(@service_seconds) }

pub data Job { load: Load, pickup: Visit, delivery: Visit }

pub type StopKind = pickup | delivery
pub StopKind is Json

pub data Stop { job: Text, kind: StopKind, load: Load, visit: Visit }

pub fn Job.pickup_stop(self, id: Str) -> Stop {
  Stop { job: id, kind: :pickup, load: @load, visit: @pickup }
}

pub fn Job.delivery_stop(self, id: Str) -> Stop {
  Stop { job: id, kind: :delivery, load: @load, visit: @delivery }
}

pub fn Stop.load_change(self) -> Int {
  match @kind {
    :pickup => @load
    :delivery => -@load
  }
}
