// The date by the local clock.
import system
import time
import zone

// Returns none if the machine's time zone isn't known, since another zone's date could be wrong.
pub fn today() -> time.Date? {
  here = zone.local(system.time_zone()) catch _ { return none }
  here.to_local(Clock.now()).date
}
