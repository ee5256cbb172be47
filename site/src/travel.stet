// The couriers' animation: who's on the lanes, how long they take, and how far they've got.
import ./rules/couriers { Courier }
import ./rules/game { Phase }
import ./sound

// How long it takes to go along one lane, and how long to pause if nothing is going anywhere.
const story_time = 750ms
const correction_time = 1200ms
const quiet_time = 350ms

// The couriers that are on the lanes, and those that have just got to the end of one.
pub data Leg {
  traveling: List<Courier> = [],
  arrived: List<Courier> = [],
  start: MonotonicTime? = none,
  time: Duration = story_time,
}

pub var leg = Leg {}

pub fn clear() { @leg = Leg {} }

// Sends the couriers along a lane each, and returns once they've arrived.
pub fn run_leg(take couriers: List<Courier>, phase: Phase) {
  set_out(couriers, if phase is :correcting(_) { correction_time } else { story_time })
  await sleep(if @leg.traveling.is_empty() { quiet_time } else { @leg.time })
}

// Shows the last couriers arriving.
pub fn finish() { set_out([], story_time) }

fn set_out(traveling: List<Courier>, time: Duration) {
  @leg = Leg { traveling, arrived: @leg.traveling, start: Clock.monotonic(), time }
  sound.play_arrivals(@leg.arrived)
}

// How far along their lanes the couriers are, from 0 to 1.
pub fn progress() -> F64 {
  start = @leg.start else return 1.0
  min(F64((Clock.monotonic() - start).ms()) / F64(@leg.time.ms()), 1.0)
}
