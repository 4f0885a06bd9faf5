// How she chooses among the readings of a direction, or finds that she has to ask.
import ./geometry { Heading, Pose, Spot, View }
import ./lookout { Lookout }
import ./orders { Distance }
import ./phrases { Counting }

// The conventions that a reading depends on, or that she has come to expect of the player.
pub data Conventions { view: View? = none, counting: Counting? = none }

pub type Meaning =
  | turn(Heading)
  | march(Heading, Distance)
  | steer(Heading, Lookout)
  | tread_back(paces: Int, end: Spot)  // Its anchors are the landmarks that stop her, if any do.
  | reach(Spot)
  | turn_by_landmark(Pose)  // She walks straight to a crossing, and turns to stand like this.
  | enter_side_aisle(Pose)  // The same, but she takes a pace down the aisle to stand like this.
  | call(Spot?, Text)       // There's no spot for "this spot", or for a thing in the dark.
  | cannot_steer            // The landmark is no use from where she is.
  | needs_facing            // It depends on how the plan lies, and she hasn't been told.

// `anchors` are the landmarks that the reading takes the player to be speaking of.
pub data Reading { meaning: Meaning, assumes: Conventions, anchors: List<Spot> = [] }

// How many of her expectations a reading goes against. The fewer, the better it fits.
pub fn Reading.misfit(self, habit: Conventions) -> Int {
  // A habit only counts against a reading that assumes the opposite, and both habits weigh the
  // same.
  claim result
    == [
      (@assumes.view, habit.view) is (some(:hers), some(:plan)) | (some(:plan), some(:hers)),
      (@assumes.counting, habit.counting) is (some(:along), some(:outward))
        | (some(:outward), some(:along)),
    ].count(is_opposed => is_opposed)

  clash(@assumes.view, habit.view) + clash(@assumes.counting, habit.counting)
}

fn clash<T: Equal>(assumed: T?, expected: T?) -> Int {
  if assumed is not none and expected is not none and assumed != expected { 1 } else { 0 }
}

pub spec fn fits_best(reading: Reading, readings: [Reading], habit: Conventions) -> Bool {
  every other in readings { reading.misfit(habit) <= other.misfit(habit) }
}

// Whether two readings fit best and mean different things.
pub spec fn is_tie(readings: [Reading], habit: Conventions) -> Bool {
  any one in readings {
    any other in readings {
      one.meaning != other.meaning
        and fits_best(one, readings, habit)
        and fits_best(other, readings, habit)
    }
  }
}

// Whether these are all of the readings that fit best, and no others.
pub spec fn are_best(chosen: [Reading], readings: [Reading], habit: Conventions) -> Bool {
  (every reading in readings {
    if fits_best(reading, readings, habit) { chosen.has(reading) }
  })
    and every reading in chosen {
      readings.has(reading) and fits_best(reading, readings, habit)
    }
}

pub fn best_readings(readings: [Reading], habit: Conventions) -> List<Reading> {
  claim every reading in readings {
    if fits_best(reading, readings, habit) { result.has(reading) }
  }

  claim every reading in result {
    readings.has(reading) and fits_best(reading, readings, habit)
  }

  best = readings.min_by(reading => reading.misfit(habit)) else return []
  readings.filter(reading => reading.misfit(habit) == best.misfit(habit))
}

// What the readings come to, with each meaning once. If there are several, she has to ask.
pub fn meanings(readings: [Reading]) -> List<Meaning> {
  claim every reading in readings { result.has(reading.meaning) }
  claim every meaning in result { readings.any(reading => reading.meaning == meaning) }
  claim every i in 0..result.size {
    every j in 0..i { result[i] != result[j] }
  }

  var distinct = List<Meaning>()
  for reading in readings { distinct.push_unique(reading.meaning) }
  distinct
}

// The value that all of these have, if they agree.
fn unanimous<T: Equal + Copy>(values: [T?]) -> T? {
  first = try values.first()
  if values.all(value => value == first) { first } else { none }
}

// Each landmark that any of the readings goes by, once.
pub fn all_anchors(readings: [Reading]) -> List<Spot> {
  Set.of(readings.flat_map(reading => reading.anchors)).keys()
}

// The landmarks that every one of the readings goes by.
pub fn shared_anchors(readings: [Reading]) -> List<Spot> {
  all_anchors(readings).filter(anchor => readings.all(reading => reading.anchors.has(anchor)))
}

// The conventions that every one of the readings depends on.
pub fn shared_conventions(readings: [Reading]) -> Conventions {
  Conventions {
    view: unanimous(readings.map(reading => reading.assumes.view)),
    counting: unanimous(readings.map(reading => reading.assumes.counting)),
  }
}

// What she'd be taking for granted by acting on these readings, if she'd act and it matters.
pub fn assumption(readings: [Reading], habit: Conventions) -> Conventions? {
  [chosen] = meanings(best_readings(readings, habit)) else return none
  assumed = shared_conventions(readings.filter(reading => reading.meaning == chosen))
  if assumed == Conventions {} { none } else { assumed }
}
