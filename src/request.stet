// What the user asks for, and the timetable that comes of it.
import ./line { Line, LineLength }
import ./question { Question }

pub type Count = Int where 2 <= it <= 2048
pub type Seconds = Int where it >= 1

// A timetable usually leaves this much time in hand, to recover from small delays.
const margin_percent = 5

pub data Request {
  cruises: Count,
  coasting_points: Count,
  given_time: Seconds? = none,  // none asks for the default timetable
  lists_all: Bool = false,
}

pub fn Request.question(self, quickest: Int, timetable: Seconds) -> Question {
  claim result.quickest == quickest and is_asked_by(timetable, result)
  claim @lists_all == (result.deadlines is none)

  if @lists_all { return Question.whole_trade(quickest) }
  Question.highlights(quickest, timetable)
}

spec fn is_asked_by(timetable: Seconds, question: Question) -> Bool {
  listed = question.deadlines else return true
  listed.has(timetable)
}

// The time that a journey has, whether it was given or not. It's settled once, for all the legs and
// for both trains.
pub data Timetable {
  seconds: Seconds,  // for the whole journey
  dwell_s: Int,      // how much of that is spent at stops
  length_m: LineLength,
}

// It's the one that was given, or else the legs' time at full power plus 5%, rounded up, plus the
// dwells.
pub spec fn Timetable.is_for(self, request: Request, line: Line, full_power_s: Int) -> Bool {
  @length_m == line.length_m
    and @dwell_s == line.stops.sum(stop => Int(stop.dwell_s))
    and if request.given_time is some(given) {
      @seconds == given
    } else {
      0 <= 100 * (@seconds - @dwell_s) - 105 * full_power_s < 100
    }
}

pub fn Timetable.new(request: Request, line: Line, full_power_s: Int) -> Timetable {
  claim result.is_for(request, line, full_power_s)

  dwell_s = line.stops.sum(stop => Int(stop.dwell_s))
  seconds: Seconds =
    request.given_time else ((full_power_s * (100 + margin_percent)).ceil_div(100) + dwell_s)
  Timetable { seconds, dwell_s, length_m: line.length_m }
}

// Returns the average speed while running, in tenths of a km/h, or none if the dwells leave no
// time.
pub fn Timetable.average_speed(self) -> Int? {
  if @seconds <= @dwell_s { none } else { 36 * @length_m / (@seconds - @dwell_s) }
}
