// Notices when readings that stepped back in time catch up with where they had been.
//
// A step back may be a clock that was reset, or just a late reading. If it was late, the readings
// that follow it skip over some that came earlier, so they don't show all that the machine did.

// `marks` has each time that no reading since has reached. So they fall, and the last is the latest
// reading's. While readings come in order, that's the only one.
pub type Timeline { pub readonly marks: List<Moment> = [] }
  claim every i, mark in @marks {
    every j in i + 1..@marks.size { mark > @marks[j] }
  }

pub fn Timeline.empty() -> Timeline { Timeline {} }

// Takes a reading's time, and returns whether it catches up.
pub fn Timeline.advance(edit self, time: Moment) -> Bool {
  claim result == (old self).is_caught_up_at(time)
  claim @follows(old self, time)

  var reached = 0
  while @marks.last() is some(mark) and mark <= time {
    @marks.pop()
    reached += 1
  }

  @marks.push(time)
  reached > 1
}

// Whether this time reaches one that the readings have stepped back from.
pub spec fn Timeline.is_caught_up_at(self, time: Moment) -> Bool {
  latest = @marks.last() else return false
  any mark in @marks { latest < mark <= time }
}

// Whether the marks end with this time, and the rest are just the earlier ones that lie ahead of
// it.
pub spec fn Timeline.follows(self, earlier: Timeline, time: Moment) -> Bool {
  @marks.last() == time and every mark: Moment {
    @marks.has(mark) == (mark == time or (mark > time and earlier.marks.has(mark)))
  }
}
