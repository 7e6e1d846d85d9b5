// Arranges the pictures above the calendar strip. Each stands over the day that its product runs
// out, in one of a few lanes, with a stem down to that day. The rest are counted above them.
import ./calendar { Day }

pub const lanes = 3

// A product, and the day that it runs out.
pub data Ending { day: Day, name: Text }

// Lane 0 is the nearest to the strip.
pub data Picture { ending: Ending, lane: Int }

// The products that have no room for a picture, on or near this day.
pub data Rest { key day: Day, endings: List<Ending> }

pub data Pins { pictures: List<Picture> = [], rests: List<Rest> = [] }

// Whether a picture of this width, in the middle of its day, reaches past a point that's given in
// half days.
spec fn reaches(day: Int, width: Int, point: Int) -> Bool {
  2 * day - width < point < 2 * day + width
}

// Whether two pictures cover each other, or one covers the stem that leads to the other's day.
spec fn clash(a: Picture, day: Int, lane: Int, width: Int) -> Bool {
  if a.lane == lane {
    2 * a.ending.day - width < 2 * day + width and 2 * day - width < 2 * a.ending.day + width
  } else {
    a.ending.day != day and reaches(a.ending.day, width, 2 * day)
  }
}

spec fn is_full(pictures: [Picture], day: Int, width: Int) -> Bool {
  every lane in 0..lanes {
    any other in pictures { clash(other, day, lane, width) }
  }
}

fn free_lane(pictures: [Picture], day: Day, width: Int) -> Int? {
  for lane in 0..lanes {
    is_free = pictures.all(it => {
      gap = (it.ending.day - day).abs()
      gap >= width or (it.lane != lane and (gap == 0 or 2 * gap >= width))
    })

    if is_free { return lane }
  }

  none
}

// `width` is the number of days that a picture spans. A count spans twice as many.
pub fn arrange(endings: [Ending], width: Size) -> Pins {
  // No picture covers another or its stem, and no count covers another.
  claim every it in result.pictures { 0 <= it.lane < lanes }
  claim every i, a in result.pictures {
    every b in result.pictures[..i] { not clash(b, a.ending.day, a.lane, width) }
  }

  claim every i, a in result.rests {
    every b in result.rests[..i] { (a.day - b.day).abs() >= 2 * width }
  }

  // Each product has a picture or is counted, and is counted only if there's no room for one.
  claim every ending: Ending {
    endings.count(it => it == ending)
      == result.pictures.count(it => it.ending == ending)
        + result.rests.sum(rest => rest.endings.count(it => it == ending))
  }

  claim every rest in result.rests {
    every it in rest.endings { is_full(result.pictures, it.day, width) }
  }

  var pins = Pins {}
  for done, ending in endings {
    invariant every one: Ending {
      endings[..done].count(it => it == one)
        == pins.pictures.count(it => it.ending == one)
          + pins.rests.sum(rest => rest.endings.count(it => it == one))
    }

    // Pictures are only ever added, so a day that had no room never gains any.
    invariant every rest in pins.rests {
      every it in rest.endings { is_full(pins.pictures, it.day, width) }
    }

    if free_lane(pins.pictures, ending.day, width) is some(lane) {
      pins.pictures.push(Picture { ending, lane })
    } else if pins.rests.find_where(rest => (rest.day - ending.day).abs() < 2 * width) is some(at) {
      pins.rests[at].endings.push(ending)
    } else {
      pins.rests.push(Rest { day: ending.day, endings: [ending] })
    }
  }

  pins
}
