// Finds the stretches in which the tank is below its reserve.
import ./fills { Track, dry }
import ./spans { Span }

// It starts at the last minute that the reserve is whole, or at the reading. `empty_at` is the last
// minute that the fuel lasts, if the tank runs dry.
pub data Short { span: Span, empty_at: Int? }

// Returns them in time order. One that's never restored ends with the course.
pub fn find(track: Track) -> List<Short> {
  // A minute is in a Short just when it ends below the reserve.
  claim every index in 0..track.levels.size {
    (track.after(index) < track.tank.reserve)
      == any short in result { short.span.has(track.course.time_of(index)) }
  }

  var found = List<Short>()
  for index, level in track.levels {
    invariant every done in 0..index {
      (track.after(done) < track.tank.reserve)
        == any short in found { short.span.has(track.course.time_of(done)) }
    }

    invariant every short in found { short.span.to <= track.course.time_of(index) }
    invariant if index > 0 and track.after(index - 1) < track.tank.reserve {
      found.last() is some(last) and last.span.to == track.course.time_of(index)
    }

    invariant index > 0 or found.is_empty()

    if track.after(index) >= track.tank.reserve { continue }
    time = track.course.time_of(index)
    empty_at: Int? = if track.after(index) == dry { time } else { none }
    if level.litres < track.tank.reserve and found.last() is some(last) {
      found[found.size - 1] = Short {
        span: Span { from: last.span.from, to: time + 1 },
        empty_at: last.empty_at else empty_at,
      }
    } else {
      found.push(Short { span: Span { from: time, to: time + 1 }, empty_at })
    }
  }

  found
}
