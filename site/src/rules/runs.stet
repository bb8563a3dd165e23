// Step 3: turns outages into runs of the generator.
import ./spans { Span, are_apart, covers }

pub type JoinMinutes = Int where 0 <= it <= 360, "Enter 0 to 360 minutes."
pub type WarmUpMinutes = Int where 0 <= it <= 60, "Enter 0 to 60 minutes."
pub type CoolDownMinutes = Int where 0 <= it <= 60, "Enter 0 to 60 minutes."

// The generator keeps going between outages that are at most `join` minutes apart. It also does
// if the gap is too short to cool down, stop and warm up again.
pub fn plan(
  outages: [Span],
  join: JoinMinutes,
  warm_up: WarmUpMinutes,
  cool_down: CoolDownMinutes,
) -> List<Span> {
  // The site is never dark: one run has the whole of each outage, its warm-up and its cool-down.
  claim every outage in outages {
    any run in result {
      run.from <= outage.from - warm_up and outage.to + cool_down <= run.to
    }
  }

  // Runs never overlap, and near neighbors are never left in separate ones.
  claim are_apart(result, 0)
  claim are_apart(result, join - warm_up - cool_down)

  // No fuel is wasted: a run starts and stops for an outage, and the next is always near.
  claim every run in result {
    any outage in outages { run.from == outage.from - warm_up }
  }

  claim every run in result {
    any outage in outages { run.to == outage.to + cool_down }
  }

  claim every minute: Int {
    if covers(result, minute) {
      any outage in outages {
        outage.from - max(join, cool_down + warm_up) <= minute - cool_down < outage.to
      }
    }
  }

  joined = spans.join(outages, max(join, cool_down + warm_up))

  // The cool-down and the warm-up together are no longer than the gap that was joined.
  prove every span in joined {
    every minute in span.from - warm_up..span.to + cool_down {
      spec within = max(minute - cool_down, span.from)
      covers(joined, within) and any outage in outages {
        outage.from - max(join, cool_down + warm_up) <= minute - cool_down < outage.to
      }
    }
  }

  joined.map(span => Span { from: span.from - warm_up, to: span.to + cool_down })
}
