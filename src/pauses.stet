// The pauses that busy outlets have asked for, which all of an outlet's fetches share.
import tasks
import ./changes { Changes }

pub const longest = 120s

pub shared port Pauses = PauseEnds { extend, end_of }

pub type PauseEnds { ends: Map<Text, MonotonicTime> = Map() }
  // Nothing cuts a pause short.
  claim every method {
    every outlet: Text { @end_of(outlet) >= (old self).end_of(outlet) }
  }

pub fn PauseEnds.new() -> PauseEnds {
  claim result.ends.is_empty()

  PauseEnds {}
}

// The pauses that earlier runs saved. The date may have been set back since, so the limit on a
// pause applies again.
pub fn PauseEnds.restored(saved: Map<Text, Moment>, date: Moment, now: MonotonicTime) -> PauseEnds {
  claim every outlet, end in saved { result.end_of(outlet) == now + min(end - date, 120s) }
  claim every outlet, _ in result.ends { saved.has(outlet) }

  var ends = Map<Text, MonotonicTime>()
  for outlet, end in saved { ends[outlet] = now + min(end - date, longest) }
  PauseEnds { ends }
}

pub fn PauseEnds.extend(edit self, outlet: Str, end: MonotonicTime) {
  // Where pauses overlap, the latest end holds. No other outlet is paused.
  claim @end_of(outlet) == max((old self).end_of(outlet), end)
  claim every other: Text {
    other == outlet or @end_of(other) == (old self).end_of(other)
  }

  @ends[outlet] = max(@end_of(outlet), end)
}

pub fn PauseEnds.end_of(self, outlet: Str) -> MonotonicTime {
  @ends.get(outlet) else MonotonicTime.distant_past()
}

pub fn begin(outlet: Str, length: Duration) {
  claim Pauses.extend called
  claim before Pauses.extend(paused, end) {
    paused == outlet and last Clock.monotonic returned now and end == now + length
  }

  Pauses.extend(outlet, Clock.monotonic() + length)
  Changes.record(:paused(outlet, Clock.now() + length))
}

// Returns false if the task is canceled first.
pub fn wait_out(outlet: Str) -> Bool {
  // It looks again after each sleep, since another fetch may have extended the pause.
  claim if result {
    last Pauses.end_of(outlet) returned end and last Clock.monotonic returned now and now >= end
  }

  loop {
    left = Pauses.end_of(outlet) - Clock.monotonic()
    if left <= 0s { return true }
    if tasks.sleep(left) is not :woke { return false }
  }
}
