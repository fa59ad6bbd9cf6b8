// Keeps the copies of an article in one story. Outlets list different stock bodies, and the lists
// change between runs, so one copy might otherwise go by its headline and another by its body.
import ./stories { Stories }
import ./wording { Fingerprint, Reading, Wording }

// The position in `Stories.members` of the first article that had each fingerprint.
pub type Originals { pub readonly positions: Map<Fingerprint, Size> = Map() }

pub fn Originals.new() -> Originals { Originals {} }

pub fn Originals.add(edit self, fingerprint: Fingerprint, position: Size) {
  _ = @positions.get_or_insert(fingerprint, position)
}

pub fn Originals.find(self, reading: Reading) -> Size? {
  @positions.get(reading.fingerprint) else @positions.get(try reading.old_fingerprint)
}

// A copy takes its original's runs. If it kept its own as well, a paywall text could tie the
// stories of unrelated headlines together.
pub fn Originals.wording_for(self, reading: Reading, stories: Stories) -> Wording {
  original = @find(reading) else return reading.wording
  reading.wording.with_runs_of(stories.clusters.wording(stories.members[original].wording))
}
