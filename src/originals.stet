// Keeps the copies of an article in one story. The lists of stock bodies change between runs, so
// one copy might otherwise go by its headline and another by its body.
import ./fingerprints { Fingerprint }
import ./reading { Reading }
import ./stories { Stories }
import ./wording { Wording }

// The position in `Stories.members` of the first article that had each fingerprint.
pub type Originals { pub readonly positions: Map<Fingerprint, Size> = Map() }

pub fn Originals.new() -> Originals { Originals {} }

pub fn Originals.add(edit self, fingerprint: Fingerprint, position: Size) {
  claim @positions.get(fingerprint) == ((old @positions).get(fingerprint) else position)
  claim @has_kept(old self)

  _ = @positions.get_or_insert(fingerprint, position)
}

pub spec fn Originals.has_kept(self, before: Originals) -> Bool {
  every fingerprint, position in before.positions { @positions.get(fingerprint) == position }
}

// Whether the newest article is the original for its fingerprint, or is in its original's story.
pub spec fn Originals.has_kept_together(
  self,
  before: Originals,
  reading: Reading,
  stories: Stories,
) -> Bool {
  newest = stories.members.size - 1
  @positions.get(reading.fingerprint) == (before.positions.get(reading.fingerprint) else newest)
    and stories.members.last() is some(added)
    and stories.members.get(before.find(reading) else newest) is some(original)
    and stories.clusters.story(added.wording) == stories.clusters.story(original.wording)
}

pub fn Originals.find(self, reading: Reading) -> Size? {
  claim if @positions.has(reading.fingerprint) or reading.old_fingerprint is none {
    result == @positions.get(reading.fingerprint)
  }

  @positions.get(reading.fingerprint) else @positions.get(try reading.old_fingerprint)
}

// A copy takes its original's runs. If it kept its own as well, a paywall text could tie the
// stories of unrelated headlines together.
pub fn Originals.wording_for(self, reading: Reading, stories: Stories) -> Wording {
  claim result.word_count == reading.wording.word_count
  claim if @find(reading) is none { result == reading.wording }

  original = @find(reading) else return reading.wording
  reading.wording.with_runs_of(stories.clusters.wording(stories.members[original].wording))
}
