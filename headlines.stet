// Runs a trial between the headlines that editors wrote for one story.
import random
import siphash
import unicode
import ./core/lineup { Version, is_in_trial }
import ./core/views { Assignment }

pub type Problem = too_few_headlines | blank_headline | no_reader

// The headline to show a reader.
pub data Choice { headline: Text, assignment: Assignment }

pub type Trial {
  versions: List<Version>,
  // The version that each reader was last given, by a hash of the reader's id, so that ids aren't
  // kept and a long one costs nothing. Two readers with the same hash just share a version.
  readers: Map<u64, Int> = Map(),
  hash_key: [u8; 16],
  rng: random.Rng,
}
  claim @versions.any(version => not version.is_dropped)

// Begins a trial. Versions are numbered from 0, in the order of `headlines`. The same seed and the
// same calls give the same trial.
export fn Trial.new(headlines: [Text], seed: u64) -> Trial fails Problem {
  if headlines.size < 2 { fail :too_few_headlines }
  if headlines.any(is_blank) { fail :blank_headline }

  var rng = random.new(seed), hash_key = [u8(0); 16]
  hash_key.copy_from(rng.bytes(16))
  Trial { versions: headlines.map(headline => Version { headline }), hash_key, rng }
}

fn is_blank(headline: Str) -> Bool { unicode.trim(headline).is_empty() }

// Chooses the headline for a reader, who is known by any id that's the same on each visit.
export fn Trial.assign(edit self, reader: [u8]) -> Choice fails Problem {
  claim fails == reader.is_empty()
  claim if succeeds { is_in_trial(@versions, result.assignment.version) }
  claim if succeeds {
    result.headline == @versions[result.assignment.version].headline
  }

  // Every reader who had no id would be taken for the same one, and go to one version.
  if reader.is_empty() { fail :no_reader }

  key = siphash.siphash(@hash_key, reader)
  last_given = @readers.get(key)
  is_returning = last_given is not none
  if last_given is some(version) and is_in_trial(@versions, version) {
    return @choice(version, is_returning)
  }

  version = lineup.pick(@versions, edit @rng)
  @readers[key] = version
  @choice(version, is_returning)
}

fn Trial.choice(self, version: Int, is_returning: Bool) -> Choice {
  Version { headline, revision, .. } = @versions[version]
  Choice { headline, assignment: Assignment { version, revision, is_returning } }
}
