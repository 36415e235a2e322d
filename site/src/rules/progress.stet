// The stars that the player has won.
import json { Json }
import ./job { Job }

pub type StarCount = Int where 0 <= it <= 3

// The most stars that have been won in each district, by its name.
pub data Progress { best: Map<Text, StarCount> = Map() }
Progress is Json

pub fn Progress.stars(self, district: Str) -> Int { @best.get(district) else 0 }

// Files the stars that the rules give a job under its own district. A worse try never costs a star,
// there or anywhere else.
pub fn Progress.record(edit self, job: Job) {
  spec name = job.district.name
  claim @best.get(name) == max(job.stars(), (old @best).get(name) else 0)
  claim every other: Text { other == name or @best.get(other) == (old @best).get(other) }

  @best[job.district.name] = max(job.stars(), @stars(job.district.name))
}

// Each district has the better of two tabs' stars, so none is lost and none is made up.
pub fn Progress.merged(self, other: Progress) -> Progress {
  claim every name: Text { result.stars(name) == max(@stars(name), other.stars(name)) }

  var both = self
  for name, stars in other.best { both.best[name] = max(stars, both.stars(name)) }
  both
}
