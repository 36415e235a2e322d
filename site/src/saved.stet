// What the browser remembers between visits.
import json { Json }
import storage

type StarCount = Int where 0 <= it <= 3

// The most stars that have been won in each district, by its name.
data Progress { best: Map<Text, StarCount> = Map() }
Progress is Json

fn Progress.stars(self, district: Str) -> Int { @best.get(district) else 0 }

// A worse try never costs a star, in this district or any other.
fn Progress.record(edit self, district: Str, stars: StarCount) {
  claim @best.get(district) == max(stars, old @stars(district))
  claim every other: Text {
    other == district or @best.get(other) == (old @best).get(other)
  }

  @best[district] = max(stars, @stars(district))
}

live progress = storage.slot("sewer-ball-progress", Progress {})

pub fn best_stars(district: Str) -> Int { @progress.value.stars(district) }

// Even a win that's no better is saved, since the save of the best one may have failed.
pub fn record_stars(district: Str, stars: Int) {
  if stars == 0 { return }
  @progress.change(it => it.record(district, stars))
}

// Someone who has asked their device for less motion starts with the camera still.
var wants_less_motion = Window.matches_media("(prefers-reduced-motion: reduce)")
live following = storage.slot("sewer-ball-follows", not @wants_less_motion)

pub live follows_ball = @following.value

pub fn set_follows_ball(is_on: Bool) { @following.set(is_on) }
