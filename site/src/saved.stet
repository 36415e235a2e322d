// What the browser remembers between visits.
import json { Json }
import storage

type StarCount = Int where 0 <= it <= 3

// The most stars that have been won in each district, by its name.
data Progress { best: Map<Text, StarCount> = Map() }
Progress is Json

live progress = storage.slot("sewer-ball-progress", Progress {})

pub fn best_stars(district: Str) -> Int { @progress.value.best.get(district) else 0 }

pub fn record_stars(district: Str, stars: Int) {
  if stars <= best_stars(district) { return }
  @progress.change(it => it.best[district] = max(stars, it.best.get(district) else 0))
}

// Someone who has asked their device for less motion starts with the camera still.
var wants_less_motion = Window.matches_media("(prefers-reduced-motion: reduce)")
live following = storage.slot("sewer-ball-follows", not @wants_less_motion)

pub live follows_ball = @following.value

pub fn set_follows_ball(is_on: Bool) { @following.set(is_on) }
