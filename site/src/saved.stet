// What the browser remembers between visits.
import json { Json }
import storage

type StarCount = Int where 0 <= it <= 3

// The most stars that have been won in each district, by its name.
data Progress { best: Map<Text, StarCount> = Map() }
Progress is Json

live progress = storage.slot("sewer-ball-progress", Progress {})

pub fn best_stars(district: Str) -> Int { @progress.value.best.get(district) else 0 }

pub fn record_stars(district: Str, stars: Int) {
  if stars <= best_stars(district) { return }
  @progress.change(it => it.best[district] = max(stars, it.best.get(district) else 0))
}
