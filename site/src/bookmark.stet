// Where a tab is in the game, and where it opens.
import browser
import json { Json }
import ./rules/ball { Ball }
import ./rules/districts { districts }
import ./rules/flush { Barrels }

// The district that a tab shows, by its name, and the ball and water that were carried into it from
// the one before. The planner starts with those if nothing has been chosen there yet.
pub data Bookmark { district: Text = "", ball: Ball = :duchess, barrels: Barrels = 50 }
Bookmark is Json

pub fn Bookmark.district_index(self) -> Int? { districts.find_where(it => it.name == @district) }

// A reload goes back to the bookmark that was saved. A fresh visit opens the first district with no
// star, and so does a bookmark that names no district.
pub fn Bookmark.opening(saved: Bookmark, best_stars: [Int]) -> Bookmark {
  found = if is_fresh_visit() { Bookmark {} } else { saved }
  index = found.district_index() else best_stars.find(0) else 0
  Bookmark { ..found, district: districts[index].name }
}

// A visit by a link or an address is a fresh one, even in a tab that has had the game open before.
fn is_fresh_visit() -> Bool {
  arrival = window.performance.get_entries_by_type("navigation").first()
  arrival?.as<PerformanceNavigationTiming>()?.type == :navigate
}
