// Where a tab is in the game, and where it opens.
import browser
import json { Json }
import ./rules/ball { Ball }
import ./rules/flush { Barrels }

// The district that a tab shows, by its name, and the ball and water that were carried into it.
pub data Bookmark { district: Text = "", ball: Ball = :duchess, barrels: Barrels = 50 }
Bookmark is Json

// A visit by a link or an address is a fresh one, even in a tab that has had the game open before.
pub fn is_fresh_visit() -> Bool {
  arrival = window.performance.get_entries_by_type("navigation").first()
  arrival?.as<PerformanceNavigationTiming>()?.type == :navigate
}
