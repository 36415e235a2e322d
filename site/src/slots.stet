// The slots in which the browser stores the game. The stars, the flushes and the notebooks each
// have their own, so that damage to one costs nothing in the others.
import storage
import ./bookmark { Bookmark }
import ./keeper { keeper }
import ./rules/progress { Progress }
import ./rules/shelf { Shelf }
import ./rules/work { Work }

const progress_key = "sewer-ball-progress"
live progress_slot = storage.slot(progress_key, Progress {}, shows_notice: false)
pub live progress = keeper(@progress_slot, progress_key, (theirs, mine) => theirs.merged(mine))

// Two tabs' flushes can't be made into one job, so those that were saved stand.
const work_key = "sewer-ball-work"
live work_slot = storage.slot(work_key, Work {}, shows_notice: false)
pub live work = keeper(@work_slot, work_key, (theirs, _) => theirs)

const shelf_key = "sewer-ball-notebooks"
live shelf_slot = storage.slot(shelf_key, Shelf {}, shows_notice: false)
pub live shelf = keeper(@shelf_slot, shelf_key, (theirs, mine) => theirs.merged(mine))

// Someone who has asked their device for less motion starts with the camera still.
var wants_less_motion = Window.matches_media("(prefers-reduced-motion: reduce)")
const following_key = "sewer-ball-follows"
live following_slot = storage.slot(following_key, not @wants_less_motion, shows_notice: false)
pub live following = keeper(@following_slot, following_key, (theirs, _) => theirs)

// This is the tab's own and holds no work, so it needs no keeper, and brings no notice.
pub live bookmark =
  storage.slot("sewer-ball-place", Bookmark {}, area: :session, shows_notice: false)

// Tries again to save whatever couldn't be saved, and returns whether that leaves nothing for the
// notice to tell of. This is the one list of the slots, so a new one goes here.
pub fn catch_up() -> Bool {
  are_saved = [@progress.catch_up(), @work.catch_up(), @shelf.catch_up(), @following.catch_up()]
  if @bookmark.has_failed { @bookmark.set(@bookmark.value) }
  not are_saved.has(false)
}

// This doesn't wait for a move, which would then be made on a job that another tab has overtaken.
// It leaves the notice up, since what couldn't be saved may just have given way.
live other_tabs = storage.watch("sewer-ball-", on.outside_change: _ = catch_up())
