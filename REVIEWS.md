# Reviews

## 2027-01-09, at de1307d

I played the built page in Chromium, at desktop and phone sizes, and found one small bug.

Two tabs made 750 random moves between them: flushes, Skip, Undo, Start over, Undo start over, Bring
back best job, the foreman, visits, and reloads in mid-flush. Their figures, stars, tries, best jobs
and advice always matched a separate model of the rules. I also tried the ticket's cases 1 to 4,
jobs that the 600 page had saved, all 114 tries at one position, double clicks, Back to a page that
another tab had overtaken, and the foreman with no worker (0.1 s). Those were all right.

### Bug: stars that were won while storage was full are lost, though later saves work

1. With nothing saved, fill the site's local storage. In Mudlark Lane, flush Duchess A 65, which
   wins three stars. Dismiss "Your changes couldn't be saved on this device."
2. Free the storage. Press Start over, and flush Duchess A 20. No notice appears.
3. Reload.

**Right:** Mudlark Lane's button has three stars. README.md says that the browser remembers your
best stars, and that Start over never lowers them. With no Start over, they do outlast the reload.

**Seen:** its button has none. The new flush was saved, and so was the win as the best job, so the
same page shows "Duchess A 65, Trapped 334, spilled 12, used 65 barrels" for a district with no star.

### For the owner to decide

- **After one failed save, a tab can stop saving without saying so again.** Open two tabs, fill the
  storage, and flush in the first. Free the storage, flush in the second, and dismiss the first's
  notice. Then win Pudding Row in the first, with Duchess A 25 and Bulldog B 40. There's no new
  notice, but after a reload its flushes, tries and best job are gone, and only the stars are left.
  README.md names this gap for the notebooks alone.
- **A rollback turns a win into an unfinished job.** Win The Grand Collector with Duchess A 35,
  Bulldog C 25 and Bulldog A 75. Load the 600 page, move the slider in another district, and load
  today's page again. The job reads "Trap at least 600 units" and "1 flush left". Its stars and best
  job stay. README.md says this of an old tab that's still open, but such a tab dropped no quota for
  me: it said that its changes couldn't be saved, and its own new flush was gone after a reload.
- **A browser that's killed loses its latest saves.** Killed 2 seconds after a first win, it came
  back with no stars, flushes or notebook. After 15 seconds, or a normal exit, the win was there.
  README.md doesn't mention this.
- **The split at a fork can be far from the flows that are shown.** In The Grand Collector, Bulldog
  A 30 carries 136 suspended units through the fork above the wine cellar. By the flows, 48 would
  stay in the main tunnel, and 11 do. I counted that in the model, whose totals match the page's.
  README.md names the gap, and closing it would change saved jobs.

### What's called proved

In a scratch copy, each of these slips left all 168 claims proved, so README.md now calls those
parts only tested: playing no more than three of a job's saved plans, and stopping the current after
a flush's 100th tick.
