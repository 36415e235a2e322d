# Reviews

## 2027-01-09, at de1307d

I played the built page in Chromium, at desktop and phone sizes, and found one small bug.

Two tabs made 750 random moves between them: flushes, Skip, Undo, Start over, Undo start over, Bring
back best job, the foreman, visits, and reloads in mid-flush. Their figures, stars, tries, best jobs
and advice always matched a separate model of the rules. I also tried the ticket's cases 1 to 4,
jobs that the 600 page had saved, all 114 tries at one position, double clicks, Back to a page that
another tab had overtaken, and the foreman with no worker (0.1 s). Those were all right.

### Bug: stars that were won while storage was full are lost, though later saves work

1. With nothing saved, fill the site's local storage. In Mudlark Lane, flush Duchess A 65, which
   wins three stars. Dismiss "Your changes couldn't be saved on this device."
2. Free the storage. Press Start over, and flush Duchess A 20. No notice appears.
3. Reload.

**Right:** Mudlark Lane's button has three stars. README.md says that the browser remembers your
best stars, and that Start over never lowers them. With no Start over, they do outlast the reload.

**Seen:** its button has none. The new flush was saved, and so was the win as the best job, so the
same page shows "Duchess A 65, Trapped 334, spilled 12, used 65 barrels" for a district with no star.

### For the owner to decide

- **After one failed save, a tab can stop saving without saying so again.** Open two tabs, fill the
  storage, and flush in the first. Free the storage, flush in the second, and dismiss the first's
  notice. Then win Pudding Row in the first, with Duchess A 25 and Bulldog B 40. There's no new
  notice, but after a reload its flushes, tries and best job are gone, and only the stars are left.
  README.md names this gap for the notebooks alone.
- **A rollback turns a win into an unfinished job.** Win The Grand Collector with Duchess A 35,
  Bulldog C 25 and Bulldog A 75. Load the 600 page, move the slider in another district, and load
  today's page again. The job reads "Trap at least 600 units" and "1 flush left". Its stars and best
  job stay. README.md says this of an old tab that's still open, but such a tab dropped no quota for
  me: it said that its changes couldn't be saved, and its own new flush was gone after a reload.
- **A browser that's killed loses its latest saves.** Killed 2 seconds after a first win, it came
  back with no stars, flushes or notebook. After 15 seconds, or a normal exit, the win was there.
  README.md doesn't mention this.
- **The split at a fork can be far from the flows that are shown.** In The Grand Collector, Bulldog
  A 30 carries 136 suspended units through the fork above the wine cellar. By the flows, 48 would
  stay in the main tunnel, and 11 do. I counted that in the model, whose totals match the page's.
  README.md names the gap, and closing it would change saved jobs.

### What's called proved

In a scratch copy, each of these slips left all 168 claims proved, so README.md now calls those
parts only tested: playing no more than three of a job's saved plans, and stopping the current after
a flush's 100th tick.

## 2027-01-09, at a8e73d6

I played the built page in Chromium, where the review above hadn't looked, and found two bugs. Both
are in what's shown, and neither loses anything that's saved.

These were right:

- 349 random flushes, each skipped and then watched at 15 times the speed, ended the same both ways.
  The silt always added up, and "Stalled", "Creeping" and "Surging" agreed with the forces.
- Doing as the foreman says won three stars from the ends of 50 random jobs.
- The ticket's cases 5 to 7, play by keyboard, touch at nine sizes of screen, and double taps.
- The picture at the gates part way along a sewer, and after the largest spills that I could make.
- Play with storage blocked, which gives the notice, and with 8,000 tries saved (0.2 s a move at most).
- The sound, measured and not heard: it doesn't clip, and it stops with the flush or the switch.

### Bug: in high-contrast mode, stars that weren't won look won, and the chosen ball isn't marked

1. Turn on forced colors, as a Windows contrast theme does. I emulated `forced-colors: active`.
2. With nothing saved, play the ticket's case 4 in The Grand Collector: Bulldog A 55, Bulldog C 30,
   Duchess A 100 and Bulldog C 40.
3. Go to Bath Street, and choose the Bulldog and gate B.

**Right:** the win shows one star, as the ticket says, and the other five districts show none. The
planner shows which ball and gate are chosen.

**Seen:** the win shows three solid white stars, and so does the button of each district that was
never played. Only the current district's button tells them apart. In the planner, all three balls
and all three gates look alike, so the choice has to be read from the picture. The bars of the
contract and of the forces are gone too, though their figures stay.

### Bug: after the browser's graphics restart, the sewer vanishes and each flush is a smear

1. Open Mudlark Lane in a Chromium whose canvas is drawn by the GPU. With no GPU, these flags do it:
   `--enable-gpu --use-gl=angle --use-angle=swiftshader --enable-unsafe-swiftshader
   --ignore-gpu-blocklist --enable-gpu-rasterization`.
2. Restart its GPU process, as a driver's reset would. I sent DevTools' `Browser.crashGpuProcess`.
   The canvas gets `contextlost` and then `contextrestored`.
3. Flush Duchess A 65, and watch it.

**Right:** the cutaway comes back, and shows what reached the trap and the cellar, as SPEC.md asks.

**Seen:** after step 2 the street, earth, tunnels and rooms are gone, and the silt hangs on black.
In step 3 every frame stays on the screen, which ends as dozens of balls and labels over a smear of
silt and water. There's no notice. The figures are right, and a reload or a visit to another district
mends the picture.

### For the owner to decide

- **A reload can change the district and the plan.** Win Mudlark Lane with Duchess A 65, and press
  Next district. The planner has 65 barrels, and after a reload it has 50, though README.md says that
  the plan is remembered. One that the player has changed is kept. A reload also opens the first
  district with no star, even in the middle of a job in another.
- **"Bring back best job" drops the keyboard's place.** After Enter on it, the next Tab goes to the
  top of the page. Skip, Undo, Start over and Next district all keep the focus beside the report.
