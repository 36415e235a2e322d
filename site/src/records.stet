// What outlasts a job: each district's stars, tries and best job.
import ./rules/districts { districts }
import ./rules/job { District, Job }
import ./rules/notebook { Notebook }
import ./slots

pub fn notebook_of(district: District) -> Notebook { slots.shelf.value.notebook(district.name) }

pub live best_jobs = districts.map(district => notebook_of(district).best_job(district))

// The stars to show for each district. Its best job vouches for any that the slot has lost.
pub live best_stars = List.filled_by(
  districts.size,
  at => max(slots.progress.value.stars(districts[at].name), @best_jobs[at]?.stars() else 0),
)

// Every tab records what it sees, so these two save only when there's something new.
pub fn record_stars(job: Job) {
  if job.stars() <= slots.progress.value.stars(job.district.name) { return }
  slots.progress.change(it => it.record(job), is_of_flush: true)
}

pub fn note(job: Job) {
  var noted = notebook_of(job.district)
  noted.note(job)
  if noted == notebook_of(job.district) { return }
  slots.shelf.change(it => it.note(job), is_of_flush: true)
}
