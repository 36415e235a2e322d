// The notebooks of all the districts.
import json { Json }
import ./districts { districts }
import ./job { Job }
import ./notebook { Notebook }

// Each district's notebook, by its name.
pub data Shelf { notebooks: Map<Text, Notebook> = Map() }
Shelf is Json

pub fn Shelf.notebook(self, name: Str) -> Notebook { @notebooks.get(name) else Notebook {} }

// Noting a job loses no try, and touches no other district's notebook.
pub fn Shelf.note(edit self, job: Job) {
  spec name = job.district.name
  claim every other: Text {
    other == name or @notebooks.get(other) == (old @notebooks).get(other)
  }

  claim every made in (old self).notebook(name).tries { @notebook(name).tries.has(made) }

  @notebooks.get_or_insert(job.district.name, Notebook {}).note(job)
}

pub fn Shelf.merged(self, other: Shelf) -> Shelf {
  var both = self
  for district in districts {
    book = other.notebooks.get(district.name) else continue
    both.notebooks.get_or_insert(district.name, Notebook {}).merge(book, district)
  }

  both
}
