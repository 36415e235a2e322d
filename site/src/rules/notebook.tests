import ./districts { districts }
import ./samples { bulldog, duchess, terrier }

fn notebook_of(district: Int, jobs: [List<Plan>]) -> Notebook {
  var book = Notebook {}
  for plans in jobs { book.note(Job.replay(districts[district], plans)) }
  book
}

test "tries are listed by ball, gate and barrels, and a repeat adds nothing" {
  in_order: List<Plan> = [
    terrier(0, 100), terrier(1, 15), terrier(1, 20), bulldog(0, 10), duchess(0, 10),
  ]
  book = notebook_of(1, [3, 2, 4, 0, 2, 1].map(at => [in_order[at]]))
  expect book.tries.size == 5 and book.tried(Job(districts[1])) == in_order
}

test "a try belongs to the plans before it, in their order" {
  (first, second, third) = (duchess(0, 10), duchess(0, 15), duchess(0, 20))
  book = notebook_of(0, [[first, second, third]])
  expect book.tried(Job(districts[0])) == [first]
  expect book.tried(Job.replay(districts[0], [first])) == [second]
  expect book.tried(Job.replay(districts[0], [first, second])) == [third]
  expect book.tried(Job.replay(districts[0], [second, first])).is_empty()
  expect book.tried(Job.replay(districts[0], [second])).is_empty()
}

test "a flush isn't noted until it has ended" {
  var job = Job.replay(districts[0], [duchess(0, 10)]), book = Notebook {}
  job.open_gate(duchess(0, 15))
  book.note(job)
  expect book.tries == [Try { position: [], plan: duchess(0, 10) }]
  job.finish_flush()
  book.note(job)
  expect book.tries[1..] == [Try { position: [duchess(0, 10)], plan: duchess(0, 15) }]
}

test "a damaged notebook lists each try once, and none that can't be played" {
  plans = [terrier(99, 10), terrier(0, 10), duchess(1, 10), terrier(0, 10), terrier(-1, 10)]
  book = Notebook { tries: plans.map(plan => Try { position: [], plan }) }
  expect book.tried(Job(districts[1])) == [terrier(0, 10)]
}
