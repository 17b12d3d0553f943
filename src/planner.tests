import ./samples { add_job, at, empty_route, job_between, street }

fn candidate_with(planned: Job, has_courier: Bool = true) -> Candidate {
  var route = empty_route()
  add_job(edit route, "old", planned)
  Candidate { id: "r", route, has_courier }
}

fn chosen(candidates: [Candidate]) -> Int? {
  choose(street(), candidates, "new", job_between("5", "6"), at(0))?.candidate
}

test "the cheapest route that has a courier wins, and a tie goes to the first" {
  (far, passing) = (job_between("1", "2"), job_between("4", "7"))
  expect chosen([candidate_with(far), candidate_with(passing), candidate_with(passing)]) == 1
  expect chosen([candidate_with(far), candidate_with(passing, has_courier: false)]) == 0
  expect chosen([]) is none
}
