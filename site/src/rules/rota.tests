import ./duties { Duty, Occasion }

fn job(thing: Size, minutes: Int, candidates: List<Size>) -> Job {
  Job { thing, occasion: :closing, duty: Duty { task: "Wash", minutes }, cause: 0, candidates }
}

fn two_visits() -> Rota {
  Rota([Hours { from: 360, to: 600, cleanup: 20 }, Hours { from: 700, to: 710, cleanup: 10 }])
}

test "a job goes to whoever owes the most, and then to whoever has the most time" {
  var rota = two_visits()
  expect rota.assign(job(0, 1, [0, 1]), owed: [5, 6]) == 1
  expect rota.assign(job(1, 1, [1, 0]), owed: [5, 5]) == 0
}

test "a job only goes to a candidate with time, and an exact fit counts" {
  var rota = two_visits()
  expect rota.assign(job(0, 11, [1, 0])) == 0
  expect rota.assign(job(1, 10, [0, 1])) == 1
  expect rota.spare == [9, 0]
}

test "a job that doesn't fit is unassigned, and a shorter one after it still goes in" {
  var rota = two_visits()
  expect rota.assign(job(0, 21, [0])) is none
  expect rota.assign(job(1, 20, [0])) == 0
  expect rota.assign(job(2, 1, [])) is none
}

test "a checklist is in the outline's order, and ends with the tenant's hours" {
  var rota = two_visits()
  rota.assign(job(5, 4, [0]))
  rota.assign(job(3, 30, [0]))
  rota.assign(job(2, 7, [0]))
  expect rota.checklist(0).map(step => (step.job.thing, step.start)) == [(2, 589), (5, 596)]
  expect rota.checklist(1).is_empty()
}

test "a thing's jobs are listed with the most urgent first, whichever was given first" {
  var rota = two_visits()
  for occasion in [Occasion.deep, :closing, :allergen] {
    rota.assign(Job { ..job(0, 1, [0]), occasion })
  }

  expect rota.checklist(0).map(step => step.job.occasion) == [:allergen, :closing, :deep]
}
