import ./duties { Rules }
import ./outline { Item }

const wash = Duty { task: "Wash", minutes: 5 }

fn guard(rules: Rules) -> Entry {
  Entry { id: 7, item: Item { id: 7, kind: :part, name: "Guard" }, path: [7], rules }
}

// Tenant 9 is allergen-free.
fn visit(tenant: Int, from: Int, to: Int, day: Int = 0, uses: List<Int> = [7]) -> Visit {
  hours = Hours { from: from * 60, to: to * 60, cleanup: 30 }
  Visit { tenant, day, hours, uses, is_allergen_free: tenant == 9 }
}

const every_duty = Rules { handover: :set(wash), allergen: :set(wash), closing: :set(wash) }

fn due(visits: [Visit], rules: Rules = every_duty) -> Text {
  jobs = List.filled_by(visits.size, at => jobs_on_leaving(visits, at, [guard(rules)], 0))
  jobs
    .map(own => if own.is_empty() { "-" } else { own.map(job => job.occasion.name).join("+") })
    .join(" ")
}

test "each tenant hands over to the next, and the last one closes, in whatever order they booked" {
  expect due([visit(1, 6, 9)]) == "closing"
  expect due([visit(3, 15, 18), visit(1, 6, 9), visit(2, 9, 12)]) == "closing handover handover"
}

test "someone who doesn't use the thing, or comes another day, changes nothing" {
  expect due([visit(1, 6, 9), visit(2, 9, 12, uses: [8])]) == "closing -"
  expect due([visit(1, 6, 9), visit(2, 9, 12, day: 1)]) == "closing closing"
}

test "a tenant doesn't hand over to themselves, unless someone comes in between" {
  expect due([visit(1, 6, 9), visit(1, 14, 16)]) == "- closing"
  expect due([visit(1, 6, 8), visit(1, 12, 14), visit(2, 9, 18)]) == "handover handover closing"
  expect due([visit(1, 6, 9), visit(1, 9, 14), visit(2, 9, 12)]) == "handover closing handover"
}

test "the last user is the last to leave, and not the last to arrive" {
  expect due([visit(1, 6, 20), visit(2, 9, 12)]) == "closing handover"
}

test "of two who leave together, only the later arrival closes" {
  expect due([visit(1, 9, 18), visit(2, 6, 18)]) == "closing -"
  expect due([visit(1, 9, 18), visit(2, 9, 18)]) == "- closing"
}

test "an allergen wash takes the place of a handover, where there's one to do" {
  visits = [visit(1, 6, 9), visit(9, 10, 12), visit(2, 13, 15)]
  expect due(visits) == "allergen handover closing"
  expect due(visits, rules: Rules { handover: :set(wash) }) == "handover handover -"
  expect due(visits, rules: Rules { allergen: :set(wash), closing: :exempt }) == "allergen - -"
}

test "only whoever comes next counts for an allergen wash, and of two it's the allergen-free one" {
  expect due([visit(1, 6, 9), visit(2, 10, 12), visit(9, 13, 15)]) == "handover allergen closing"
  expect due([visit(1, 6, 9), visit(2, 10, 15), visit(9, 10, 12)]) == "allergen closing handover"
  expect due([visit(9, 6, 9), visit(9, 10, 12), visit(2, 10, 15)]) == "handover handover closing"
}
