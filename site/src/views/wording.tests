import ../helpers { at, bakery_at, march, owls_shift, ryes_shift }
import ../rules/duties { Duty, Rules }
import ../rules/hours { Hours }
import ../rules/kitchen { Kitchen }
import ../rules/outline { Item }
import ../rules/plan { for_week }
import ../rules/settling { settle }

fn excuses(kitchen: Kitchen) -> List<Text> {
  plan = for_week(kitchen, march(1))
  plan.unassigned().map(chore => why_unassigned(plan, chore))
}

test "a finished shift's overflow is still put down to time once its duty is short enough to fit" {
  var kitchen = bakery_at(20)
  expect excuses(kitchen) == ["Owl has 4 min of cleaning time left, and it takes 10 min."]
  floor = copy kitchen.outline.item(6) else panic("it has a floor")
  quick = Rules { ..floor.rules, closing: :set(Duty { task: "Mop", minutes: 4 }) }
  kitchen.put_item(Item { ..floor, rules: quick })
  expect excuses(kitchen) == ["It didn't fit in the cleaning time that Owl kept."]
}

test "a deep clean that a correction squeezes out moves to nobody else, and says why" {
  var kitchen = bakery_at(12)
  kitchen.set_hours(owls_shift, Hours { from: 1020, to: 1200, cleanup: 60 })
  kitchen.set_hours(ryes_shift, Hours { from: 360, to: 600, cleanup: 20 })
  settle(edit kitchen, at(12))
  expect excuses(kitchen) == ["Nobody who can take it has enough cleaning time left."]
  settle(edit kitchen, at(20))
  expect excuses(kitchen) == ["Each shift that used it is over, or has begun its cleaning."]
}
