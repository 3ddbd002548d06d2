import ../helpers { Few }
import ./duties { Duty, Rule, Rules }
import ./hours { Hours }
import ./outline { Item }

fn taking(minutes: Int) -> Rule { :set(Duty { task: "Clean", minutes }) }

fn thing(id: Int, rules: Rules) -> Entry {
  Entry { id, item: Item { id, kind: :machine, name: "Oven" }, path: [id], rules }
}

fn visit_on(
  tenant: Int,
  day: Int,
  from: Int,
  to: Int,
  cleanup: Int = 60,
  uses: List<Int> = [0, 1, 2],
) -> Visit {
  Visit { tenant, day, hours: Hours { from: from * 60, to: to * 60, cleanup }, uses }
}

fn afresh(entries: [Entry], visits: [Visit], carried: Ledger) -> Rota {
  var sharing = Sharing {}
  assign(entries, visits, carried, edit sharing)
}

fn owners(rota: Rota, visits: [Visit]) -> List<Text> {
  rota.assignments.map(it => {
    owner = it.owner.map(at => "{visits[at].tenant}") else "nobody"
    "{it.job.occasion.name} {it.job.thing}: {owner}"
  })
}

test "when time is short, a handover comes before closing, and closing before a deep clean" {
  entries = [
    thing(0, Rules { closing: taking(10), deep: taking(10) }),
    thing(1, Rules { handover: taking(10) }),
  ]
  visits = [visit_on(1, 0, 6, 9, cleanup: 10), visit_on(2, 0, 9, 12, uses: [1])]
  expect owners(afresh(entries, visits, Ledger()), visits)
    == ["handover 1: 1", "closing 0: nobody", "deep 0: nobody"]
}

test "an end-of-day job that doesn't fit isn't passed to an earlier user" {
  visits = [visit_on(1, 0, 6, 9), visit_on(2, 0, 9, 12, cleanup: 9)]
  expect owners(afresh([thing(0, Rules { closing: taking(10) })], visits, Ledger()), visits)
    == ["closing 0: nobody"]
}

test "a deep clean goes to the heaviest user with time, and isn't due if the thing is unused" {
  entries = [thing(0, Rules { deep: taking(30) }), thing(3, Rules { deep: taking(30) })]
  roomy = [visit_on(1, 0, 6, 10), visit_on(2, 1, 6, 9), visit_on(2, 2, 6, 9)]
  expect owners(afresh(entries, roomy, Ledger()), roomy) == ["deep 0: 2"]
  tight = [visit_on(1, 0, 6, 10), visit_on(2, 1, 6, 16, cleanup: 29)]
  expect owners(afresh(entries, tight, Ledger()), tight) == ["deep 0: 1"]
}

test "someone with a quarter of the use does a quarter of the deep cleans, over the weeks" {
  entries = [thing(0, Rules { deep: taking(40) })]
  visits = [visit_on(1, 0, 6, 15), visit_on(2, 1, 6, 9)]
  var ledger = Ledger(), turns = List<Text>()
  for _ in 0..8 {
    rota = afresh(entries, visits, ledger)
    turns.append(owners(rota, visits))
    ledger = carried_on(entries, visits, ledger, rota)
    expect ledger.owed_by(1) + ledger.owed_by(2) == 0 and ledger.owed_by(1).abs() <= 20 * 60
  }

  expect turns.count(turn => turn == "deep 0: 2") == 2
}

test "a shift whose deep cleans are locked keeps those, and takes no more" {
  entries = [thing(0, Rules { deep: taking(10) }), thing(1, Rules { deep: taking(10) })]
  light = Visit { ..visit_on(1, 0, 6, 7), locked_deep_cleans: [1] }
  heavy = Visit { ..visit_on(2, 1, 6, 20), locked_deep_cleans: [] }
  expect owners(afresh(entries, [light, heavy], Ledger()), [light, heavy])
    == ["deep 0: nobody", "deep 1: 1"]
}

type Hour = Int where 0 <= it <= 5

type Wish {
  tenant: Few,
  day: Few,
  from: Hour,
  length: Few,
  cleanup: Hour,
  skips: Few,
  has_begun: Bool,
}

fn Wish.visit(self) -> Visit {
  uses = [0, 1, 2].filter(id => id != @skips)
  visit_on(@tenant, @day, @from, @from + @length + 1, cleanup: @cleanup * 8, uses: uses)
}

fn three_things() -> List<Entry> {
  List.filled_by(3, id => thing(id, Rules {
    handover: taking(3),
    closing: taking(5 + id),
    deep: taking(9 + 4 * id),
  }))
}

test "locking some shifts' deep cleans changes nobody's jobs" (wishes: List<Wish>) {
  var visits = wishes.map(wish => wish.visit()), sharing = Sharing {}
  before = assign(three_things(), visits, Ledger(), edit sharing)
  for at, wish in wishes {
    owned = before.assignments.filter(it => it.owner == at and it.job.occasion == :deep)
    if wish.has_begun {
      visits[at].locked_deep_cleans = owned.map(it => Int(it.job.thing))
    }
  }

  after = assign(three_things(), visits, Ledger(), edit sharing)
  expect after.assignments.map(it => (it.job.thing, it.owner))
    == before.assignments.map(it => (it.job.thing, it.owner))
}

test "finishing some shifts changes nobody's jobs" (wishes: List<Wish>) {
  var visits = wishes.map(wish => wish.visit()), sharing = Sharing {}
  before = assign(three_things(), visits, Ledger(), edit sharing)
  for at, wish in wishes {
    owned = before.assignments.filter(it => it.owner == at).map(it => it.job)
    lines = owned.map(it => jobs.Line { thing: it.thing, occasion: it.occasion, duty: it.duty })
    if wish.has_begun { visits[at].finished = lines }
  }

  after = assign(three_things(), visits, Ledger(), edit sharing)
  expect owners(after, visits).sorted() == owners(before, visits).sorted()
  expect after.spare == before.spare
}

test "each thing is closed once on each day that it's used, and the ledger balances" (
  wishes: List<Wish>,
) {
  visits = wishes.map(wish => wish.visit())
  rota = afresh(three_things(), visits, Ledger())
  for day in 0..3 {
    for id in 0..3 {
      closings = rota.assignments.count(
        it => it.job.occasion == :closing and it.job.thing == id and visits[it.job.cause].day == day
      )
      expect closings == min(1, wishes.count(it => it.day == day and it.skips != id))
    }
  }

  ledger = carried_on(three_things(), visits, Ledger(), rota)
  expect [0, 1, 2].sum(tenant => ledger.owed_by(tenant)) == 0
}
