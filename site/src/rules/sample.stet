// The kitchen that a first visit shows, with three weeks of shifts around today.
import time { Date }
import ./duties { Duty, Rule, Rules }
import ./hours { Hours, Now }
import ./kitchen { Booking, Kitchen, Tenant }
import ./marks { Mark }
import ./outline { Item, Kind }
import ./plan
import ./settling

table Spot    | parent: Spot? | kind: Kind | title: Str        | is_automatic: Bool {
  bakehouse   | none          | :room      | "Bakehouse"       | false
  mixing      | :bakehouse    | :station   | "Mixing station"  | false
  mixer       | :mixing       | :machine   | "Spiral mixer"    | false
  guard       | :mixer        | :part      | "Mixer guard"     | true
  bowl        | :mixer        | :part      | "Mixer bowl"      | true
  hook        | :mixer        | :part      | "Dough hook"      | false
  whisk       | :mixer        | :part      | "Whisk"           | false
  shaping     | :bakehouse    | :station   | "Shaping station" | false
  maple_bench | :shaping      | :surface   | "Maple bench"     | false
  sheeter     | :shaping      | :machine   | "Dough sheeter"   | false
  rollers     | :sheeter      | :part      | "Rollers"         | true
  oven        | :bakehouse    | :machine   | "Deck oven"       | false
  bake_floor  | :bakehouse    | :surface   | "Bakehouse floor" | true
  hot_kitchen | none          | :room      | "Hot kitchen"     | false
  prep        | :hot_kitchen  | :station   | "Prep station"    | false
  steel_bench | :prep         | :surface   | "Steel bench"     | false
  slicer      | :prep         | :machine   | "Slicer"          | false
  blade       | :slicer       | :part      | "Slicer blade"    | true
  stoves      | :hot_kitchen  | :station   | "Stove line"      | false
  range       | :stoves       | :machine   | "Range"           | false
  grates      | :range        | :part      | "Burner grates"   | true
  fryer       | :stoves       | :machine   | "Fryer"           | false
  baskets     | :fryer        | :part      | "Fryer baskets"   | true
  hot_floor   | :hot_kitchen  | :surface   | "Kitchen floor"   | true
}

fn Spot.id(self) -> Int { Int(self) + 1 }

fn duty(task: Str, minutes: Int) -> Rule { :set(Duty { task, minutes }) }

fn Spot.rules(self) -> Rules {
  match self {
    :bakehouse | :hot_kitchen => Rules {
      handover: duty("Scrape and wipe down", 2),
      allergen: duty("Hot wash and sanitize", 4),
      closing: duty("Wash, rinse and sanitize", 3),
    }
    :bake_floor | :hot_floor => Rules {
      handover: :exempt,
      allergen: :exempt,
      closing: duty("Sweep and mop", 10),
      deep: duty("Scrub the edges and drains", 20),
    }
    :mixer => Rules { deep: duty("Degrease the head and column", 15) }
    :guard => Rules {
      closing: duty("Unclip, soak and scrub", 5),
      deep: duty("Strip and clean the hinge", 10),
    }
    :bowl | :hook | :whisk => Rules { deep: :exempt }
    :maple_bench => Rules {
      closing: duty("Scrape, wipe and dry", 4),
      deep: duty("Salt-scrub and oil", 15),
    }
    :sheeter => Rules { deep: duty("Open up and brush out", 10) }
    :oven => Rules {
      handover: duty("Brush out the decks", 3),
      closing: duty("Brush the decks, wipe the doors", 6),
      deep: duty("Scrape the stones, clean the glass", 25),
    }
    :blade => Rules {
      handover: duty("Unplug, remove and wash", 4),
      closing: duty("Unplug, remove and sanitize", 5),
    }
    :stoves => Rules { deep: duty("Soak and degrease", 15) }
    :fryer => Rules {
      handover: duty("Skim the oil", 3),
      closing: duty("Filter the oil and cover", 12),
    }
    :baskets => Rules {
      handover: duty("Shake out and rinse", 2),
      closing: duty("Wash and hang to dry", 4),
    }
    else => Rules {}
  }
}

table Regular | title: Str       | is_allergen_free: Bool {
  rye         | "Rye & Shine"    | false
  crumb       | "Clear Crumb"    | true
  fig         | "Fig & Fennel"   | false
  tamal       | "Mama Tamal"     | false
  owl         | "Night Owl Pies" | false
}

// A shift that's booked on some days of each week, where Monday is 1.
data Habit {
  tenant: Regular,
  weekdays: List<Int>,
  hours: Hours,
  uses: List<Spot>,
  skips: List<Spot> = [],
}

fn between(from: (Int, Int), to: (Int, Int), cleanup: Int) -> Hours {
  Hours { from: from.0 * 60 + from.1, to: to.0 * 60 + to.1, cleanup }
}

// Night Owl Pies keeps too little time on Fridays and Saturdays, so that there's overflow to see.
const habits = [
  Habit {
    tenant: :rye,
    weekdays: [1, 2, 3, 4, 5, 6, 7],
    hours: between((5, 0), (10, 30), 60),
    uses: [:bakehouse],
    skips: [:whisk],
  },
  Habit {
    tenant: :crumb,
    weekdays: [1, 3, 5, 6],
    hours: between((11, 0), (15, 0), 45),
    uses: [:mixing, :oven],
    skips: [:hook],
  },
  Habit {
    tenant: :fig,
    weekdays: [1, 2, 4, 5, 7],
    hours: between((8, 30), (14, 0), 60),
    uses: [:hot_kitchen],
  },
  Habit {
    tenant: :tamal,
    weekdays: [2, 4, 7],
    hours: between((14, 30), (19, 30), 75),
    uses: [:mixing, :steel_bench, :stoves],
    skips: [:hook],
  },
  Habit {
    tenant: :tamal,
    weekdays: [3, 5, 6],
    hours: between((14, 30), (19, 0), 60),
    uses: [:steel_bench, :stoves],
  },
  Habit {
    tenant: :owl,
    weekdays: [1, 3],
    hours: between((17, 0), (22, 0), 75),
    uses: [:bakehouse],
    skips: [:whisk],
  },
  Habit {
    tenant: :owl,
    weekdays: [5, 6],
    hours: between((17, 0), (22, 0), 30),
    uses: [:bakehouse],
    skips: [:whisk],
  },
]

pub fn around(today: Date) -> Kitchen {
  build(today) catch _ { panic("the sample keeps the kitchen's rules") }
}

fn build(today: Date) -> Kitchen {
  var kitchen = Kitchen()
  for spot in Spot.all {
    parent = spot.parent.map(outer => outer.id())
    kitchen.put_item(Item {
      id: spot.id(),
      parent,
      kind: spot.kind,
      name: spot.title,
      rules: spot.rules(),
      is_automatic: spot.is_automatic,
    })
  }

  for regular in Regular.all {
    kitchen.put_tenant(Tenant {
      ..kitchen.blank_tenant(),
      name: regular.title,
      is_allergen_free: regular.is_allergen_free,
    })
  }

  first_day = today.monday().plus_days(-7) else today
  for n in 0..21 {
    day = first_day.plus_days(n) else break
    for habit in habits {
      if habit.weekdays.has(day.weekday()) { kitchen.book(habit.booking(day)) }
    }
  }

  tick_off_the_past(edit kitchen, today)
  kitchen
}

fn Habit.booking(self, day: Date) -> Booking {
  marks = @uses.map(spot => Mark { item: spot.id() })
    + @skips.map(spot => Mark { item: spot.id(), is_used: false })
  Booking { tenant: Int(@tenant) + 1, day, hours: @hours, marks }
}

fn tick_off_the_past(edit kitchen: Kitchen, today: Date) {
  settling.settle(edit kitchen, Now { day: today })
  for monday in plan.booked_weeks(kitchen) {
    for chore in plan.for_week(kitchen, monday).chores() {
      shift = chore.slot?.owner.shift else continue
      if shift.booking.day < today { kitchen.set_done(shift.id, chore.tick(), true) }
    }
  }
}
