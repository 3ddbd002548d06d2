// Small pieces that several screens draw.
import avatar
import icons { Icon }
import ../rules/chores { Chore }
import ../rules/duties { Occasion }
import ../rules/hours { clock }
import ../rules/kitchen { Tenant }
import ../rules/plan
import ../rules/stays { Stay }
import ./days { day_name, day_title }

pub view TenantMark(tenant: Tenant) {
  <avatar.Avatar name={tenant.name} class="mark tenant-{tenant.color}" aria-hidden="true"/>
}

pub view TenantName(tenant: Tenant) {
  <span class="tenant-name tenant-{tenant.color}">{tenant.name}</span>
}

pub view OccasionIcon(occasion: Occasion) {
  match occasion {
    :handover => <Icon name={icons.arrow_right}/>
    :allergen => <Icon name={icons.wheat_off}/>
    :closing => <Icon name={icons.moon}/>
    :deep => <Icon name={icons.sparkles}/>
  }
}

pub view OccasionTag(occasion: Occasion) {
  <span class="occasion occasion-{occasion.name}">
    <OccasionIcon occasion={occasion}/>
    {occasion.label}
  </span>
}

pub view LetGo() { <span class="badge">"Let go"</span> }

// Says when a job that staff have is to be done, such as "on Friday at 22:00".
pub fn staff_time(chore: Chore) -> Text {
  slot = chore.slot else return ""
  "on {staff_day(chore)} at {clock(slot.start)}"
}

fn staff_day(chore: Chore) -> Text {
  due = chore.cause.shift.booking.day
  day_name(chore.slot?.owner.shift.booking.day else due, due)
}

// Returns the jobs that staff have, with a list for each staff shift, all in the order of time.
pub fn by_staff_shift(chores: [Chore]) -> List<(Stay, List<Chore>)> {
  staffed = chores.filter(chore => chore.is_with_staff())
  var lists = Map<Int, (Stay, List<Chore>)>()
  for chore in staffed.sorted_by(it => it.start() else 0) {
    slot = chore.slot else continue
    lists.get_or_insert(slot.owner.shift.id, (slot.owner, [])).1.push(chore)
  }

  lists.values()
}

// Says who has each of the jobs that staff have, and when. It's empty if they have none.
pub fn staff_text(chores: [Chore]) -> Text {
  var sentences = List<Text>()
  for (owner, own) in by_staff_shift(chores) {
    timed = own.map(it => "{plan.job_names([it])} at {clock(it.slot?.start else 0)}")
    sentences.push("On {staff_day(own[0])}, {owner.tenant.name} has {timed.join(", ")}.")
  }

  sentences.join(" ")
}

pub fn warning_text(wash: Chore) -> Text {
  (name, day) = (wash.cause.tenant.name, day_title(wash.cause.shift.booking.day))
  unwashed = "{wash.thing.item.name} has had no allergen wash since {name} used it on {day}."
  slot = wash.slot else return unwashed
  if not wash.is_with_staff() {
    return "{name} left on {day} without ticking off the allergen wash of {wash.thing.item.name}."
  }

  when = "{day_title(slot.owner.shift.booking.day)} at {clock(slot.start)}"
  "{unwashed} {slot.owner.tenant.name} is to do it on {when}."
}

pub view Empty(title: Str, children: view()) {
  <div class="nothing"><Icon name={icons.cooking_pot}/><h2>{title}</h2>children()</div>
}
