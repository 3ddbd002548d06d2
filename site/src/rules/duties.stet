// Cleaning duties, and how they pass down from a room to the things in it.
import json { Json }

pub table Occasion | label: Str {
  handover         | "Between users"
  allergen         | "Allergen wash"
  closing          | "End of day"
  deep             | "Deep clean"
}

// When time is short, the jobs that someone is waiting for go in first.
pub table urgency(occasion: Occasion) -> Int {
  :allergen => 0
  :handover => 1
  :closing  => 2
  :deep     => 3
}

// A duty is done within one shift, and no shift is longer than a day.
pub type Minutes = Int where 1 <= it <= 1440, "Give a whole number of minutes, from 1 to 1440."

pub data Duty is Json { task: Text, minutes: Minutes }

// What one item says about one occasion. `exempt` stops a duty from above, and puts nothing in its
// place.
pub type Rule = inherit | exempt | set(Duty)

pub data Rules is Json {
  handover: Rule = :inherit,
  allergen: Rule = :inherit,
  closing: Rule = :inherit,
  deep: Rule = :inherit,
}

pub fn Rules.on(self, occasion: Occasion) -> edit Rule {
  match occasion {
    :handover => @handover
    :allergen => @allergen
    :closing => @closing
    :deep => @deep
  }
}

// Returns the rules that hold for an item, given those that hold for the item that it's in.
pub fn Rules.under(self, above: Rules) -> Rules {
  // A duty passes down unless it's overridden.
  claim every occasion: Occasion {
    result.on(occasion)
      == if @on(occasion) is :inherit { above.on(occasion) } else { @on(occasion) }
  }

  Rules {
    handover: @handover.or_else(above.handover),
    allergen: @allergen.or_else(above.allergen),
    closing: @closing.or_else(above.closing),
    deep: @deep.or_else(above.deep),
  }
}

fn Rule.or_else(self, above: Rule) -> Rule {
  if self is :inherit { above } else { self }
}

pub fn Rules.duty(self, occasion: Occasion) -> Duty? {
  // Each occasion has the duty that's saved under its own name.
  spec rule = match occasion {
    :handover => @handover
    :allergen => @allergen
    :closing => @closing
    :deep => @deep
  }

  claim if rule is :set(own) { result == own } else { result is none }

  if @on(occasion) is :set(duty) { duty } else { none }
}
