// Reads the checklist that a shift ended with, by today's outline.
import ./duties { Duty }
import ./jobs { Line }
import ./kitchen { Listed }
import ./outline { Entry }

// Reads a finished checklist with today's wording and its own minutes. A job is left out if it has
// lost its duty, or is of a thing that the shift doesn't use. Only one whose minutes were recorded
// late can fail to fit.
pub fn lines_of(checklist: [Listed], entries: [Entry], uses: [Int], cleanup: Size) -> List<Line> {
  claim result == as_read(checklist, entries, uses, cleanup)
  claim result.sum(line => Int(line.duty.minutes)) <= cleanup
  claim every line in result {
    line.thing < entries.size and uses.has(entries[line.thing].id)
  }

  var lines = List<Line>(), spare: Int = cleanup
  for job in checklist {
    invariant spare >= 0 and spare + lines.sum(line => Int(line.duty.minutes)) == cleanup

    thing = entries.find_where(entry => entry.id == job.thing) else continue
    today = entries[thing].rules.duty(job.occasion) else continue
    duty = Duty { ..today, minutes: job.minutes else today.minutes }
    if not uses.has(job.thing) or duty.minutes > spare { continue }
    lines.push(Line { thing, occasion: job.occasion, duty })
    spare -= duty.minutes
  }

  lines
}

// Each job in turn stays if it still exists, and fits beside those that have stayed before it.
pub spec fn as_read(checklist: [Listed], entries: [Entry], uses: [Int], cleanup: Int) -> [Line] {
  claim every line in result {
    entries.get(line.thing) is some(entry)
      and entry.rules.duty(line.occasion)?.task == line.duty.task
  }

  claim every line in result {
    any job in checklist { line_for(job, entries, uses) == line }
  }

  job = checklist.last() else return []
  earlier = as_read(checklist[..checklist.size - 1], entries, uses, cleanup)
  line = line_for(job, entries, uses) else return earlier
  if earlier.sum(it => Int(it.duty.minutes)) + line.duty.minutes <= cleanup {
    earlier + [line]
  } else {
    earlier
  }
}

// A finished checklist loses nothing while all its jobs exist and fit.
pub proof fn no_job_is_dropped(
  checklist: [Listed],
  lines: [Line],
  entries: [Entry],
  uses: [Int],
  cleanup: Int,
) {
  require lines.size == checklist.size
  require every i, job in checklist { line_for(job, entries, uses) == lines[i] }
  require lines.sum(line => Int(line.duty.minutes)) <= cleanup
  claim as_read(checklist, entries, uses, cleanup) == lines

  last = checklist.size - 1
  if last >= 0 {
    no_job_is_dropped(checklist[..last], lines[..last], entries, uses, cleanup)
  }
}

pub spec fn line_for(job: Listed, entries: [Entry], uses: [Int]) -> Line? {
  if not uses.has(job.thing) { return none }
  thing = try entries.find_where(entry => entry.id == job.thing)
  today = try entries[thing].rules.duty(job.occasion)
  Line {
    thing: try Size.of(thing),
    occasion: job.occasion,
    duty: Duty { task: today.task, minutes: job.minutes else today.minutes },
  }
}
