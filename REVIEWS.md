# Reviews

## 2027-01-09, at 02a80fd

I read all the rules and views, and used the page in Chromium. I tried overlaps and ties, editing
the outline and correcting shifts after people had left, Undo, double clicks, far dates, odd names,
a phone, and storage that was full or cut short. A tick took under 0.4 s with three years of shifts,
or a year of a kitchen four times the size.

I also drew 2,500 runs of 40 steps over the rules, with bookings, staff, ticks, edited duties,
letting go, Undo, Redo and the clock. No job moved because time passed or a job was ticked, letting
go changed no tenant's jobs or times, and Undo straight after a change gave back the same plan. I
found no bug in letting a job go.

Each case below starts from a first visit's sample kitchen, on Monday, March 1, 2027, at 09:00.

### Bugs

**1. A tenant is billed for a job that they did and ticked, once another duty is made longer.**

- *Input:* Set Night Owl Pies' cleaning time on Monday to 40 minutes. Add Sam as staff, and book Sam
  for Monday, 22:00–23:00. Tick all nine of Night Owl's jobs. At 22:05, when they have left and Sam
  has nothing, change the Deck oven's end-of-day duty from 6 minutes to 7.
- *Right answer:* Nobody is billed. A tenant is billed for their overflow, and Night Owl left none:
  every job fit, and was done. README.md warns that a finished checklist may lose a job and that
  bills follow today's minutes, but not that a tenant may pay for work that they did themselves.
- *What it did:* The ticked Bakehouse floor left their checklist, and Sam was given it again at
  22:05. The report calls it "Overflow from Night Owl Pies", and "To bill" reads "Night Owl Pies
  10 min". Their checklist still reads "All done".

**2. Real overflow is billed to nobody, with a false reason, once the outline frees some minutes.**

- *Input:* Set Night Owl Pies' cleaning time on Monday to 30 minutes, so that the Bakehouse floor is
  overflow. Add Sam as staff, and book Sam for Monday, 23:00–24:00. At 22:05 the report bills Night
  Owl 10 minutes. Now remove the Spiral mixer. Or else change two end-of-day duties: the Deck oven's
  to 1 minute, and the floor's to 5.
- *Right answer:* The floor is still Night Owl's overflow, and they're billed its minutes. It was
  due while they were in, and README.md says "A job that didn't fit when its shift ended stays
  overflow for as long as it's due."
- *What it did:* Sam still has the floor, but it reads "From Night Owl Pies, Monday, Mar 1, after
  they had left". After the two edits, "To bill" reads "Nobody is billed". With no staff, its card
  says "They had already left when this fell due", which is untrue. The test at plan.tests:321
  expects that wording, so it and README.md disagree.

### For the owner to decide

These look deliberate, or follow from a limit that README.md names. Each could hurt someone.

1. **Should correcting a finished shift end an allergen warning?** At 22:30, book Clear Crumb on the
   Deck oven for Tuesday, 03:00–04:00. They're warned that it's unwashed. Correct the start of Night
   Owl's Monday shift to 17:15. The wash goes onto Night Owl's list at 21:15, though they went home
   at 22:00 without it. It leaves the unassigned jobs, and Clear Crumb's warning goes.
2. **Should removing a tenant end one?** With that same warning, remove Night Owl Pies, as when they
   move out. The warning goes, and the oven is still unwashed.
3. **Should an allergen-free tenant be told of a clash?** Book Clear Crumb on the Deck oven for
   Monday, 19:00–21:00, inside Night Owl's shift. No wash falls due, and their checklist has no
   warning. Nor does either checklist if they book Monday, 20:00–22:00, and Tuesday, 03:00–04:00,
   which is the tie under "Limits". Only the manager's report shows the clash.
4. **Should a wash that a tenant left unticked warn, as staff's does?** At 10:55, Rye & Shine have
   gone with four washes unticked. Clear Crumb, who come at 11:00, have no warning.
5. **Should the page go on saying that it can't save?** With the browser's storage full, a tick
   brings "Your changes couldn't be saved on this device". Once someone presses Dismiss, later ticks
   show as done with no message, and a reload loses them all. On a shared tablet, only that one
   person knows.
6. **Should a staff shift that's passed on keep what has been done?** Set Rye & Shine's cleaning
   time on Monday to 0, add Sam and Pat as staff, and book Sam for 10:30–12:00. At 11:30, tick Sam's
   eight jobs, and pass the shift to Pat. The ticks are lost, Pat has four of the jobs to do again,
   the four washes are unassigned and warn again, and Rye's bill falls from 24 minutes to 8.
7. **May a deep clean have two owners?** At 11:00, remove Monday's shift of Rye & Shine. On
   Thursday, press Undo. The Maple bench's deep clean is on both Monday's and Wednesday's
   checklists. README.md lists that as decided, but SPEC.md says "exactly one owner".

## 2027-01-09, at 668a33e

I looked where the review above didn't, in Chromium: how deep cleans are shared over months of
copied weeks, turning clicks into marks, and changes late in a shift. I found no bug in downloading
and opening copies, replacing a kitchen and undoing that, two tabs, the Back button, Ctrl+Z in a
form, printing, or three other time zones. With two years of shifts, and staff in every evening, no
load, edit or step of a drag took over 0.8 s. No code has changed since that review, so its two bugs
are still open.

Each case below starts from a first visit's sample kitchen, on Monday, March 1, 2027, at 09:00.

### Bugs

**1. While one deep clean has no tenant, the others go to the wrong tenant, week after week.**

- *Input:* Make the Kitchen floor's deep clean take 90 minutes, as in the ticket's case 5, so that
  no tenant has time for it. Open Deep cleans for March 8–14. Then copy each week to the next.
- *Right answer:* Clear Crumb have the Spiral mixer's deep clean, as they do if the floor has none.
  SPEC.md shares deep cleans "by accumulated use", and README.md gives each "to the one who owes the
  most and has time". The accounts charge nobody for the floor. Clear Crumb owe 10 minutes, and have
  33 to spare in each of their four shifts.
- *What it did:* Mama Tamal have it, and end the week "26 min ahead", while Clear Crumb are given
  nothing. Mama Tamal have both the mixer and its guard in all 12 weeks that I tried. Letting the
  floor go doesn't help, and nor does having staff take it.
- *A plainer case:* Start an empty kitchen, with a Mixer whose deep clean takes 20 minutes, and a
  Hood whose deep clean takes 240. Ann uses both on Tuesdays, and Bob uses the Mixer on Wednesdays,
  each for 09:00–13:00 with 45 minutes for cleaning. They should take turns with the Mixer. Ann has
  it 13 weeks running, until she's "130 min ahead" and Bob "Owes 130 min". The model in
  accounts.tests chooses the same way, so the fix will have to change it too.

**2. A tenant who unmarks all that they can in a room still has to mop its floor.**

- *Input:* Open Monday's shift of Night Owl Pies. Unmark the Mixing station (two clicks), the
  Shaping station and the Deck oven, which leaves nothing in the Bakehouse but its automatic floor.
  Mark the Steel bench, in the Hot kitchen, and save.
- *Right answer:* Clear Crumb mop the Bakehouse floor, since they're the last to use that room, and
  SPEC.md gives an end-of-day job to "the last person who used that item". They do get it if Night
  Owl clear the room by clicking "Bakehouse" twice.
- *What it did:* The floor's box stayed checked, and it's disabled. Night Owl have "21:17 Bakehouse
  floor", in a room where they use nothing, and Clear Crumb don't have it.

### For the owner to decide

These look deliberate, or follow from a limit that README.md names. Each could hurt someone.

1. **Should a wash that falls due too late to be done warn?** At 21:59, with all ten of Night Owl's
   jobs ticked, book Clear Crumb on the Deck oven for Tuesday, 03:00–04:00. The 4-minute wash goes
   onto Night Owl's list at 21:15, and they leave at 22:00. Clear Crumb get no warning, and the
   number beside "Manager" stays 2. Booked at 22:30, they're warned.
2. **Should a wrong clock end that warning for good?** Make that booking at 22:30, put the device's
   clock back an hour, and tick any job. Once the clock is right again, the warning has gone.
3. **Should ticks outlast a longer shift?** At 21:50, tick all of Night Owl's jobs, and make their
   shift end at 24:00. The list reads "Start at 22:55" and "All done", so nobody is asked to clean
   after two more hours of baking. A staff job would lose its tick.
4. **Should a deep clean that's pushed off a ticked list go to someone else?** At 21:00, tick one of
   Night Owl's jobs, and book Clear Crumb on the Mixing station and the Deck oven for Tuesday,
   03:00–04:00. The new washes push out the oven's 25-minute deep clean. It's unassigned, since
   "Nobody who can take it has enough cleaning time left", though Rye & Shine use the oven and have
   at least 26 minutes to spare on each of the next six days.
5. **Should a change apply to the days before it was made?** On Thursday at 16:00, add a machine to
   the Bakehouse. The number goes from 2 to 10, and six of those jobs are from before it existed.
   Or make Night Owl allergen-free, and it goes from 2 to 18. Removing the Deck oven on Monday wipes
   out last week's deep clean of it, so Night Owl go from "6 min ahead" to "Owes 12 min".
6. **Should a tablet on the wall go back to today by itself?** Book any shift for Tuesday, and leave
   the page open. On Wednesday it still shows Tuesday's checklists, under Tuesday's date, until
   someone presses "Back to today".
