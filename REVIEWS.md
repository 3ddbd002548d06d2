# Reviews

## 2027-01-09, at 02a80fd

I read all the rules and views, and used the page in Chromium. I tried overlaps and ties, editing
the outline and correcting shifts after people had left, Undo, double clicks, far dates, odd names,
a phone, and storage that was full or cut short. A tick took under 0.4 s with three years of shifts,
or a year of a kitchen four times the size.

I also drew 2,500 runs of 40 steps over the rules, with bookings, staff, ticks, edited duties,
letting go, Undo, Redo and the clock. No job moved because time passed or a job was ticked, letting
go changed no tenant's jobs or times, and Undo straight after a change gave back the same plan. I
found no bug in letting a job go.

Each case below starts from a first visit's sample kitchen, on Monday, March 1, 2027, at 09:00.

### Bugs

**1. A tenant is billed for a job that they did and ticked, once another duty is made longer.**

- *Input:* Set Night Owl Pies' cleaning time on Monday to 40 minutes. Add Sam as staff, and book Sam
  for Monday, 22:00–23:00. Tick all nine of Night Owl's jobs. At 22:05, when they have left and Sam
  has nothing, change the Deck oven's end-of-day duty from 6 minutes to 7.
- *Right answer:* Nobody is billed. A tenant is billed for their overflow, and Night Owl left none:
  every job fit, and was done. README.md warns that a finished checklist may lose a job and that
  bills follow today's minutes, but not that a tenant may pay for work that they did themselves.
- *What it did:* The ticked Bakehouse floor left their checklist, and Sam was given it again at
  22:05. The report calls it "Overflow from Night Owl Pies", and "To bill" reads "Night Owl Pies
  10 min". Their checklist still reads "All done".

**2. Real overflow is billed to nobody, with a false reason, once the outline frees some minutes.**

- *Input:* Set Night Owl Pies' cleaning time on Monday to 30 minutes, so that the Bakehouse floor is
  overflow. Add Sam as staff, and book Sam for Monday, 23:00–24:00. At 22:05 the report bills Night
  Owl 10 minutes. Now remove the Spiral mixer. Or else change two end-of-day duties: the Deck oven's
  to 1 minute, and the floor's to 5.
- *Right answer:* The floor is still Night Owl's overflow, and they're billed its minutes. It was
  due while they were in, and README.md says "A job that didn't fit when its shift ended stays
  overflow for as long as it's due."
- *What it did:* Sam still has the floor, but it reads "From Night Owl Pies, Monday, Mar 1, after
  they had left". After the two edits, "To bill" reads "Nobody is billed". With no staff, its card
  says "They had already left when this fell due", which is untrue. The test at plan.tests:321
  expects that wording, so it and README.md disagree.

### For the owner to decide

These look deliberate, or follow from a limit that README.md names. Each could hurt someone.

1. **Should correcting a finished shift end an allergen warning?** At 22:30, book Clear Crumb on the
   Deck oven for Tuesday, 03:00–04:00. They're warned that it's unwashed. Correct the start of Night
   Owl's Monday shift to 17:15. The wash goes onto Night Owl's list at 21:15, though they went home
   at 22:00 without it. It leaves the unassigned jobs, and Clear Crumb's warning goes.
2. **Should removing a tenant end one?** With that same warning, remove Night Owl Pies, as when they
   move out. The warning goes, and the oven is still unwashed.
3. **Should an allergen-free tenant be told of a clash?** Book Clear Crumb on the Deck oven for
   Monday, 19:00–21:00, inside Night Owl's shift. No wash falls due, and their checklist has no
   warning. Nor does either checklist if they book Monday, 20:00–22:00, and Tuesday, 03:00–04:00,
   which is the tie under "Limits". Only the manager's report shows the clash.
4. **Should a wash that a tenant left unticked warn, as staff's does?** At 10:55, Rye & Shine have
   gone with four washes unticked. Clear Crumb, who come at 11:00, have no warning.
5. **Should the page go on saying that it can't save?** With the browser's storage full, a tick
   brings "Your changes couldn't be saved on this device". Once someone presses Dismiss, later ticks
   show as done with no message, and a reload loses them all. On a shared tablet, only that one
   person knows.
6. **Should a staff shift that's passed on keep what has been done?** Set Rye & Shine's cleaning
   time on Monday to 0, add Sam and Pat as staff, and book Sam for 10:30–12:00. At 11:30, tick Sam's
   eight jobs, and pass the shift to Pat. The ticks are lost, Pat has four of the jobs to do again,
   the four washes are unassigned and warn again, and Rye's bill falls from 24 minutes to 8.
7. **May a deep clean have two owners?** At 11:00, remove Monday's shift of Rye & Shine. On
   Thursday, press Undo. The Maple bench's deep clean is on both Monday's and Wednesday's
   checklists. README.md lists that as decided, but SPEC.md says "exactly one owner".
