.stepper { display: flex; flex-wrap: wrap; gap: 0.5rem; align-items: center; justify-content: end }

.steps {
  display: flex;
  gap: 2px;
  align-items: center;
  padding: 3px;
  border: 1px solid var(--border);
  border-radius: 14px;
  background: var(--card);
}

.week-title { padding: 0.55rem 0.75rem; white-space: nowrap }

.day {
  position: relative;
  display: grid;
  gap: 0;
  justify-items: center;
  width: 2.9rem;
  padding: 0.3rem 0;
  border-radius: 10px;
  font-weight: 600;
  line-height: 1.25;
}

.day small { color: inherit; font-size: 0.7rem; font-weight: 400 }
.day:hover { background: var(--accent) }
.day.today { box-shadow: inset 0 0 0 1.5px var(--primary) }
.day[aria-pressed="true"] { background: var(--primary); color: var(--primary-foreground) }

.day.has-jobs-to-chase::after {
  content: "";
  position: absolute;
  top: -2px;
  right: -1px;
  width: 0.7rem;
  height: 0.7rem;
  border: 2px solid var(--card);
  border-radius: 50%;
  background: var(--destructive-fill);
}

@media (max-width: 40rem) {
  .stepper, .steps { width: 100% }
  .steps { justify-content: space-between }
  .week-title { padding: 0.55rem 0.75rem; white-space: nowrap }

.day { flex: 1; width: auto }
}

@media print {
  .stepper { display: none }
}
