/* This is read at arm's length, outdoors. The lettering grows with the box that it's in. */
.headline { container-type: inline-size; display: grid; gap: 1.25rem }
p { margin: 0 }

.holdup {
  font-size: clamp(1.6rem, 10cqi, var(--headline-size, 3rem));
  font-weight: 800;
  letter-spacing: -0.025em;
  line-height: 1.08;
  overflow-wrap: anywhere;
}
.holdup.long { font-size: 1.5rem }
.holdup-detail { margin-top: 0.5rem }
.holdup-detail, .reason { font-size: 1.15rem; overflow-wrap: anywhere }

.deadlines { display: flex; flex-wrap: wrap; gap: 1rem 5cqi }
.deadline { display: grid; align-content: start; line-height: 1.35 }
.deadline strong {
  font-size: clamp(2rem, 13cqi, 1.25 * var(--headline-size, 3rem));
  font-weight: 800;
  letter-spacing: -0.03em;
  line-height: 1.1;
}
.deadline small { color: inherit; font-size: 1.25rem; letter-spacing: 0 }
.time-left { font-weight: 700; color: var(--primary-text) }
.soon .time-left { color: var(--rust) }
.passed { color: var(--muted-foreground) }
.passed strong { text-decoration: line-through 3px }
