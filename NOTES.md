# Notes

## Open questions
- **Who is "the first probe to collect it and then reach a transmitting window"?** It's taken to be
  the first to have done both. Several probes may hold samples of one discovery, and a later sampler
  can still win the race to the window. If the first sample were meant to lock the others out, there
  would be no race to report.
- **Is the player one of the three probes?** It's taken that way: one player and two computer teams.

## Rules that must always hold
1. My fuel never rises, and never falls below zero. A change of orbit costs one, and coasting is free.
2. Each discovery is credited once, and a credit is never taken back.
3. The credit goes to the first probe that collects the discovery and then reaches the window.
4. A forecast encounter happens on exactly the stated turn, unless somebody changes orbit.
5. A rival never adopts a plan that it lacks the fuel to finish.
6. An inner orbit is always faster than an outer one.
