# Notes

## Open questions about the spec
- **An antenna change that's recorded after a solution was published.** Two rules pull apart here.
  The published solution stays as it is, so it shows that step as an unexplained jump (which isn't
  ground movement either), or misses it if it's small. The next solution takes it in.
- **An antenna change and an earthquake with no day of data between them.** Their steps can't be
  told apart, so none of the step counts as ground movement, and later positions carry a warning.
- **Is an unexplained jump ground movement?** It may be an antenna change that nobody recorded, so
  it isn't counted until a technician records an earthquake that explains it.
- **How short is too short?** Under two and a half years, the usual limit in geodesy (Blewitt and
  Lavallée, 2002).
- **Who may read?** Published solutions, stations and events are open to anyone, so surveyors don't
  sign in.

## Rules that must always hold
1. A step at a recorded antenna change never counts as ground movement.
2. No yearly rate is given for a record too short to separate it from the seasons.
3. A published solution always returns the same coordinates.
4. A solution lists exactly which days it used.
5. A position is never given as more certain than it is.
6. Only a center changes its own positions, only technicians and staff record events, and only
   staff publish.
