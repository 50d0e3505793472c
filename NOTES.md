# Notes

## Open questions about the spec

- **How fast does the iron cool?** The spec doesn't say. We draw a straight line from the latest
  reading, at 10 °C a minute unless the crew gives its ladle's own rate. The foundry should measure
  its ladles.
- **Which comes first, thin or demanding?** We take the thinnest wall first, and among equal walls
  the mold that needs the hottest iron. So a thick mold can be passed over for as long as thinner
  ones keep coming, even if it needs hotter iron than they do.
- **May a crew wait for iron that's too hot?** We say yes. Its arrival is planned for when the iron
  has cooled into the mold's range.
- **Must the iron stay in range until the pour ends?** The spec says "on arrival", so only that is
  required. A molder should allow for a long pour in the mold's lowest temperature.
- **What happens to the molds of a crew that goes silent?** It keeps them, since it may have poured
  them, until it or a supervisor reports on the ladle.

## Rules that must always hold

1. A mold is only assigned to a ladle of its own grade.
2. A mold is only assigned if the iron is predicted to be within its range when the crew arrives,
   allowing for the walking and pouring that come before it.
3. No mold is planned for a ladle that can't fill it completely.
4. Each ladle's kilograms equal those poured, spilled and returned, plus what's still in it. A
   closed ladle has nothing in it.
5. Two crews are never sent to the same mold, and nobody is sent to one that's poured or withdrawn.
6. Every casting names the ladle that it came from, and that record never changes.
7. A thinner, more demanding casting never loses its iron or its turn to an easier one.
