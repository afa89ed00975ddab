# Notes

## Open questions
- **May a vertex keep more than four bones?** SPEC.md only speaks of four. A caller may ask for one to four, and a packed vertex always has four slots.
- **What should a vertex with no weight become?** Its bytes can't add up to 255 without a guess at a bone, so it's refused, even if no triangle uses it.
- **What if one triangle needs more bones than the table holds?** That takes a table of fewer than 12. Dropping more bones would change the neighboring triangles too, so the mesh is refused.

## Rules that must always hold
1. Each vertex's packed weights add up to exactly 255.
2. No bone that a vertex lost outweighs one that it kept.
3. Every triangle is in exactly one batch, with the same corners in the same order.
4. A batch's table has every bone that its triangles use, and is never larger than the caller allows.
5. A vertex has the same bones and weights in every batch that it's copied to.
6. No vertex that's left out of the report of losses lost more than one that's in it.
