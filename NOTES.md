# Notes

## Open questions
The spec is a short brief. These are the choices that the owner may want to overrule.

1. **Are a territory's listed parts all of it?** Taken as no. If the tree lists only France and
   Germany under Europe, "Europe except France and Germany" still covers the rest of Europe, and
   two such licenses clash. Otherwise adding Spain later would make signed licenses overlap. The
   same goes for uses.
2. **Does a refusal end just the step, or the whole deal?** Taken as the whole deal. A script can't
   react to a refusal, so its `commit` would sign half a bargain.
3. **May one licensee hold overlapping licenses if one is exclusive?** Taken as no, even within one
   deal, since the spec says "another license".
4. **What if a step clashes with a signed license that an unfinished deal is narrowing?** If it
   needs any right that the license keeps, it's refused at once. It waits only if all that it needs
   is being given up.

## Rules that must always hold
1. No signed exclusive license shares a picture, place, use and day with another signed license.
2. A step that clashes with an unfinished deal waits for that deal's outcome. It's refused instead
   only if waiting would deadlock, and deals never wait for each other in a circle.
3. Rights that a deal is giving up stay unavailable to other deals until it's signed.
4. Nobody is refused or kept waiting over rights that don't clash, and a clash always names a place,
   a use and a day that both licenses really cover.
5. A deal is signed whole or not at all, and one that isn't signed changes nothing.
6. Once a deal is reported as signed, it survives a kill or a power cut.
