# Notes

## Open questions
SPEC.md is a short brief, so these are decisions that the owner may want to change. Where there was
a choice, the survey would rather list a photographed object as missing than the other way around.

- **Is `1987.12.1-3` items 1 to 3, or the third view of item 1?** Photographers write both, so it's
  ambiguous, unless the catalog lists item 1 and nothing else in that range.
- **May the catalog settle a name?** Yes. A reading that covers nothing in the catalog is ruled out,
  so `87.12.3` is 1987.12.3 unless 1887.12.3 is listed too. The price is that a picture of an
  uncataloged 1887.12.3 would be taken for the other.
- **Does a picture of `1987.12.3` show its lid?** Nobody can tell, so it counts for the object and
  for none of its parts. A picture of a part does count for its object.
- **Is a copy of an image another view?** Yes. Only links are merged, and no image is opened.

## Rules that must always hold
1. Item one is never confused with item ten, however the number is separated or padded.
2. A range covers the parts that the catalog lists within it, and no others.
3. An ambiguous name gives no object credit for a photograph.
4. Several links to one image count as a single view.
5. An object or a part is listed as unphotographed exactly when no image is credited to it.
6. If some of the store couldn't be read, the survey says so, and doesn't pass for complete.
7. The survey never changes the image store or the catalog.
