# Notes

## Open questions
SPEC.md is a brief, so these were decided here. The owner may want them otherwise.
- **What are the team's and the archive's formats?** Neither is given. Both are folders of CSV tables, which README.md describes.
- **What makes a chain trustworthy?** Each link states its error, and the chain with the least combined error wins. Errors of angle aren't weighed, so a long, precise link with a poor bearing needs a larger stated error.
- **What is "the stated rounding"?** Site positions are rounded to 0.1 mm, so a distance changes by at most 0.2 mm.
- **Is a marker enough to orient a scan?** A point alone isn't, so a marker has a heading too, and is level.

## Rules that must always hold
1. Two annotations of one scan are as far apart in the archive as they were in the scan, to within 0.2 mm.
2. No scene comes out mirrored.
3. Every annotation is exported once or listed as unplaced, and never both.
4. A scan with no chain to a fixed marker is never given a site position, and nor are its annotations.
5. Every other scan is placed by its most trustworthy chain.
6. No link is dropped silently: each is used, checked against the chosen chains, or rejected with a reason.
7. The archive's folder appears whole or not at all, and nothing that was there is overwritten.
