# Notes

## Open questions
- SPEC.md names no file format. The command reads and writes binary PGM and PPM with 8 bits a
  sample, and refuses the rest. Are JPEG, PNG or 16-bit pictures wanted too?

## Rules that must always hold
1. A patch that differs from mine by more than the noise limit contributes nothing to my pixel.
2. No pixel comes out darker than the darkest, or brighter than the brightest, in its search area.
3. Working in strips gives exactly the same bytes as the plain whole-picture version.
4. Grain is measured on flat patches, at each brightness, so my hair and fabric aren't taken for it.
5. The picture of what was removed shows the difference between my photo and the result.
6. My photo is never overwritten, and a damaged file is refused with a reason.
