# Notes

## Open questions
- **Is a late record also a dropped one?** SPEC.md has three counts, but says that the number dropped is the page size minus the number kept. So late records count as dropped too, and `late` says how many of the dropped ones were set aside.
- **Does every record with an earlier key go to the late file?** A repeat has an earlier key too, and SPEC.md says to drop it. So a record is late only if neither file has its key yet.

## Rules that must always hold
1. Keys in the output file are strictly increasing, so no record is there twice.
2. Merging a page after a given last key keeps exactly the records above it, and the number dropped is the page size minus the number kept.
3. The checkpoint never names a key that isn't already in the file, even after a power cut.
4. An interrupted and resumed export produces the same file as an uninterrupted one over the same records.
5. No record that the service sent is lost: each is in the output file or the late file, and only once.
6. Each page's checkpoint is saved before the next page is requested.
7. Requests stay under the service's stated rate.
