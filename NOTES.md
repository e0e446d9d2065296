# Notes

## Rules that must always hold
1. Keys in the output file are strictly increasing.
2. Merging a page after a given last key keeps exactly the records above it, and the number dropped is the page size minus the number kept.
3. No record is lost or written twice, even if its scan starts again. Each one in a page that has been checkpointed is in the output file or the late file, and only once.
4. The checkpoint never names a key that isn't already in the file, even after a power cut.
5. Each page's checkpoint is saved before the next page is requested.
6. An interrupted and resumed export produces the same file as an uninterrupted one over the same records.
7. From a scan's start to its last page, whatever restarts and crashes come between, `kept` is the number of lines that records.ndjson gained, and `late` the number that late.ndjson gained.
8. Requests stay under the service's stated rate.
9. A delivered file has every checkpointed record in its range exactly once, in strictly increasing order, and nothing else.
10. At every moment of a delivery, and after a kill, a power cut or a full disk, FILE is as it was or is the whole new file. So one that's being replaced is never missing. The receipt is printed only once the new file and its name are on the disk.
11. A delivery, whether it succeeds, fails or is killed, never changes the folder's three files. Even `--replace` refuses a FILE that's one of them, with `already exists` and exit 1.
12. Without `--replace`, a delivery never replaces anything.
13. A receipt has no warning only if the last scan reached the folder's newest record and, where its end is known, didn't end earlier than `--before`.
14. No other user can read a file that the program creates, even a temporary one, unless its owner shares it.

## Other rules

### Records
- Times are compared as instants, to the nanosecond and with leap seconds in their place. Half a surrogate pair in an id sorts as U+FFFD, but ids that differ only there are different records.
- A record is written with its fields, their order and its numbers as they came. Whitespace is removed, and a string's escapes may be spelled differently.
- Nothing is written of a page that stops the run. A page does that if it has a malformed record, a missing or repeated `records` or `next_cursor` field, or a cursor that the run has already followed. A time outside the years 0 to 9999 in UTC is malformed, even if it's a leap second.

### Requests
- A request is tried up to six times, for a minute each, after a lost connection or a 429, 500, 502, 503 or 504. Each try counts toward the rate, and a Retry-After of up to a day is waited out.
- A page that's sent with no length is accepted if it's whole JSON, even over https with no close_notify. Otherwise it's taken to have been cut off, and is requested up to six times, each with its own tries.
- A refusal that doesn't start the scan again stops the run and keeps the cursor, so a renewed token resumes there. That goes for any refusal of the first page, and for a run's second refused cursor, whatever the two statuses.

### Scans
- A scan is under way from when its first page is saved until its last is.
- When a scan starts again, standard error says why, and the checkpoint stays as it was until the first page is saved. The pages that are read again add their repeats to `dropped`. They aren't a shift, and any earlier shift is forgotten.
- A scan that an earlier version started again resumes with the counts that it saved, which lack what came before that restart.

### The folder
- A folder is refused, and its records are left alone, if they have no checkpoint or don't match it, or if an export finds that they came from another AUDIT_URL. An export needs the checkpoint's key on the last line that it covers, and whole records in the part of late.ndjson that it covers.
- A delivery ignores whatever follows the checkpointed part of either file. What an export cuts off there stays off after a power cut.
- An export stops at its next page if either file is moved, replaced, cut or added to while it's going.
- A run is refused with `can't be synced` whatever the reason that the sync fails, so a failing disk gets those words too.
- A new checkpoint.json, and its draft, take the permissions of the one that they replace.
- An export's memory grows with the page size, the number of late records and the cursors that a run has followed, and not with the output file.

### Deliveries
- A delivery only needs to read the folder, which may be from any AUDIT_URL. Several deliveries can share a folder.
- `--from` and `--before` take any time that a record may have, so an offset such as `+02` or `+0200` will do, and digits beyond a nanosecond are dropped.
- `--page-size` and `--rate` have no effect on a delivery, but a value that an export would refuse still exits with 2.
- A delivery doesn't create the folder that FILE is to go in, and refuses a FILE that ends in a slash.
- A delivery to a name that another is writing is refused at once, with `already exists`, even with `--replace`.
- `--replace` only changes the one name. It follows no link that takes the old file's place during the run, and a folder there stops it with exit 1. A hard link to the old file keeps the old contents, so a hard link to one of the folder's three files can be replaced.
- If the disk fails after FILE has got its name, the delivery exits with 1 and prints no receipt. FILE is the whole new file, but a power cut may still remove it, or bring back the one that it replaced.
