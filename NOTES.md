# Notes

## Open questions
- Should an export be refused if it would create its folder inside one that can't be synced, as in `inbox/new`? The ticket only says "an export into such a folder". A power cut could undo the whole new folder, so it's refused. If the export's folder is there already, only that one has to be synced.

## Rules that must always hold
1. Keys in the output file are strictly increasing, so no record is there twice.
2. Merging a page after a given last key keeps exactly the records above it, and the number dropped is the page size minus the number kept.
3. The checkpoint never names a key that isn't already in the file, even after a power cut.
4. An interrupted and resumed export produces the same file as an uninterrupted one over the same records.
5. No record is lost: each one in a page that has been checkpointed is in the output file or the late file, and only once.
6. Each page's checkpoint is saved before the next page is requested.
7. Requests stay under the service's stated rate.
8. From a scan's start to its last page, whatever restarts and crashes come between, `kept` is the number of lines that records.ndjson gained, and `late` the number that late.ndjson gained.
9. A scan that starts again loses no record, and writes none twice.
10. A delivered file has every checkpointed record in its range exactly once, in strictly increasing order, and nothing else.
11. A delivery, whether it succeeds, fails or is killed, never changes the folder's three files.
12. A delivered file appears whole or not at all, and its receipt is printed only once the file and its name are on the disk.
13. Without `--replace`, a delivery never replaces anything.
14. While a file is being replaced, and after a kill, a power cut or a full disk, FILE is the whole old file or the whole new one. It's never missing.
15. A receipt has no warning only if the last scan reached the folder's newest record and, where its end is known, didn't end earlier than `--before`.
16. No other user can read a file that the program creates, even a temporary one, unless its owner shares it.
17. `--replace` refuses a FILE that's one of the folder's own three files, with `already exists` and exit 1.

## Other rules
- Late records count as dropped, and a record is late only if neither file has its key.
- Running a finished export again is the rescan. Late records stay in the late file.
- The service is taken never to delete or change a record.
- A folder is tied to AUDIT_URL alone, so that its token can be renewed, and so is for one account.
- A record that's dated far ahead becomes the last key, and later arrivals go to the late file.
- An export only checks the last line of records.ndjson at its start. A delivery checks every checkpointed line of both files, even outside its range.
- The rate is kept for each folder, and a Retry-After for one run.
- Times are compared as instants, to the nanosecond and with leap seconds in their place, and ids by their bytes. Half a surrogate pair sorts as U+FFFD, but ids that differ only there are different records.
- A page that's out of order is sorted. If it has a key twice, the first is kept and the rest are dropped.
- A record is written with its fields, their order and its numbers as they came. Whitespace is removed, and a string's escapes may be spelled differently.
- A time outside the years 0 to 9999 in UTC is malformed, even if it's a leap second.
- A page with a malformed record, or whose `records` or `next_cursor` field is missing or repeated, stops the run, and none of it is written. So does a cursor that the run has already followed.
- The counts only begin at zero once a scan has reached its last page. When a scan starts again, the pages that it reads again add their repeats to `dropped`. A note on standard error gives the late file's total, from all scans.
- A scan that an earlier version started again resumes with the counts that it saved, which lack what came before that restart.
- Shifted pages, a short scan and late records don't change the exit code.
- When a request with a cursor gets a 400, 404, 410 or 422, the scan starts again from the first page, and standard error says why. The checkpoint stays as it was until that page is saved. A second refused cursor in one run stops it, whatever the two statuses.
- Any other refusal, such as a 401 or a 403, stops the run and keeps the cursor, so a renewed token resumes there. Any refusal of the first page stops it too.
- The warning about shifted pages covers only the pages since the scan last started again, and starting again isn't itself a shift.
- A request is tried up to six times, for a minute each, after a lost connection or a 429, 500, 502, 503 or 504. A Retry-After of up to a day is waited out, and redirects aren't followed.
- A page that's sent with no length and isn't whole JSON is taken to have been cut off, and one that's whole is accepted, even over https with no close_notify. One that's cut off is requested up to six times, and each of those requests has its own tries.
- Requests are spaced evenly, and retries count toward the rate. A run waits one gap before its first request, so restarting it doesn't go over the rate either.
- The token is only sent over https, or to the same machine.
- An export is refused at once if another export or a delivery is using its folder, and so is a delivery if an export is. Deliveries can share a folder.
- A folder is refused, and its records are left alone, if they have no checkpoint, don't match it, or came from another AUDIT_URL. An export cuts off whatever follows the checkpointed part of either file, and it stays off after a power cut. A delivery ignores it.
- A run is refused with `can't be synced` whatever the reason that the sync fails, so a failing disk gets those words too.
- An export stops at its next page if either file is moved, replaced, cut or added to while it's going.
- A folder that the program creates can only be read by its owner. A new checkpoint.json, and its draft, take the permissions of the one that they replace.
- An export's memory grows with the page size, the number of late records and the cursors that a run has followed, and not with the output file.
- `--from` and `--before` take any time that a record may have, so an offset such as `+02` or `+0200` will do, and digits beyond a nanosecond are dropped.
- `--page-size` and `--rate` have no effect on a delivery, but a value that an export would refuse still exits with 2.
- A scan is under way from when its first page is saved until its last is. So if a rescan stopped before it saved a page, the folder is delivered as the scan before it left it.
- A delivery isn't tied to a service, so it takes a folder from any AUDIT_URL, and it only needs to read the folder.
- A delivery doesn't create the folder that FILE is to go in, and refuses a FILE that ends in a slash.
- While one delivery is writing a FILE, another to the same name is refused at once, with `already exists`, even with `--replace`.
- `--replace` goes by what has FILE's name when the run starts. If nothing does, whatever takes the name during the run is left alone, and the delivery is refused. If a regular file does, the new file replaces whatever has the name at the end, without following a link, though a folder there stops it with exit 1.
- `--replace` only changes the one name, so a hard link to the old file keeps the old contents. For that reason a hard link to one of the folder's three files can be replaced.
- If the disk fails after FILE has got its name, the delivery exits with 1 and prints no receipt. FILE is the whole new file, but a power cut may still remove it, or bring back the one that it replaced.
