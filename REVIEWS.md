# Reviews

## 2027-01-07, at 6be9831
One minor bug, which stops a run but loses nothing. I found no lost or repeated record, and no wrong delivery, outside the gaps listed below.

### Bug: a 429 or 503 isn't tried again if its gzip body is cut off
**Input.** The program asks for gzip. Have the service answer one request as follows, with no Content-Length, close the connection, and answer every later request with a good page:

    HTTP/1.1 503 Service Unavailable
    Retry-After: 3
    Connection: close
    Content-Encoding: gzip

    (the first 20 bytes of a gzipped {"error":"the service is busy, please try again later"})

**Right answer.** Wait 3 seconds, ask again, and finish with exit 0. NOTES.md says that a request is tried up to six times "after a lost connection or a 429, 500, 502, 503 or 504", and that a Retry-After is waited out. This is both a lost connection and a 503.

**What it did.** It made that one request, and exited at once with 1 and `can't fetch a page: the peer responded with 503`.
- A 429 does the same. So does either status with a whole, plain body that's labeled as gzip.
- A 500, 502 or 504 that's cut off in the same way is tried again, but after about 0.4 seconds, and not the 3 that it asked for.
- It's right if the gzip body is whole, or if the reply that's cut off has a length or chunks.

### For the owner to decide
I saw each of these in the built program, and each could hurt a user. The first three aren't among README.md's limits.
1. **A record that's dated far ahead silences the warning that the range may not be over.** With one record from January 2027, `--before 2027-04-01` warns. Add one dated 2099 and rescan, and the same unfinished quarter is delivered with no warning, as any range that ends before 2099 will be. Should that warning also go by when the last scan ran?
2. **No warning doesn't mean that no record is missing.** If the service's cursor is a key and not a position, an insertion behind the export causes no overlap. With `b` to `e` in pages of two, and `a` inserted after the first page, both the export and the receipt lack `a` and give no warning. A rescan finds it. Should staff be told always to rescan before they deliver?
3. **A folder that's there already isn't made private.** After `mkdir data` under umask 022, anyone on the machine can read the export's three files (0644), though a delivered file is 0600. Should the three be private too?
4. **A deletion skips a record.** With `a` to `d` in pages of two, and `a` deleted after the first page, `c` is missing, and neither the export nor the receipt warns.
5. **`--replace` takes any regular file.** `--deliver other/records.ndjson --replace data` exits with 0, and leaves the export in `other` damaged. A different file that's moved to FILE's name during the run is lost too, and a mistyped year swaps a good delivery for an empty one.
6. **Another account's token mixes two accounts** in one folder, without a word.
7. **Two records with the same time and id count as one,** even if their other fields differ. The second is in neither file.
8. **An edit that keeps a line's size is delivered,** with a clean receipt, even after a rescan in which the service sent the true record.
9. **One malformed record blocks a folder.** If a record has no `time`, every run stops at its page. Once the scan has saved an earlier page, no range can be delivered either.
10. **A rescan that fails at its first page leaves no trace.** After a 401, a delivery gives the older scan's records with no warning.
11. **Ctrl-C or SIGTERM leaves a delivery's hidden draft,** as a kill does. It's private, but it stays until the next delivery to that very name.
12. **The rate can be exceeded.** Two folders at the default rate made 20 requests in 2 seconds, and a rerun asked again at once after a Retry-After of 600.

### What I tried
All of it was with the built program, and a scripted service on loopback. I didn't try power cuts, a failing sync, https or a user other than root.
- **Whole exports.** 60 random histories with insertions, tied times, changing page sizes, refused cursors and kills, each followed by a rescan and a delivery. The file, counts, hash and range warning matched an independent model.
- **Odd text.** Nesting to 100,000 levels, repeated fields, half surrogates, huge numbers, a 40 MB id, leap seconds, the years 0 and 9999, and odd cursors, URLs, tokens, ranges and file names.
- **The network.** A plain reply cut off at each byte, chunked and gzip ones cut at several, dropped keep-alive connections, each form of Retry-After, and proxy variables.
- **Files.** Symbolic and hard links to the folder, its files, FILE and the draft. Also files that were missing, cut short or cut during a delivery, and writes that hit a file size limit. A pipe in place of checkpoint.json hangs the run, and a full standard output gives exit 101 after the file is delivered. I count neither as a bug.
- **Several runs at once.** 2,200 replacements, four or eight to a name, some of them killed, and exports that raced each other and deliveries. FILE was always one whole file.
- **Size.** A million records, half of them late, take 3.5 s to rescan and 0.7 s to deliver. One 20 MB record among 100,000 takes a rescan to 11 s, which is less than the default rate's waits.
