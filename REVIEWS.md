# Reviews

## 2027-01-07, at 6be9831
One minor bug, which stops a run but loses nothing. I found no lost or repeated record, and no wrong delivery, outside the gaps listed below.

### Bug: a 429 or 503 isn't tried again if its gzip body is cut off
**Input.** The program asks for gzip. Have the service answer one request as follows, with no Content-Length, close the connection, and answer every later request with a good page:

    HTTP/1.1 503 Service Unavailable
    Retry-After: 3
    Connection: close
    Content-Encoding: gzip

    (the first 20 bytes of a gzipped {"error":"the service is busy, please try again later"})

**Right answer.** Wait 3 seconds, ask again, and finish with exit 0. NOTES.md says that a request is tried up to six times "after a lost connection or a 429, 500, 502, 503 or 504", and that a Retry-After is waited out. This is both a lost connection and a 503.

**What it did.** It made that one request, and exited at once with 1 and `can't fetch a page: the peer responded with 503`.
- A 429 does the same. So does either status with a whole, plain body that's labeled as gzip.
- A 500, 502 or 504 that's cut off in the same way is tried again, but after about 0.4 seconds, and not the 3 that it asked for.
- It's right if the gzip body is whole, or if the reply that's cut off has a length or chunks.

### For the owner to decide
I saw each of these in the built program, and each could hurt a user. The first three aren't among README.md's limits.
1. **A record that's dated far ahead silences the warning that the range may not be over.** With one record from January 2027, `--before 2027-04-01` warns. Add one dated 2099 and rescan, and the same unfinished quarter is delivered with no warning, as any range that ends before 2099 will be. Should that warning also go by when the last scan ran?
2. **No warning doesn't mean that no record is missing.** If the service's cursor is a key and not a position, an insertion behind the export causes no overlap. With `b` to `e` in pages of two, and `a` inserted after the first page, both the export and the receipt lack `a` and give no warning. A rescan finds it. Should staff be told always to rescan before they deliver?
3. **A folder that's there already isn't made private.** After `mkdir data` under umask 022, anyone on the machine can read the export's three files (0644), though a delivered file is 0600. Should the three be private too?
4. **A deletion skips a record.** With `a` to `d` in pages of two, and `a` deleted after the first page, `c` is missing, and neither the export nor the receipt warns.
5. **`--replace` takes any regular file.** `--deliver other/records.ndjson --replace data` exits with 0, and leaves the export in `other` damaged. A different file that's moved to FILE's name during the run is lost too, and a mistyped year swaps a good delivery for an empty one.
6. **Another account's token mixes two accounts** in one folder, without a word.
7. **Two records with the same time and id count as one,** even if their other fields differ. The second is in neither file.
8. **An edit that keeps a line's size is delivered,** with a clean receipt, even after a rescan in which the service sent the true record.
9. **One malformed record blocks a folder.** If a record has no `time`, every run stops at its page. Once the scan has saved an earlier page, no range can be delivered either.
10. **A rescan that fails at its first page leaves no trace.** After a 401, a delivery gives the older scan's records with no warning.
11. **Ctrl-C or SIGTERM leaves a delivery's hidden draft,** as a kill does. It's private, but it stays until the next delivery to that very name.
12. **The rate can be exceeded.** Two folders at the default rate made 20 requests in 2 seconds, and a rerun asked again at once after a Retry-After of 600.

### What I tried
All of it was with the built program, and a scripted service on loopback. I didn't try power cuts, a failing sync, https or a user other than root.
- **Whole exports.** 60 random histories with insertions, tied times, changing page sizes, refused cursors and kills, each followed by a rescan and a delivery. The file, counts, hash and range warning matched an independent model.
- **Odd text.** Nesting to 100,000 levels, repeated fields, half surrogates, huge numbers, a 40 MB id, leap seconds, the years 0 and 9999, and odd cursors, URLs, tokens, ranges and file names.
- **The network.** A plain reply cut off at each byte, chunked and gzip ones cut at several, dropped keep-alive connections, each form of Retry-After, and proxy variables.
- **Files.** Symbolic and hard links to the folder, its files, FILE and the draft. Also files that were missing, cut short or cut during a delivery, and writes that hit a file size limit. A pipe in place of checkpoint.json hangs the run, and a full standard output gives exit 101 after the file is delivered. I count neither as a bug.
- **Several runs at once.** 2,200 replacements, four or eight to a name, some of them killed, and exports that raced each other and deliveries. FILE was always one whole file.
- **Size.** A million records, half of them late, take 3.5 s to rescan and 0.7 s to deliver. One 20 MB record among 100,000 takes a rescan to 11 s, which is less than the default rate's waits.

## 2027-01-07, at 8f9a7dd
A second look, mainly at https, a failing disk, file permissions and slow calls. Three bugs, worst first. I found no repeated record or wrong delivery, and no lost record outside the gaps below. The gzip bug above is still there.

### Bug 1: over https, a whole page with no length can be refused every time
**Input.** An https service with a trusted certificate sends this, and closes the connection without TLS's close_notify. Python's own `http.server` does that on a socket wrapped by `ssl`, if the handler sets no Content-Length.

    HTTP/1.0 200 OK

    {"records":[{"time":"2027-01-07T09:00:00Z","id":"a1"}],"next_cursor":null}

**Right answer.** `kept 1, dropped 0, late 0` and exit 0, as the same server gets over plain http. NOTES.md takes a page with no length to be cut off if it "isn't whole JSON", and this one is whole. curl accepts it too.

**What it did.** It asked six times, wrote no record, and exited with 1 and `can't fetch a page: the response was incomplete`. A rerun did the same, so such a service can't be exported at all. It's right if the reply has a length, or if close_notify is sent.

### Bug 2: in a drop folder, the receipt is printed though FILE's name was never synced
**Input.** A folder that the user can write to but not list, as an auditor's inbox may be. With a finished export in `data`:

    mkdir inbox; chmod 300 inbox
    strace -f -y -e fsync,syncfs,sync,renameat,renameat2,write audit-export --deliver inbox/q data

As root, put `setpriv --bounding-set=-all --inh-caps=-all` first, so that the mode applies.

**Right answer.** A receipt only once the name is on the disk, by rule 12 and the ticket's "only once the new file is safely on disk". If that can't be done, NOTES.md has exit 1 and no receipt. Neither it nor README.md makes an exception for such a folder.

**What it did.** It synced the draft and renamed it. The folder's `fsync` then failed with EBADF, and nothing else was synced. It printed the usual receipt with no warning, and exited with 0. `--replace` does the same. So a power cut after the receipt could remove FILE or bring back the old one. I saw the calls, and not a power cut.

### Bug 3: a slow connection puts two requests together, and can go over `--rate`
**Input.** An https service with three pages, which waits 3 seconds before it answers the TLS handshake and then keeps the connection open. Run with `--rate 2`.

**Right answer.** At most two requests in any minute, 30 seconds or more apart. `--help` says "at most N requests a minute", and NOTES.md that "requests are spaced evenly".

**What it did.** The service got them at 33.0, 61.0 and 92.1 seconds, which is three in 59.1. At the default rate, a handshake of 0.3 seconds put the first two 1 ms apart, and not 200. It's minor: with a prompt handshake, the default rate's busiest minute had 272 requests, so there's room for such a pair.

### For the owner to decide
I saw each of these in the built program. The numbers go on from the list above.

13. **An older checkpoint.json destroys newer records, without a word.** Export 6 records, copy the checkpoint, rescan to 100, and put the copy back, as a restore from a backup might. A delivery then has 6 records and no warning. The next export cuts the other 94 off before its first request, even if that gets a 401. NOTES.md allows the cut, but only the service can bring them back. Should the run say how much it cut, or keep it?
14. **A saved cursor that always gets a 403, 409, 414 or 500 blocks a folder for good,** even if the first page would work. Every run exits with 1, no range can be delivered, and removing checkpoint.json gets the folder refused. Should there be an option to start the scan again?
15. **If the service orders ids another way, the warning about shifted pages may never clear.** With the ids `8` to `13` at one time, in numeric order and in pages of two, three scans in a row said to rescan, and the receipt warned, though nothing was missing. README.md doesn't say that the service has to order ids by their bytes.
16. **A rescan that the service answers with no records passes as clean.** It prints `kept 0, dropped 0, late 0` and exits with 0, though the folder has six records that the service should have sent. Should a scan that never reaches the last key warn?
17. **Empty pages with ever new cursors keep a run going,** with nothing printed. I stopped it after 3,700 requests.
18. **The first version's folder is refused if its last key is a leap second or has half a surrogate pair.** One that 784172b left unfinished there "doesn't match the checkpoint", so it can't be resumed or delivered.

### What I tried
All of it was with the built program, and a scripted service on loopback. I didn't try a real power cut, a network disk or a second user's files.
- **A failing disk.** 1,782 runs, each with EIO, ENOSPC or a kill injected at one file call, `fsync` included, of an export, a rescan, a delivery or a replacement. Every resumed export had the right files and counts, and FILE was always whole. In a trace, the syncs come in the order that a power cut needs, but for bug 2.
- **https.** TLS 1.2 and 1.3, replies cut at every third byte, a damaged TLS record, and dropped or hanging handshakes. An untrusted, expired or misnamed certificate gets no request.
- **Permissions,** as root without its capabilities. Read-only, unlistable and sticky folders, unreadable files, odd umasks, and closed standard streams.
- **Slow calls.** Replies that hang, stall or drip, six timeouts in a row, `--rate 1`, and a Retry-After of 130. The timeout is a minute, as NOTES.md says, though its message mentions "10 s by default".
- **Odd replies and options.** Wrong types for `records` and `next_cursor`, rare statuses, a reply sent twice, line breaks deep in a record, and empty or repeated options.
- **Upgrades.** Finished and unfinished folders from 784172b and ac67e45, taken up and delivered by this build.
- **Size.** Three million records take at most 6 MB to export, rescan or deliver. Pages of 500,000 records, tied or reversed, and records with 500,000 fields take about a second or less.
