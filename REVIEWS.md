# Reviews

## 2027-01-09, at af2f065
Two bugs were found. Both examples start in an empty folder, with this helper:
```sh
fix() { echo "stork,A1,2027-03-01T$1:00Z,$2,13" | midflight import hub; }
```

### Bug 1. A follower whose file is replaced or deleted loses every later message, without a word
```sh
midflight subscribe hub ann --species stork --area 50,10,55,15
midflight read hub ann --follow >> ann.jsonl &
fix 09:00 52; sleep 1
cp ann.jsonl new; mv new ann.jsonl    # Or sed -i, or gzip ann.jsonl.
fix 10:00 49; sleep 7
kill $!; midflight read hub ann >> ann.jsonl
midflight visits ann.jsonl
```
**Right:** the visit ends at 10:00, as `recount` says. Message 2 reaches Ann's file, or stays in her inbox, or she's told. She is to get every position (SPEC.md, and rules 1 and 7 of NOTES.md), and README.md offers a file as the safe place to read into.

**Seen:** the follower runs on and empties the inbox, and message 2 is in no file. `visits` prints `stork,A1,2027-03-01T09:00:00.000Z,` and exits with 0, so the bird seems never to have left. `status` says `up to date`. The loss shows only once a later message is read into the new file, and then she has to subscribe afresh. README.md warns of this only for mending a file after a power cut. A file that has no name from the start is allowed on purpose, in test/synced.py.

### Bug 2. A running importer doesn't refill an emptied inbox that another importer filled
```sh
midflight subscribe hub ann --species stork --area 50,10,55,15 --capacity 1
sleep 32 | midflight import hub &     # A station that's connected, and quiet.
fix 09:00 52; fix 10:00 49
rm hub/subscriptions/ann/inbox/*.json; sleep 30
midflight status hub
```
**Right:** message 2 arrives. NOTES.md says "A running importer resumes live delivery to an inbox that has been emptied", and it does so within a second if it filled the inbox itself.

**Seen:** `ann: BEHIND, 0 of 1 messages unread, 1 live position waiting`, until the station's input ends. The same happens if the station had delivered to that inbox before it was full. Nothing is lost, BEHIND stays, and `read` or `catch-up` delivers it, so this is minor.

### Gaps for the owner to decide
README.md or NOTES.md names or comes near each of these. All were tried.
- **A header that isn't recognized lets swapped columns in for good.** After `species,bird,time,x,y` or `Art,Vogel,Zeit,Länge,Breite`, the row `s,A,2027-03-01T09:00:00Z,13.1,52.4` is imported at latitude 13.1. So it is after `species,bird,time,lon,lat,`, with its extra comma. Only the header is rejected, and no command takes a position out again. Rule 10 reads as if this couldn't happen.
- **A bad row can pass for a header, and end a station's import.** `s,A,2027-03-01T08:00:00Z,interpolated,` does, since the word contains `lat`. So does `# tags on: stork, crane, kite, long-eared owl, osprey`. It's reported, but the good lines after it aren't read, however often the file is sent.
- **`visits` can't see that the last messages are missing.** It lists the visits as they stood before those, and exits with 0. If the last message in an inbox has been truncated to nothing, `read` removes it without a warning too.
- **A running importer follows a hub that's moved away.** After `cp -a hub copy; mv hub old; mv copy hub`, its later positions go to old/, and it reports success. hub/ lacks them and says `up to date`. README.md says to stop commands for copying a hub, but not for putting one back. If the old hub is deleted, the importer fails, as it should.
- **Importing into a hard-linked copy destroys the original.** Run `cp -al hub copy`, import one position into hub, and then another into copy. Both report success, but the first is gone, and `status` and `recount` say that hub's archive is damaged.
- **An older head.json, put back by itself, has the next import cut off the later positions.** In a hub with no subscription, nothing warns of it.
- **One researcher's terms can slow an importer to minutes.** Importing 1.44 million positions of 100 birds, 10 minutes apart, took 7 s with a subscription whose capacity is 100,000. With `--min-stay 30d --min-absence 7d` it took 25 s, and with `--message-size 100` too, 157 s. That size alone took 41 s, and `recount` takes under 1 s. README.md's times don't say that they depend on the message size.
- **Some broken subscriptions can't be ended.** If the inbox is replaced by a link to a folder elsewhere, `status` says BROKEN and an import warns, but `unsubscribe`, which README.md gives as the cure, fails too. Its error names the link.
- The 0,0 rows of an older hub are already the open question in NOTES.md. They weren't tried again.

### What was tried and held
- 119 rounds of three importers, two changing subscriptions and their readers at once, killed and suspended at random. They had late, repeated and tied positions, failed fixes, lengths, the 180th meridian and inboxes of one message. Each position came once, and `visits` and `recount` matched a separate model.
- 200,000 places with more than seven digits, against exact decimal rounding. Odd ways to write 0, the years 0 and 9999, leap seconds, offsets and odd names.
- Input from a named pipe, a slow pipe, a link, the hub's own archive and the program's own output. Closed, read-only and full outputs, a limit on file size, and `nohup`.
- A cut-off archive and subscription, links and stray files in a hub, a hub inside an inbox, a removed inbox and one held by a stuck process.
- A million positions of one bird, forwards, backwards and shuffled, of a million birds, and in one message. 501 subscriptions, and one to 1,000 species, which makes an import of 200,000 positions take 45 s.

Power cuts, a really full disk for the hub, and several users weren't tried.

## 2027-01-09, at 313e9b6
A second review of the same code, which looked where the first didn't. It found one more bug. Bugs 1 and 2 above are still open.

### Bug 3. A file that's rewritten as it's imported gives a position that no station sent
A station writes its next export over the last one, while that's still being imported. In an empty folder:
```sh
seq -f 'stork,A,2027-03-01T09:00:00.%06gZ,52,13' 99999 > station.csv
seq -f 'stork,B,2027-03-02T09:00:00.%06gZ,31,35' 99999 > next.csv
midflight subscribe hub ann --species stork --area 30,30,35,40
flock hub/positions.csv sleep 2 &     # Like another importer's turn, to make the timing sure.
sleep 0.2; midflight import hub station.csv &
sleep 1; cp next.csv station.csv; wait $!
midflight read hub ann >> ann.jsonl; midflight visits ann.jsonl
```
**Right:** A has no visit, since it's at 52,13 in every line. The import may take either file's lines, or fail, but each position has to be a whole line of one of them. Rule 10 of NOTES.md says "No position is imported from an unfinished line".

**Seen:** `99999 imported, 0 already known, 0 rejected`, and exit 0. The archive has `stork,A,2027-03-01T09:00:00.025454Z,31,35`, which is the start of one file's line and the end of the other's. Ann is told that A entered her area, `recount` agrees, and no command takes a position out again. The rest of A's lines and the first 25,454 of B's weren't imported, without a warning.

The same happens with `< station.csv`, and in a release. With no `flock` and files of a million lines, 3 of 6 tries gave such a position. The other three failed with `it's busy`, as an import does whose file is emptied. A file that's replaced by `mv` is safe.

### More gaps for the owner to decide
- **Unpacking a backup over a hub gives wrong visits, in silence.** After `tar cf backup.tar hub`, import one position of bird B and then one of C, run `tar xf backup.tar`, and import one of D. The inbox's later messages outlive the restore. `visits` lists C and D and exits with 0, `recount` lists only D, and `status` says `up to date`. README.md says to restore a hub "as a whole", but not to remove the old one first.
- **Even a proper restore spoils a researcher's file, and she isn't told.** If she has read messages since the backup, `visits` lists what the hub no longer has, and `status` says `up to date`. README.md reads as if it would say BROKEN. Once the stations send the lost lines again in other batches, `visits` refuses her file for good, with `the messages contradict each other`. README.md doesn't say that she has to subscribe afresh.
- **A follower stays with a hub that's been swapped for a copy,** as the first review found of an importer. It runs on and prints nothing new. The messages wait in the new hub, so none is lost.
- **Repeating `subscribe` at a full inbox makes the backlog slow.** A script ran the same `subscribe` after each of 4,000 imports of 20 positions, with `--capacity 5`. `read` then took 95 s, or 63 s in a release, where a new subscription reads the same positions in under 1 s. After 1,000 repeats it took 7 s. The visits were right.
- **A second `--area` silently replaces the first,** though a second `--species` adds to it. Someone who asks for two areas is told of only one.
- **A connection that's reset loses its last whole lines.** With a socket as standard input, a line that came 20 ms before the reset wasn't imported. The import exits with 1, but prints no totals. README.md names such a loss only for a signal.
- **Input with no newline is slow to refuse.** A gigabyte of it, from a pipe, took 50 s.
- **`import` exits with 101 if it can't print its totals,** as with `> /dev/full`. README.md gives 1 for a failure. The positions are imported.

### What was tried and held
- 2,273 runs of `import`, `subscribe`, `read`, `unsubscribe`, `status` and `recount` under `strace`, with a disk error, a full disk, no file descriptors or a kill at each file operation in turn. They began from no hub, a full inbox, and a hidden message with a torn archive, among others. No inbox went over its capacity, or was full without BEHIND. Once the commands were run again, each position had come once and `visits` matched `recount`.
- A hub with a 0,0 row from the build before the last ticket, and README.md's way to move it to a new hub. Both do as it says. 300,000 failed fixes each got their line on a stalled standard error.
- Every Unicode character in a bird's name, through to `visits`. Areas with negative edges, and the largest capacity and message size.
- Hubs reached through links and `..`, and with odd names. Input from a terminal, from a non-blocking pipe a byte at a time, and from a file whose header had already been read.
- 60 rounds of eight commands that create one hub at once. `unsubscribe` during a long backfill or import, which took under 2 s. An inbox that's replaced under its follower, which then fails and loses nothing.
- An archive of 4.7 GB, and a message of 373 MB. An importer and a follower that were kept busy for a minute, with no leak of files and little growth in memory.

Real power cuts and several users still weren't tried, and the full disk was only injected.
