# Reviews

## 2027-01-09, at af2f065
Two bugs were found. Both examples start in an empty folder, with this helper:
```sh
fix() { echo "stork,A1,2027-03-01T$1:00Z,$2,13" | midflight import hub; }
```

### Bug 1. A follower whose file is replaced or deleted loses every later message, without a word
```sh
midflight subscribe hub ann --species stork --area 50,10,55,15
midflight read hub ann --follow >> ann.jsonl &
fix 09:00 52; sleep 1
cp ann.jsonl new; mv new ann.jsonl    # Or sed -i, or gzip ann.jsonl.
fix 10:00 49; sleep 7
kill $!; midflight read hub ann >> ann.jsonl
midflight visits ann.jsonl
```
**Right:** the visit ends at 10:00, as `recount` says. Message 2 reaches Ann's file, or stays in her inbox, or she's told. She is to get every position (SPEC.md, and rules 1 and 7 of NOTES.md), and README.md offers a file as the safe place to read into.

**Seen:** the follower runs on and empties the inbox, and message 2 is in no file. `visits` prints `stork,A1,2027-03-01T09:00:00.000Z,` and exits with 0, so the bird seems never to have left. `status` says `up to date`. The loss shows only once a later message is read into the new file, and then she has to subscribe afresh. README.md warns of this only for mending a file after a power cut. A file that has no name from the start is allowed on purpose, in test/synced.py.

### Bug 2. A running importer doesn't refill an emptied inbox that another importer filled
```sh
midflight subscribe hub ann --species stork --area 50,10,55,15 --capacity 1
sleep 32 | midflight import hub &     # A station that's connected, and quiet.
fix 09:00 52; fix 10:00 49
rm hub/subscriptions/ann/inbox/*.json; sleep 30
midflight status hub
```
**Right:** message 2 arrives. NOTES.md says "A running importer resumes live delivery to an inbox that has been emptied", and it does so within a second if it filled the inbox itself.

**Seen:** `ann: BEHIND, 0 of 1 messages unread, 1 live position waiting`, until the station's input ends. The same happens if the station had delivered to that inbox before it was full. Nothing is lost, BEHIND stays, and `read` or `catch-up` delivers it, so this is minor.

### Gaps for the owner to decide
README.md or NOTES.md names or comes near each of these. All were tried.
- **A header that isn't recognized lets swapped columns in for good.** After `species,bird,time,x,y` or `Art,Vogel,Zeit,Länge,Breite`, the row `s,A,2027-03-01T09:00:00Z,13.1,52.4` is imported at latitude 13.1. So it is after `species,bird,time,lon,lat,`, with its extra comma. Only the header is rejected, and no command takes a position out again. Rule 10 reads as if this couldn't happen.
- **A bad row can pass for a header, and end a station's import.** `s,A,2027-03-01T08:00:00Z,interpolated,` does, since the word contains `lat`. So does `# tags on: stork, crane, kite, long-eared owl, osprey`. It's reported, but the good lines after it aren't read, however often the file is sent.
- **`visits` can't see that the last messages are missing.** It lists the visits as they stood before those, and exits with 0. If the last message in an inbox has been truncated to nothing, `read` removes it without a warning too.
- **A running importer follows a hub that's moved away.** After `cp -a hub copy; mv hub old; mv copy hub`, its later positions go to old/, and it reports success. hub/ lacks them and says `up to date`. README.md says to stop commands for copying a hub, but not for putting one back. If the old hub is deleted, the importer fails, as it should.
- **Importing into a hard-linked copy destroys the original.** Run `cp -al hub copy`, import one position into hub, and then another into copy. Both report success, but the first is gone, and `status` and `recount` say that hub's archive is damaged.
- **An older head.json, put back by itself, has the next import cut off the later positions.** In a hub with no subscription, nothing warns of it.
- **One researcher's terms can slow an importer to minutes.** Importing 1.44 million positions of 100 birds, 10 minutes apart, took 7 s with a subscription whose capacity is 100,000. With `--min-stay 30d --min-absence 7d` it took 25 s, and with `--message-size 100` too, 157 s. That size alone took 41 s, and `recount` takes under 1 s. README.md's times don't say that they depend on the message size.
- **Some broken subscriptions can't be ended.** If the inbox is replaced by a link to a folder elsewhere, `status` says BROKEN and an import warns, but `unsubscribe`, which README.md gives as the cure, fails too. Its error names the link.
- The 0,0 rows of an older hub are already the open question in NOTES.md. They weren't tried again.

### What was tried and held
- 119 rounds of three importers, two changing subscriptions and their readers at once, killed and suspended at random. They had late, repeated and tied positions, failed fixes, lengths, the 180th meridian and inboxes of one message. Each position came once, and `visits` and `recount` matched a separate model.
- 200,000 places with more than seven digits, against exact decimal rounding. Odd ways to write 0, the years 0 and 9999, leap seconds, offsets and odd names.
- Input from a named pipe, a slow pipe, a link, the hub's own archive and the program's own output. Closed, read-only and full outputs, a limit on file size, and `nohup`.
- A cut-off archive and subscription, links and stray files in a hub, a hub inside an inbox, a removed inbox and one held by a stuck process.
- A million positions of one bird, forwards, backwards and shuffled, of a million birds, and in one message. 501 subscriptions, and one to 1,000 species, which makes an import of 200,000 positions take 45 s.

Power cuts, a really full disk for the hub, and several users weren't tried.
