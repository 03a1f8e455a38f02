# Subscribing in Midflight
Tracking stations import bird positions, and researchers get notices in a folder when birds of their species enter or leave an area. You can subscribe, or change a subscription, while imports are running: past and live positions join with no gap and no repeat, and a late position corrects the notices. There's no daemon. Linux processes cooperate through one folder, the *hub*, by atomic renames, `flock` and `inotify`.

## Try it
Build it with `stet release -o out/midflight`, put out/ on your PATH, and in an empty folder run:
```sh
midflight import hub <<END
white stork,A1,2027-03-01T09:10:00Z,52.4,13.1
white stork,A1,2027-03-01T09:30:00Z,49.0,13.1
END
midflight subscribe hub ann --species "white stork" --area 50,10,55,15
echo "white stork,A1,2027-03-01T09:05:00Z,52.5,13.2" | midflight import hub   # This one is late.
midflight status hub
midflight read hub ann >> ann.jsonl
midflight visits ann.jsonl
```
The last command prints the corrected visit, and so would `midflight recount hub ann`:
```
species,bird,entered,left
white stork,A1,2027-03-01T09:05:00.000Z,2027-03-01T09:30:00.000Z
```

## Real visits
A bird near the area's edge hops over it all day. Two options of `subscribe` say how long a stay and an absence must be:
- `--min-absence LENGTH`: an absence is an unbroken run of positions outside the area. It counts if its last position is at least this long after its first. A visit goes on through any absence that doesn't count, and ends at the first position of the next one that does.
- `--min-stay LENGTH`: a visit counts if its last position inside is at least this long after its first. One that doesn't has no notices and no row.

A length is `0`, or a whole number followed by `s`, `m`, `h` or `d`, up to `3650d`. Each is 0 unless given, also in a change. `recount` takes both options too, and uses them in place of the subscription's for that run, so you can compare first:
```sh
midflight import hub <<END
white stork,B2,2027-03-02T08:00:00Z,52,13
white stork,B2,2027-03-02T08:20:00Z,49,13
white stork,B2,2027-03-02T09:00:00Z,52,13
white stork,B2,2027-03-02T10:00:00Z,49,13
white stork,B2,2027-03-02T10:30:00Z,49,13
END
midflight recount hub ann --min-stay 1h --min-absence 30m
midflight subscribe hub ann --species "white stork" --area 50,10,55,15 --min-stay 1h --min-absence 30m
```
B2's hop at 08:20 no longer cuts its visit in two, and A1's visit above is too short:
```
species,bird,entered,left
white stork,B2,2027-03-02T08:00:00.000Z,2027-03-02T10:00:00.000Z
```
**A notice waits for its evidence.** It comes in the message whose positions make it count, which may be long after the position that it names. Live, B2's `entered` at 08:00 would come with its position of 09:00, and its `left` at 10:00 with that of 10:30. Only the positions' times matter, never the clock, so a bird whose tag falls silent may never get its notice. The positions themselves don't wait. A late one may make a visit count, join two, split one or undo one. Changing a length corrects the notices with one revision for each species, as a new area does.

## Failed fixes
A tag that can't see the satellites reports 0,0. A line is a *failed fix* if its latitude and longitude are both 0 once rounded to seven places, so `0.000`, `-0`, `"0"` and `0.00000004` all count as 0. `import` rejects it like any other bad line, imports the rest and exits with 1:
```
midflight: line 2: 0,0 is a failed fix, not a position
```
It never reaches the hub, so it isn't delivered and has no part in any notice or visit. There's no option for this. A line that's also bad in another way is reported once, for that. A line with only one 0 is a position, and so is `0.0000001,0`. An area may contain 0,0, or have a corner there.

**A hub keeps the 0,0 rows that an older build imported.** They still count as positions, so they're delivered and cut visits, even for a new subscription. Don't delete them from positions.csv, which would damage the archive. To be rid of them, stop the importers and import the archive into a new hub, which rejects just those rows:
```sh
midflight import new-hub hub/positions.csv
```
Then subscribe there, read into a new file, and point the stations at the new hub.

## Commands
| Command | What it does |
|-|-|
| `import HUB [FILE]` | Publishes lines of `species,bird,time,lat,lon` from a file or a pipe, and delivers them. Run any number at once. After a crash, send the same input again |
| `subscribe HUB NAME --species S… --area S,W,N,E` | Creates or changes a subscription, and fills in its history. `--capacity` is how many messages the inbox may hold, and `--message-size` how many positions each may have. Both are 1,000 unless given. `--min-stay` and `--min-absence` are described above |
| `read HUB NAME [--follow] [--pipe]` | Prints and removes messages, fetching more until it's up to date. `--follow` then waits for new ones. It refuses to print to a pipe or a socket without `--pipe` |
| `catch-up HUB NAME` | Delivers what's owed, after you've emptied an inbox by hand or a command was killed |
| `status HUB` | Says whether each subscription is behind, and by how much |
| `visits [FILE…]` | Adds messages up to a list of visits, and fails if one is missing or incomplete |
| `recount HUB NAME` | Calculates that list afresh, from all the positions. `--min-stay` and `--min-absence` try other lengths |
| `unsubscribe HUB NAME` | Ends a subscription, and leaves its inbox as it is |

In `subscribe` and `recount`, giving any option but `--species` twice is a wrong command line, even with the same value. For two areas, make two subscriptions.

The exit code is 1 for a failure or a rejected line, and 2 for a wrong command line or a refused pipe. It's 3 if `subscribe` or `catch-up` stops at a full inbox, or `status` finds one behind. Trouble with an inbox only makes `import` warn.

A header is any line of five cells whose fourth or fifth contains `lat` or `lon`, in any case. `import` skips `species,bird,time,lat,lon`, in any case. Any other header counts as a rejected line and stops the import. The lines before it are imported and delivered, and those after it aren't read. A last line that has no newline is rejected, from a file or a pipe, since it may be unfinished.

If a `read` is stopped as it writes, run it again and add to the same file, or start a new one. `visits` passes over any cut-off starts of a message when the whole of that message comes next, on the same line or at the start of the next file. It refuses any other broken line, and says where, as in `ann.jsonl, line 2` or `standard input, line 2`. Read straight into a file if you can, since `read` syncs that before it removes a message. With `--pipe`, a message counts as received once the pipe has taken it, so `read --pipe | head` loses messages. To get everything again, unsubscribe, empty the inbox, subscribe and read into a new file.

To mend a file in which a power cut left zeros, first let a `read` add to it, which prints that message again. Then look at the line that `visits` names. If it ends with a whole message, delete all that comes before its last `{"number":`, and otherwise delete the line. For line 2, those are:
```sh
LC_ALL=C sed -i '2s/.*{"number":/{"number":/' ann.jsonl
sed -i 2d ann.jsonl
```
Don't do this while a `read` is writing to the file. Keep a copy, and compare the visits with `recount`'s.

## The hub
```
positions.csv, head.json               every position, and how much of that file counts
subscriptions/ann/subscription.json    Ann's terms, and what she has had
subscriptions/ann/inbox/000000000001.json …
subscriptions/ann/inbox/BEHIND         there while the inbox is full, or is known to lack something
```
You may move or remove messages yourself. Leave the rest to the program, including the inbox's hidden files. Back up or restore a hub only as a whole, and copy it from a snapshot or while no command is running. **Before a restore, stop all commands and remove the old hub.** Whoever has read since the backup must then subscribe afresh, into a new file: unsubscribe, empty the inbox, and subscribe again. If a subscription has had positions that a restored archive lacks, `status` prints `ann: BROKEN, it doesn't match the archive`. A changed value in subscription.json is reported as damage. A broken subscription gets nothing new, and importers warn and go on. Use `recount` for its visits, and `unsubscribe` to start again.

A message is one line of JSON, and messages are numbered from 1. `via` is `history`, `live`, or `revision` for the corrections after a change of terms. The lengths that it was judged by follow the area, in seconds, as in `"min_stay":3600,"min_absence":1800`. One that's 0 is left out, and a dropped species has neither. Take back the notices in `withdrawn`, and then add those in `notices`. This is the late position's message, with line breaks added:
```json
{"number":2,"via":"live","species":"white stork","area":"50,10,55,15",
 "withdrawn":[{"event":"entered","at":{"bird":"A1","time":"2027-03-01T09:10:00.000Z","lat":52.4000000,"lon":13.1000000}}],
 "notices":[{"event":"entered","at":{"bird":"A1","time":"2027-03-01T09:05:00.000Z","lat":52.5000000,"lon":13.2000000}}],
 "positions":[{"bird":"A1","time":"2027-03-01T09:05:00.000Z","lat":52.5000000,"lon":13.2000000}]}
```
A subscription's *boundary* is the end of the archive when it's made or changed. Importers deliver what comes after that, and the researcher's own commands what came before. Notices are provisional while BEHIND is there. A full inbox loses nothing, since what it's owed waits in the archive.

## When something is swapped under a command
**The file that `read` writes to.** Once that has been deleted or replaced, as by `sed -i`, `gzip` or `mv` onto it, `read` removes no more messages. At the next one it says `the output file was deleted or replaced`, and exits with 1. Run it again to go on. It goes on writing to a file that's only renamed, or that had no name when it started.
- It can't notice a file that's emptied or written over in place, as by `cp` onto it, or what happens beyond a pipe. NFS only renames an open file that you delete, so that isn't noticed either.
- If you copy the file and later put the copy in its place, the messages that came in between are lost. So stop `read` first.

**The file that `import` reads,** by name or with `<`. An import takes the file as it was when it began. If a part that it hasn't reached is written over or cut off, it says `the input changed while it was being imported`, and exits with 1. The batches before that stay, and are whole lines of the old version. Run it again for the new one. A file that's only added to, or is replaced by `mv`, is imported as it was.
- It can't tell that a file was only half written when it began. It takes that for a shorter version, or if the writer didn't empty it first, for a mixed one. So have a station write a new file, and `mv` it into place.
- It can't see a file beyond a pipe, as in `cat station.csv | midflight import hub`.
- It reads the file twice and compares a CRC-64 of each megabyte, so it would miss a file that changed in just the same way during both readings.

**A backup that's unpacked over a hub** leaves the later messages in the inboxes. While an inbox shows a message that's numbered above the last that its subscription has sent, `status` prints `ann: BROKEN, its inbox has messages that it never sent`. It's then like any broken subscription, except that `read` leaves those messages unprinted and in place. Empty the inbox when you unsubscribe, since `read` can't tell them apart after that.
- It can't notice later messages that have already been read or moved away. Then `status` says `up to date`, while the researcher's file tells of positions that the hub no longer has. The same goes for a proper restore.
- It goes only by the files' numbers, so it misses a wrong message with a number that was really sent.

**The hub itself.** Once its path no longer leads to the folder in which an importer began, that publishes no further batch. By its next batch or the end of its input, it says `the hub was moved or replaced`, and exits with 1, without totals. Send the same input again. A follower stops likewise within about 5 s, though it first finishes loading the archive, refilling its inbox or waiting for a pipe to take a message.
- A batch that was already being written may still go to the old folder. The import then fails all the same.
- An import that ends between a hub's being copied and the copy's taking its place reports success, and the copy lacks its positions.
- Only the folder counts, so this doesn't notice files that are swapped inside it. A relative path starts from the command's working folder, wherever that's moved to.
- Other commands don't look, and may finish in the old folder.

## Other ways to lose positions
- Never import into a hard-linked copy of a hub, as `cp -al` makes. That damages the original, and can cut off its later positions.
- Never put back an older head.json by itself. The next import cuts off all the positions that came after it.
- If a station's connection is reset, the lines of its last 200 ms may be lost. The import exits with 1 and prints no totals, so send them again.
- A bad row or a comment can pass for a header, as `s,A,2027-03-01T08:00:00Z,interpolated,` does. The lines after it aren't imported until it's taken out.
- A header that isn't recognized, such as `species,bird,time,x,y`, is only a bad line. If its columns are swapped, the rows below go in at the wrong places, for good.
- `visits` can't see that the last messages are missing, and `read` removes an emptied one without a warning. Compare with `recount` if in doubt.

## Limits
- Each command but `visits` holds the whole archive in memory, though `unsubscribe` seldom needs to. A million positions take about 135 MB and 0.2 s to load, and about a second to import.
- Delivering them takes about 2 s if each bird's came in order of time. If they came in random order it takes about 9 s, and grows with the square of their number, to 2 minutes for four million.
- For each message, a bird's track is read as far back as the lengths reach. With 1.44 million positions of 100 birds, `--min-stay 2h --min-absence 1d` adds no time that shows. `30d` and `7d` add about 7 s, and lengths that span the whole season about 30 s.
- An older build of this program takes a subscription that has a length for damaged, so restart any that's still running before you set one.
- An older build also goes on importing failed fixes, so restart any importer that's still running.
- A subscription that was saved before there were checksums is trusted until its next delivery or change. After that, an older build of this program takes it for damaged, so restart any that's still running.
- The checksums are against accidents. They don't show that a subscription's whole file was replaced by an older copy or by somebody else's, or that all of them were taken out of it.
- There's no limit on capacity or message size. Importers deliver before they read on, so a large capacity with `--message-size 1` slows them to about 2,000 positions a second. A large enough inbox can fill the archive's disk, which stops them.
- A pipe's lines are published within about 200 ms. A signal ends an importer at once, and loses those that weren't yet.
- An importer that's killed between publishing and delivering leaves no BEHIND in an inbox that has room. `status` shows what's owed, and the next import, `read` or `catch-up` delivers it.
- Importers take turns at the archive, so one that's suspended as it writes holds up the others. A researcher's process never does.
- `read` doesn't sync a new output file's folder. It relies on the file system to save the name with the file, as ext4, XFS and Btrfs do. On one that doesn't, a power cut can lose the whole file.
- On some file systems, a power cut leaves zeros in the message that `read` was writing. Nothing is lost, but `visits` refuses the file until it's mended, as "Commands" says.

## What's proved
A subscription is *owed* the positions that it hasn't had yet, and any revision that a change calls for.

**From the positions to the visits.** These hold for any imports, changes and deliveries, taken one at a time in any order. src/journey.stet proves them of the program's own code, but in memory: files, and processes that run at once, are only tested.
- No position arrives twice, and none that wasn't imported. Once nothing is owed, every position of a subscribed species has arrived.
- Whenever something is owed, there's a message to send. It holds exactly the positions that are then recorded as delivered.
- After each message, a bird's notices are exactly those of its visits that count among the positions delivered so far, by the area and the lengths in its species' last message. No message contradicts those before it.
- Each message goes by the subscription's current area and lengths. A species whose notices still go by earlier ones is owed a revision.
- A notice is withdrawn only by a revision or a late position, which is one from before a position that you've had of the same bird.
- Once nothing is owed, `visits` finds in all the messages every visit that counts and no other, as `recount` always does. That includes what's inside an area, what's long enough, and the order of a bird's positions. The order of the list, and how often a row appears in it, are only tested.
- Whenever a subscription is saved, it matches its own checksums, and goes on matching the archive as that grows.

**Failed fixes.** No command asks the archive to add a position at 0,0. A line that's read as 0,0 counts as one rejected line, and a line that's read as any other position is accepted. Reading and rounding the numbers, the warning and the exit code are only tested. So is that the archive ends up with every accepted line and no other. The 0,0 rows that an older build imported still count.

**The order of one command's steps.** These say only which steps come before which. That each step uses the right file, and what the disk and the locks then do, is only tested.

When importing:
- An import prints its totals only after it has published every batch of positions that it got from its input, and has since checked that the hub is still in its place. It also checks that before it changes positions.csv, once it has its turn. That the check notices a move is only tested.
- It checks positions.csv before it adds to it, syncs new lines before head.json counts them, and adds none if it already knew all the positions. That the check finds damage is only tested.
- It reads no line after one that it has found to be a header with other columns. Recognizing such a header is only tested.
- After its last batch, it tries to deliver to every subscription that it finds. An error from an inbox doesn't stop it, though a panic would.
- No try waits for an inbox that another process holds. Once its input has ended, the importer does keep trying such an inbox, and that it gives up on a stuck one is only tested.

When delivering:
- A subscription is compared with the archive and its inbox before a delivery shows any message, and before a change is saved. The archive is read after the subscription for that. It's refused if a listed message is numbered above its last, unless its file is found to have been replaced meanwhile. Finding that out is only tested.
- A delivery, a change and `unsubscribe` each lock the subscription before they read its file. That they keep the lock to the end is only tested.
- A message is first written under a hidden name, then recorded as sent, and only then shown, all before the next one is begun. Showing one that a crash left hidden is only tested.
- A message is sent only if the inbox has room for it, and BEHIND is put there before the message that fills it. BEHIND comes off only an inbox that has room and was owed nothing. Counting the messages that are already there is only tested.

When reading:
- Without `--pipe`, `read` prints and removes nothing until it has seen that its output is neither a pipe nor a socket.
- `read` prints no message that's numbered above the subscription's last, if it could load that.
- `read` removes a message only after printing it and, if /dev/stdout shows that it went to a file, syncing. If the file had a name at the start, it has also checked since printing that it still has. That the check tells a deleted or replaced file from a renamed one is only tested.

**Adding up messages.** Dividing the input into lines, finding the message in one, and saying where a refused one is, are only tested.
- `visits` takes in the messages once each, in order from number 1. It lists nothing if one is skipped or a line is broken. It can't tell that the last messages are missing, and then lists the visits as they stood before those.
- The only broken text that it passes over is cut-off starts of the message that comes next. The check for those is exact, but that `visits` accepts all that pass it is only tested.

## What's only tested
- That a station's lines and the command line are understood, including its lengths and which of them `recount` uses, and that the visits are printed as they were found.
- That positions, messages and subscriptions read back as they were written, so that every process gives a position the same number.
- That failed fixes in the input change no message or visit, and that a hub which already has one stays sound. src/failed_fixes.tests compares drawn inputs with the same ones cleaned by hand.
- That deliveries go on until nothing is owed, and what `status` prints. Generated imports, changes and deliveries are compared with a plain model.
- That lengths at most double the time to deliver a season. test/season.py compares the processor's time for 1.44 million positions.
- That a subscription is noticed if it's altered or doesn't match the archive. src/broken.tests changes each digit and letter of one, and compares drawn restores with a plain model.
- That an import takes one version of a file, that a follower stops when its hub is moved, and that a sound subscription isn't called broken. src/feed.tests, src/moved.tests and src/faults.tests make their changes at each file operation of a command. test/swapped.py swaps files and hubs under real ones.
- That a running importer notices an edit to the archive, and that no `read` mixes an ended subscription's messages with a new one's.
- That interrupted reads and a finished one give the right visits. src/interrupted.tests cuts messages at every byte, and test/interrupted.py stops real reads.
- All that involves several processes or the disk. src/faults.tests races and suspends commands, and tries kills, power cuts and disk failures at their file operations. src/reader.tests cuts the power during a read into a file, and test/synced.py follows a real one's system calls. test/outputs.py reads into each kind of output. test/midflight.py kills real processes, and test/large.py uses a million positions.

## What's checked at run time
- The archive's checksum, whenever it's read, and again before an importer adds to it if the file's size or times show an edit.
- That no position is in the archive twice, whenever it's read. The proofs rely on this, and a command panics if it's false.
- That a subscription's file is consistent and has no changed value, by its CRC-32, and that it belongs with the archive, by a CRC-32 of each species' positions.
- That a repeated message matches the first, by its CRC-32.
- That each block of an imported file is as it was when the import began, by its CRC-64.
