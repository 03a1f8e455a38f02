# Subscribing in Midflight
Midflight tells researchers when tagged birds enter or leave an area. Tracking stations import the birds' positions, and each researcher who has subscribed gets messages in a folder, called an *inbox*. You can subscribe, or change a subscription, while imports are running. Past and live positions join with no gap and no repeat, and a position that arrives late corrects the earlier notices.

It runs on Linux, and has no daemon. The commands work together through one shared folder, called the *hub*.

If you're in trouble, go to [When something goes wrong](#when-something-goes-wrong).

## Try it
Build the program with `stet release -o out/midflight`, and put out/ on your PATH. Then run this in an empty folder:
```sh
midflight import hub <<END
white stork,A1,2027-03-01T09:10:00Z,52.4,13.1
white stork,A1,2027-03-01T09:30:00Z,49.0,13.1
END
midflight subscribe hub ann --species "white stork" --area 50,10,55,15
echo "white stork,A1,2027-03-01T09:05:00Z,52.5,13.2" | midflight import hub
midflight read hub ann >> ann.jsonl
midflight visits ann.jsonl
```
A station imports two positions of a stork, and Ann subscribes to an area by its south, west, north and east edges. A third position arrives late, and shows that the stork was already there at 09:05. Ann reads her messages into a file, and the last command adds them up to the corrected visit:
```
species,bird,entered,left
white stork,A1,2027-03-01T09:05:00.000Z,2027-03-01T09:30:00.000Z
```

## Commands
| Command | What it does |
|-|-|
| `import HUB [FILE]` | Publishes lines of `species,bird,time,lat,lon` from a file or a pipe, and delivers them. Any number of imports can run at once. |
| `subscribe HUB NAME --species S… --area S,W,N,E` | Creates or changes a subscription, and fills in its history. |
| `read HUB NAME [--follow] [--pipe]` | Prints and removes messages until it's up to date. With `--follow`, it then waits for new ones. It needs `--pipe` to print to a pipe or a socket. |
| `visits [FILE…]` | Adds messages up to a list of visits, and fails if one is missing or incomplete. |
| `recount HUB NAME` | Calculates the same list afresh, from all the positions. |
| `status HUB` | Says whether each subscription is behind, and by how much. |
| `catch-up HUB NAME` | Delivers what's owed, after you've emptied an inbox by hand or a command was killed. |
| `unsubscribe HUB NAME` | Ends a subscription, and leaves its inbox as it is. |

The exit code is 1 for a failure or a rejected line, and 2 for a wrong command line or a refused pipe. It's 3 if `subscribe` or `catch-up` stops at a full inbox, or `status` finds one behind. Trouble with an inbox only makes `import` warn.

### A subscription's options
| Option | What it sets | Default |
|-|-|-|
| `--capacity N` | How many messages the inbox may hold | 1,000 |
| `--message-size N` | How many positions a message may hold | 1,000 |
| `--min-stay LENGTH` | How long a visit must last to count | 0 |
| `--min-absence LENGTH` | How long an absence must last to end a visit | 0 |

A change states all the terms again, so an option that you leave out goes back to its default. In `subscribe` and `recount`, only `--species` may be given twice, even with the same value. For two areas, make two subscriptions.

The two lengths are for birds that hop over the area's edge all day. A length is `0`, or a whole number followed by `s`, `m`, `h` or `d`, up to `3650d`.
- An *absence* is an unbroken run of positions outside the area. It counts if its last position is at least the minimum absence after its first.
- A *visit* begins at a position inside the area, and ends at the first position of the next absence that counts. It counts if its last position inside is at least the minimum stay after its first. One that doesn't count has no notices and no row.

You can try other lengths first, as in `midflight recount hub ann --min-stay 1h --min-absence 30m`, which changes nothing.

A notice comes with the positions that make it count, which may be long after the time that it names. The clock never matters, so a bird whose tag falls silent may never get its notice. The positions themselves don't wait, and a late one may make a visit count, join two, split one or undo one.

### Messages and the hub
A message is one line of JSON, and messages are numbered from 1. To apply one, take back the notices in `withdrawn`, and then add those in `notices`. This is the late position's message, with line breaks added:
```json
{"number":2,"via":"live","species":"white stork","area":"50,10,55,15",
 "withdrawn":[{"event":"entered","at":{"bird":"A1","time":"2027-03-01T09:10:00.000Z","lat":52.4000000,"lon":13.1000000}}],
 "notices":[{"event":"entered","at":{"bird":"A1","time":"2027-03-01T09:05:00.000Z","lat":52.5000000,"lon":13.2000000}}],
 "positions":[{"bird":"A1","time":"2027-03-01T09:05:00.000Z","lat":52.5000000,"lon":13.2000000}]}
```
`via` is `history` for positions from before the subscription was made or changed, which only the researcher's own commands deliver. It's `live` for later ones, which importers deliver too, and `revision` for the corrections after a change of terms. Lengths other than 0 follow the area, in seconds, as in `"min_stay":3600,"min_absence":1800`. A dropped species has no area and no lengths.

The hub holds these files:
```
positions.csv, head.json               the archive: every position, and how much of that file counts
subscriptions/ann/subscription.json    Ann's terms, and what she has had
subscriptions/ann/inbox/000000000001.json …
subscriptions/ann/inbox/BEHIND         there while the inbox is full, or is known to lack something
```
You may move or remove messages yourself. Leave the rest to the program, including the inbox's hidden files. Notices are provisional while BEHIND is there. A full inbox loses nothing, since what it's owed waits in the archive.

## What's proved, and what's only tested
In short, the path from positions to visits is proved, and so is the order of each command's critical steps. What the disk, the locks and simultaneous processes then do is only tested. `stet prove` checks the proofs, and `stet test --scripts` runs the tests.

### What's proved
**From positions to visits.** These hold for any imports, changes and deliveries, taken one at a time in any order. src/journey.stet proves them of the program's own code, in memory. A subscription is *owed* the positions that it hasn't had, and any revision that a change calls for.
- No position arrives twice, and none arrives that wasn't imported. Whenever something is owed, there's a message to send, and once nothing is, every position of a subscribed species has arrived.
- Each message goes by the current area and lengths. After it, a bird's notices are exactly those of its visits that count among the positions delivered so far, by the terms in its species' last message.
- Only a revision or a late position withdraws a notice. A position is late if it's from before one that you've had of the same bird.
- Once nothing is owed, `visits` finds every visit that counts and no other, as `recount` always does. The order of the list, and how often a row appears in it, are only tested.
- A saved subscription matches its own checksums, and goes on matching the archive as that grows.

**The order of steps.** These say only which steps come before which. That each step uses the right file, and that each check finds what it looks for, is only tested.
- An import checks the archive and the hub's place before it adds lines, and syncs them before they count. It adds none if it knew all the positions. It prints its totals only after it has published every batch, tried every subscription that it finds, and checked the hub's place again.
- An error from an inbox doesn't stop an import, though a panic would, and no try waits for an inbox's lock. That the importer at last gives up on a stuck inbox is only tested.
- A delivery, a change and `unsubscribe` each lock the subscription before they read it. A delivery compares it with its inbox and the archive before it shows a message, and a change does so before it's saved. That they keep the lock to the end is only tested.
- A message is written under a hidden name, then recorded as sent, and only then shown. Showing one that a crash left hidden is only tested.
- A message is sent only if the inbox has room, and BEHIND is put there before the message that fills it. BEHIND comes off only an inbox that has room and was owed nothing. Counting the messages that are already there is only tested.
- Without `--pipe`, `read` prints and removes nothing until it has seen that its output is neither a pipe nor a socket. It prints no message that's numbered above the subscription's last, if it could load that.
- `read` removes a message only after printing it. If /dev/stdout shows a file, it has also synced that, and checked that it hasn't lost its name.

**Bad input.**
- No command asks the archive to add a position at 0,0. A line that's read as 0,0 counts as one rejected line, and a line that's read as any other position is accepted. That the archive ends up with just the accepted lines is only tested.
- An import reads no line after one that it has found to be a header with other columns.
- `visits` takes in the messages once each, in order from number 1, and lists nothing if one is skipped or a line is broken. The only broken text that it passes over is cut-off starts of the message that comes next. That it accepts all of those is only tested.

### What's only tested
- Reading and printing text is only tested. That includes the command line, stations' lines and headers, rounding, finding the message in a line, warnings, exit codes, `status`, and that saved data reads back as it was written.
- That deliveries go on until nothing is owed is tested against a plain model, with generated imports, changes and deliveries.
- Noticing a broken subscription, and never taking a sound one for broken, is tested in src/broken.tests and src/faults.tests.
- Noticing a file or a hub that changes under a command is tested in src/archive.tests, src/station_file.tests, src/moved.tests, src/reader.tests and test/swapped.py.
- Recovery from interrupted reads is tested in src/interrupted.tests, which cuts messages at every byte, and in test/interrupted.py.
- Races, kills, power cuts and disk failures are simulated in src/faults.tests and src/reader.tests. test/midflight.py kills real processes, test/outputs.py reads into each kind of output, and test/synced.py follows a real read's system calls.
- test/large.py uses a million positions, and test/season.py checks that lengths at most double the time to deliver a season.

### What's checked as it runs
The program keeps checksums of the archive, of each subscription and the positions that it has had, of the messages that `visits` has seen, and of each block of a file that's being imported. It checks them before it relies on that data. A running importer checks the archive's again before it adds to it, if the file's size or times show an edit. The proofs rely on no position being in the archive twice. That's checked whenever the archive is read, and a command panics if it's false.

## When something goes wrong
### An import rejects a line
An import reports a bad line, imports the others and exits with 1.
- **A failed fix** is a line whose latitude and longitude are both 0 once rounded to seven places, which is what a tag reports when it can't see the satellites. It's always rejected, and has no part in any visit. If it's also bad in another way, it's reported once, for that. A line with only one 0 is a position, and an area may contain 0,0.
- **A last line with no newline** is rejected, from a file or a pipe, since it may be unfinished.
- **A header** is any line of five cells whose fourth or fifth contains `lat` or `lon`, in any case. `species,bird,time,lat,lon` is skipped, in any case. Any other counts as a rejected line and stops the import, which keeps the lines before it. A bad row or a comment can pass for one, as `s,A,2027-03-01T08:00:00Z,interpolated,` does, so take it out and import again.
- **A header that isn't recognized,** such as `species,bird,time,x,y`, is only a bad line. If its columns are swapped, the rows below it go in at the wrong places, for good.

### An import is cut short
Send the same input again, which repeats nothing. A pipe's lines are published within about 200 ms, and a signal or a reset connection can lose those that weren't yet. After a reset, the import exits with 1 and prints no totals.

An importer that's killed between publishing and delivering leaves no BEHIND in an inbox that has room. `status` shows what's owed, and the next import, `read` or `catch-up` delivers it.

### "the input changed while it was being imported"
An import takes a file as it was when it began, whether it's given by name or with `<`. It fails if a part that it hasn't reached is written over or cut off. The batches before that stay, and are whole lines of the old version. Run it again for the new one.

Have a station write a new file and `mv` it into place, which is safe, as adding to a file is. An import can't tell that a file was only half written when it began, and takes that for a shorter or a mixed version. Nor can it see a file beyond a pipe, or one that changes in just the same way during both of its readings.

### A read is cut short, or `visits` refuses a file
Run `read` again, and add to the same file or start a new one. `visits` passes over cut-off starts of a message if the whole message comes next, on the same line or at the start of the next file. It refuses any other broken line, and says where, as in `ann.jsonl, line 2`.

On some file systems, a power cut leaves zeros in the message that was being written. Nothing is lost, but the file has to be mended. First let a `read` add to it, which prints that message again. Then keep a copy, make sure that no `read` is writing, and look at the line that `visits` names. For line 2, run one of these:
```sh
LC_ALL=C sed -i '2s/.*{"number":/{"number":/' ann.jsonl   # if it ends with a whole message
sed -i 2d ann.jsonl                                       # otherwise
```
Afterwards, compare the visits with `recount`'s.

### Messages have been lost
To get everything again, **subscribe afresh**: unsubscribe, empty the inbox, subscribe, and read into a new file.
- Read straight into a file if you can, since `read` syncs that before it removes a message. With `--pipe`, a message counts as received once the pipe has taken it, so `read --pipe | head` loses messages.
- `visits` can't see that the last messages are missing, and `read` removes an emptied one without a warning. Compare with `recount` if in doubt.
- `read` doesn't sync a new file's folder. Unless the file system saves the name with the file, as ext4, XFS and Btrfs do, a power cut can lose the whole file.

### "the output file was deleted or replaced"
Once its file has been deleted or replaced, as by `sed -i`, `gzip` or `mv`, `read` removes no more messages, and exits with 1 at the next one. Run it again to go on. It keeps writing to a file that's only renamed, or that had no name when it started.

Stop `read` before you edit its file, or put a copy in its place, since the copy lacks the messages that came in between. It can't notice a file that's emptied or written over in place, as by `cp`, or one that's deleted on NFS, or what happens beyond a pipe.

### `status` says BROKEN
A broken subscription gets nothing new, and importers warn and go on. Use `recount` for its visits, and subscribe afresh. If its inbox has been replaced by a link, remove that first, or `unsubscribe` fails too.

| What it says | What happened |
|-|-|
| `subscription.json is damaged` | The file was edited or damaged. |
| `it doesn't match the archive` | The subscription has had positions that a restored archive lacks. |
| `its inbox has messages that it never sent` | A message is numbered above the last that was sent, as after a backup is unpacked over a hub. `read` leaves those in place. Empty the inbox when you unsubscribe, since `read` can't tell them apart after that. |

The checks are only against accidents. They don't show that a subscription's whole file was replaced by an older copy or somebody else's, or that all its checksums were taken out. Nor do they show a wrong message with a number that was really sent.

### Backing up and restoring a hub
Back up or restore a hub only as a whole, and copy it from a snapshot or while no command is running. **Before a restore, stop all commands and remove the old hub.** Whoever has read or moved messages since the backup must then subscribe afresh. Their files tell of positions that the hub no longer has, even though `status` says `up to date`.
- Never import into a hard-linked copy of a hub, as `cp -al` makes. That damages the original, and can cut off its later positions.
- Never put back an older head.json by itself. The next import cuts off all the positions that came after it.

### "the hub was moved or replaced"
An importer stops once the hub's path no longer leads to the folder in which it began. By its next batch or the end of its input, it exits with 1, without totals, so send the same input again. A follower stops likewise within about 5 s, though it first finishes loading the archive, refilling its inbox or waiting for a pipe.
- A batch that was already being written may still go to the old folder, and other commands may finish there.
- An import that ends between a hub's being copied and the copy's taking its place reports success, and the copy lacks its positions.
- Files that are swapped inside the folder don't count as a move. A relative path starts from the command's working folder, wherever that's moved to.

### Upgrading from an older build
Restart any command that's still running an older build. It may go on importing failed fixes, and take a subscription for damaged if that has a length or checksums. A subscription from before there were checksums is trusted until its next delivery or change, which adds them.

A hub keeps the 0,0 rows that an older build imported. They still count as positions, so they're delivered and cut visits, even for a new subscription. Don't delete them from positions.csv, which would damage the archive. To be rid of them, stop the importers and import the archive into a new hub, which rejects just those rows:
```sh
midflight import new-hub hub/positions.csv
```
Then subscribe there, read into a new file, and point the stations at the new hub.

## Limits
- Each command but `visits` holds the whole archive in memory, though `unsubscribe` seldom needs to. A million positions take about 135 MB and 0.2 s to load, and about a second to import.
- Delivering them takes about 2 s if each bird's came in order of time. In random order it takes about 9 s, and grows with the square of their number, to 2 minutes for four million.
- For each message, a bird's track is read as far back as the lengths reach. With 1.44 million positions of 100 birds, `--min-stay 2h --min-absence 1d` adds no time that shows. `30d` and `7d` add about 7 s, and lengths that span the whole season about 30 s. Smaller messages make all of these slower.
- There's no limit on capacity or message size. Importers deliver before they read on, so a large capacity with `--message-size 1` slows them to about 2,000 positions a second. A large enough inbox can fill the archive's disk, which stops them.
- Importers take turns at the archive, so one that's suspended as it writes holds up the others. A researcher's process never does.
