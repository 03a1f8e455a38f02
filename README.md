# Subscribing in Midflight
Tracking stations import bird positions, and researchers get notices in a folder when birds of their species enter or leave an area. You can subscribe, or change a subscription, while imports are running: past and live positions join with no gap and no repeat, and a late position corrects the notices. There's no daemon. Linux processes cooperate through one folder, the *hub*, by atomic renames, `flock` and `inotify`.

## Try it
Build it with `stet release -o out/midflight`, put out/ on your PATH, and in an empty folder run:
```sh
midflight import hub <<END
white stork,A1,2027-03-01T09:10:00Z,52.4,13.1
white stork,A1,2027-03-01T09:30:00Z,49.0,13.1
END
midflight subscribe hub ann --species "white stork" --area 50,10,55,15
echo "white stork,A1,2027-03-01T09:05:00Z,52.5,13.2" | midflight import hub   # This one is late.
midflight status hub
midflight read hub ann >> ann.jsonl
midflight visits ann.jsonl
```
The last command prints the corrected visit, and so would `midflight recount hub ann`:
```
species,bird,entered,left
white stork,A1,2027-03-01T09:05:00.000Z,2027-03-01T09:30:00.000Z
```

## Commands
| Command | What it does |
|-|-|
| `import HUB [FILE]` | Publishes lines of `species,bird,time,lat,lon` from a file or a pipe, and delivers them. Run any number at once. After a crash, send the same input again |
| `subscribe HUB NAME --species S… --area S,W,N,E` | Creates or changes a subscription, and fills in its history. `--capacity` is how many messages the inbox may hold, and `--message-size` how many positions each may have. Both are 1,000 unless given |
| `read HUB NAME [--follow]` | Prints and removes messages, fetching more until it's up to date. `--follow` then waits for new ones |
| `catch-up HUB NAME` | Delivers what's owed, after you've emptied an inbox by hand or a command was killed |
| `status HUB` | Says whether each subscription is behind, and by how much |
| `visits [FILE…]` | Adds messages up to a list of visits, and fails if one is missing or incomplete |
| `recount HUB NAME` | Calculates that list afresh, from all the positions |
| `unsubscribe HUB NAME` | Ends a subscription, and leaves its inbox as it is |

The exit code is 1 for a failure or a rejected line, and 2 for a wrong command line. It's 3 if `subscribe` or `catch-up` stops at a full inbox, or `status` finds one behind. Trouble with an inbox only makes `import` warn.

If a `read` is stopped as it writes, run it again and add to the same file, or start a new one. `visits` passes over any cut-off starts of a message when the whole of that message comes next, on the same line or at the start of the next file. It refuses any other broken line. Read straight into a file if you can, since `read` syncs that before it removes a message, and can't do so for a pipe.

## The hub
```
positions.csv, head.json               every position, and how much of that file counts
subscriptions/ann/subscription.json    Ann's terms, and what she has had
subscriptions/ann/inbox/000000000001.json …
subscriptions/ann/inbox/BEHIND         there while the inbox is full, or is known to lack something
```
You may move or remove messages yourself. Leave the rest to the program, including the inbox's hidden files, and back up or restore a hub only as a whole.

A message is one line of JSON, and messages are numbered from 1. `via` is `history`, `live`, or `revision` for the corrections after a change of terms. Take back the notices in `withdrawn`, and then add those in `notices`. This is the late position's message, with line breaks added:
```json
{"number":2,"via":"live","species":"white stork","area":"50,10,55,15",
 "withdrawn":[{"event":"entered","at":{"bird":"A1","time":"2027-03-01T09:10:00.000Z","lat":52.4000000,"lon":13.1000000}}],
 "notices":[{"event":"entered","at":{"bird":"A1","time":"2027-03-01T09:05:00.000Z","lat":52.5000000,"lon":13.2000000}}],
 "positions":[{"bird":"A1","time":"2027-03-01T09:05:00.000Z","lat":52.5000000,"lon":13.2000000}]}
```
A subscription's *boundary* is the end of the archive when it's made or changed. Importers deliver what comes after that, and the researcher's own commands what came before. Notices are provisional while BEHIND is there. A full inbox loses nothing, since what it's owed waits in the archive.

Each command but `visits` and `unsubscribe` holds the whole archive in memory. A million positions take about 130 MB and 0.2 s to load, and about a second to import.

## What's proved
- A subscription never picks a position that it has already had, and counts none as delivered but those that it picked. Changing its terms makes it neither skip nor repeat one.
- What it's owed never comes to nothing while it lacks a position of one of its species.
- Given the stretch of a bird's track that has changed, the corrections are exactly the crossings that differ, each once. Finding that stretch, keeping tracks in order and deciding what's inside an area are only tested.
- Sending a message writes it first, then records it as sent, and only then shows it. `read` removes a message only after printing it and, if that was to a file, syncing the file.
- A message is sent only if the inbox, as it was listed in that turn, has room for it, and BEHIND is put there before the message that fills it. BEHIND comes off only an inbox that has room and was owed nothing.
- An importer tries every subscription that it lists, never blocks on an inbox's lock, and isn't stopped by an error from one.
- `visits` takes in each message number once and in order, and skips none. It lists nothing after a gap, a broken line or a cut-off start that's never completed.
- Given some text and the message that follows it, the text counts as cut-off starts exactly when it can be divided into starts of that message. Finding that message, and carrying a cut-off start from one file to the next, are only tested.

## What's only tested
- That interrupted reads and a finished one give the right visits, and that other broken lines are refused. src/interrupted.tests cuts messages at every byte, and test/interrupted.py stops real reads.
- That messages hold the positions that were picked, and that their notices add up to the same visits as a fresh calculation. Generated imports, changes and deliveries are compared with a plain model.
- All that involves several processes or the disk, including that a full inbox is marked and stops nobody. src/faults.tests races and suspends commands, and tries kills, power cuts and disk failures at their file operations. test/midflight.py kills real processes, and test/large.py uses a million positions.

The archive's checksum is checked at run time, whenever it's read.
