# Notes

## Open questions about the spec
None.

## Rules that must always hold
1. I get every position of my species exactly once, whenever I subscribed and whatever I changed since.
2. After each message, the notices that stand are exactly those of the visits that count among the positions delivered so far. So once I've had them all, my notices add up to the visits that a fresh calculation gives, in whatever order the positions came and whatever I changed.
3. Somebody's full, broken or busy inbox never stops my import, or another researcher's deliveries.
4. My inbox never holds more than I allowed, and when it's full I can see that it has fallen behind.
5. An import that has reported success put its positions in the hub that I named, and is never lost. Importing the same positions again adds nothing.
6. Killing any process, or cutting the power, breaks none of these.
7. A position that comes after all that I've had of its bird never withdraws a notice.
8. Every imported position is a whole line that a station sent, and none comes from after a header that names other columns. An import of a file succeeds only if it has read all of one version.
9. No import adds a failed fix to a hub, however its zeros are written, and no other line is rejected as one.
10. A subscription that has been altered, or doesn't belong with the archive or with its inbox, is reported and gets nothing. A sound one is never called broken, whatever was killed or was running at the time.
11. An ended subscription stays ended, and no message arrives once `unsubscribe` has returned.
12. `read` never gives a message to a pipe unless I asked for that, and never removes one that it wrote to a file which had already lost its name.
13. Wherever my `read` is stopped as it writes, and however often, adding a finished read to what it wrote gives the same visits as a fresh calculation. That excludes zeros that a power cut left in the file.
14. `visits` never lists visits from an account in which it can see that a message is missing or incomplete.

## Other rules that a user would notice
Importing:
- A position is the same as another if its species, bird, time and place all are. Names are compared exactly, including their case.
- Times are RFC 3339, kept to the microsecond. Degrees are rounded to seven places, and a half goes to the even digit, so `0.00000005` is 0 and `0.00000006` isn't.
- A name can't be empty, or have a comma, a quote or a control character. A subscription's name is letters, digits, - and _.
- An import skips blank lines.
- A header's cells may be quoted or have spaces around them, like any line's. One that isn't valid UTF-8 or CSV still stops the import, and in the second case its cells are whatever its commas divide.
- A failed fix is never "already known", even if an older build put the same one in the hub.
- An import that finds its file changed prints no totals.
- An import fails if its standard input is a file that has been partly read or is open for writing too, and it may not open that file itself.

Visits:
- Each tagged bird has visits of its own.
- If a bird has two positions at the same time, both are kept, and the more southern, or else the more western, counts as the earlier. So the order of imports never matters.
- An area includes its edges. If its west is greater than its east, it spans the 180th meridian.
- Nothing is interpolated, silence never ends a visit, and a lone position has no length.
- A length has only digits before its one unit, and the limit is the same in any unit. So `0s` and `05m` are lengths, and `00`, `+5m`, `1H` and `1h30m` aren't.

Subscribing and delivering:
- Every position of a subscribed species matches, inside the area or not, since only a position outside it shows that a bird has left.
- Dropping a species withdraws its notices. Taking it up again gives those of the current area and lengths, and delivers only the positions that it missed.
- A revision is one message for each species, however many notices it corrects, even none, and however many of the area and the lengths changed.
- A species gets no revision in the change that first adds it, nor for a change that's taken back before its revision was sent. A dropped species gets none for a new length.
- Lowering the capacity removes no message, so the inbox can be over it until it's read.
- A running importer resumes live delivery to an inbox that has been emptied. While its input is quiet, it need refill only an inbox that it found full itself.
- When its input has ended, an importer waits for an inbox that another process holds, but only until that has sent nothing for 5 s. It then marks the inbox BEHIND.
- A new subscription is refused while an ended one's messages are still in the inbox, or its `read` is still running. A follower notices the end within 5 s, and exits with 1.

Reading:
- An inbox has one `read` at a time. One that's killed may print its last message again on the next run, and `visits` passes over such a copy.
- If `read` can't open or sync its output file, it fails, and the message stays.
- Where there's no /dev/stdout, as in a bare chroot, `read` can't tell a file from a pipe. There it needs `--pipe` for anything but a terminal, and syncs nothing.
- An output file counts as deleted or replaced even if it has another hard link.
- An empty file, or one that has only more cut-off starts, may come between a cut-off start and its message, but a newline may not. `visits` never puts a message together from parts in two files.
- If a file's broken end isn't completed by the message that comes next, `visits` names that end, and not the message. It names no line when entries and departures don't alternate, since that only shows in the whole account.
- A whole message at the end of a file counts without its newline, whatever comes next.

Damage:
- A damaged archive or subscription file is reported, and never saved over. Nor is a subscription that doesn't match the archive, so `subscribe` refuses it.
- A subscription matches if the archive still begins with the positions that it has had or is owed as history, in the same order, for each species that it has ever followed. Other species don't matter, and importing the lost positions again in their first order makes it sound again.
- A subscription whose inbox has messages that it never sent is reported for those, even if it doesn't match the archive either. They no longer count against it once they're removed.
- `recount` works for a damaged subscription if its file can still be read and its terms are unchanged. Otherwise it reports the damage, since it can't know what to count.
- `read` prints what's already in a broken subscription's inbox, except messages that it never sent, and then fails. It can't tell which those are once the subscription is ended or damaged, and then prints them all. It prints none if the system won't let it read subscription.json.
- If a crash left a broken subscription's last message hidden, it stays hidden, even through `unsubscribe`.
- A hub that's deleted counts as moved. One that's put back before a command next looks doesn't.
- Everyone who uses a hub is trusted, and has to be able to write in it. Files follow the umask.
