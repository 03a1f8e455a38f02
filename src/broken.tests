// Subscriptions that can't be trusted. Each has to be reported and get nothing, whichever command
// meets it, and no sound one may be taken for such.
import json
import server/scenarios {
  CommandResult, main_host, read_file, remove_file, run_command, write_file,
}
import ./samples { Region, Sample, Species, model_visits }
import ./scenes {
  arrival, as_if_sent, inbox_files, message_path, no_visits, ok, stork_at, stork_visit,
  subscribe_ann, subscribe_bo, subscription_path, succeed, with_flight, with_tool,
}

with scenarios

const head_path = "hub/head.json"

fn publish(samples: [Sample]) {
  _ = succeed("import hub", samples.map(sample => "{sample.position().line()}\n").join(""))
}

fn subscribe(all_species: [Species]) -> Text {
  options = all_species.map(species => "--species {species}").join(" ")
  "subscribe hub ann {options} --area {Region.wetland.box} --message-size 2"
}

// Ann's subscription and messages, by their paths.
fn anns_files() -> List<(Text, Text?)> {
  paths = main_host().edit_disk(disk => disk.files.keys()).sorted()
  paths
    .filter(path => path.starts_with("hub/subscriptions/ann/") and not path.ends_with("BEHIND"))
    .map(path => (path, read_file(path)))
}

// Every command that could deliver to Ann has to give this reason, and change nothing of hers.
fn expect_broken(why: Str) {
  before = anns_files()
  for command in [subscribe([:stork]), "catch-up hub ann", "read hub ann --pipe", "import hub"] {
    outcome = run_command(command)
    expect outcome.exit_code == if command == "import hub" { 0 } else { 1 }
    expect outcome.stderr.contains(why)
    expect anns_files() == before
  }

  status = run_command("status hub")
  expect status.exit_code == 1 and status.stdout.starts_with("ann: BROKEN, {why}")
}

const stork = "white stork,A1,2027-03-01T09:10:00.000Z,52.4,13.1\n"

// Ann has had `stork`. The first was saved before there were checksums.
const unsealed = `{"terms":{"species":["white stork"],"area":"50,10,55,15","capacity":1000,`
  + `"message_size":1000},"sent":1,"views":{"white stork":{"area":"50,10,55,15",`
  + `"progress":{"next_live":1,"owed_history":[]}}}}`

const sealed = unsealed[..unsealed.size - 1]
  + `,"position_checksums":{"white stork":2293280533}`
  + `,"terms_checksum":2142124098,"checksum":92156431}`

// Makes a hub with this line in its archive, and this file as Ann's.
fn make_hub(line: Str, saved: Str) {
  _ = succeed(subscribe([:stork]))
  _ = succeed("import hub", line)
  write_file(subscription_path, saved)
}

test "a broken subscription stops neither the importer nor another inbox" {
  with_flight(() => {
    _ = ok(subscribe_ann)
    _ = ok(subscribe_bo)
    write_file(subscription_path, "[]")
    outcome = run_command("import hub late")
    expect outcome.exit_code == 0
    expect outcome.stderr.starts_with(
      "midflight: can't deliver to ann: subscription.json is damaged"
    )
    expect inbox_files("ann") == "BEHIND" and inbox_files("bo") == "1.json"

    status = run_command("status hub")
    expect status.exit_code == 1 and status.stdout.starts_with("ann: BROKEN, subscription.json is")
    expect status.stdout.ends_with("\nbo: up to date, 1 of 1000 messages unread\n")
  })
}

test "a subscription that has run out of numbers stops neither the importer nor another inbox" {
  with_flight(() => {
    _ = ok(subscribe_ann)
    _ = ok(subscribe_bo)
    write_file(subscription_path, as_if_sent(read_file(subscription_path) else "", 1 << 56))
    expect run_command("import hub late") == CommandResult {
      stdout: "1 imported, 0 already known, 0 rejected\n",
      stderr: "midflight: can't deliver to ann: its messages have run out of numbers\n",
    }

    expect inbox_files("ann") == "BEHIND" and inbox_files("bo") == "1.json"
  })
}

test "a damaged subscription isn't saved over, but can be ended" {
  with_flight(() => {
    _ = ok(subscribe_ann)
    write_file(subscription_path, "[]")
    expect run_command(subscribe_ann).exit_code == 1
    _ = ok("unsubscribe hub ann")
    expect ok("status hub") == ""
  })
}

test "a subscription that's newer than a restored archive is broken, however long that grows" {
  with_flight(() => {
    _ = ok(subscribe_ann)
    _ = ok("import hub", stork_at("09:10"))
    older = read_file("hub/head.json") else panic("it was saved")
    _ = ok("import hub", stork_at("09:20"))
    write_file("hub/head.json", older)

    for time in ["09:15", "09:20", "09:25"] {
      expect run_command("import hub", input: stork_at(time)) == CommandResult {
        stdout: "1 imported, 0 already known, 0 rejected\n",
        stderr: "midflight: can't deliver to ann: it doesn't match the archive\n",
      }

      expect run_command("status hub")
        == CommandResult { exit_code: 1, stdout: "ann: BROKEN, it doesn't match the archive\n" }
      expect inbox_files() == "1.json 2.json BEHIND"
    }

    expect ok("recount hub ann") == no_visits + "stork,A1,2027-03-01T09:10:00.000Z,\n"
    _ = ok("unsubscribe hub ann")
    expect ok("status hub") == ""
  })
}

// A species' positions, in the order that they were first imported.
fn numbered(samples: [Sample], species: Species) -> List<Sample> {
  Set.of(samples.filter(sample => sample.species == species)).keys()
}

// A backup has `kept` and lacks `lost`. After it's restored, the stations send `resent` of those
// again, and then `others`.
data Restore { kept: List<Sample>, lost: List<Sample>, resent: u8, others: List<Sample> }

test "after a restore, a subscription is broken just if its species' positions have changed" (
  restore: Restore,
  follows_cranes: Bool,
  drops_cranes: Bool,
) {
  Restore { kept, lost, resent, others } = restore
  followed: List<Species> = if follows_cranes { [:stork, :crane] } else { [:stork] }
  last_followed: List<Species> = if drops_cranes { [:stork] } else { followed }
  with_tool(() => {
    publish(kept)
    _ = succeed(subscribe(followed))
    older = read_file(head_path) else `{"bytes":0,"checksum":0}`
    publish(lost)
    _ = succeed(subscribe(last_followed))
    received = succeed("read hub ann --pipe")

    write_file(head_path, older)
    since = lost[..Int(resent) % (lost.size + 1)] + others
    publish(since)
    is_sound = followed.all(species => {
      numbered(kept + since, species).starts_with(numbered(kept + lost, species))
    })

    expected = model_visits(kept + since, last_followed, :wetland)
    expect succeed("recount hub ann") == expected
    if is_sound {
      expect succeed("visits", received + succeed("read hub ann --pipe")) == expected
    } else {
      expect_broken("it doesn't match the archive")
    }

    _ = succeed("unsubscribe hub ann")
    expect run_command("status hub") == CommandResult {}
  })
}

test "a subscription that either release saved is sound, and has checksums after its next save" {
  with_tool(() => {
    make_hub(stork, each(unsealed, sealed))
    expect succeed("status hub").starts_with("ann: up to date")
    _ = succeed(`subscribe hub ann --species "white stork" --area 50,10,55,15`)
    expect read_file(subscription_path) == "{sealed}\n"
  })
}

test "a delivery gives an old subscription the checksums that show a restored archive" {
  with_tool(() => {
    make_hub(stork, unsealed)
    older = read_file(head_path) else panic("it was saved")
    _ = succeed("import hub", stork.replace("09:10", "09:20"))
    expect succeed("read hub ann --pipe").starts_with(`{"number":2,"via":"live"`)
    write_file(head_path, older)
    _ = succeed("import hub", stork.replace("09:10", "09:15"))
    expect_broken("it doesn't match the archive")
  })
}

test "an old subscription that's ahead of the archive is reported, and not saved" {
  with_tool(() => {
    make_hub("", unsealed)
    expect_broken("it doesn't match the archive")
  })
}

test "every part of a position counts, and a broken subscription's hidden message stays hidden" {
  (part, other) = each(("A1", "A2"), (".000Z", ".000001Z"), ("52.4", "52.4000001"), ("13.", "-13."))
  with_tool(() => {
    make_hub(stork.replace(part, other), sealed)
    write_file("hub/subscriptions/ann/inbox/.000000000001.staged", "message 1\n")
    expect_broken("it doesn't match the archive")

    _ = succeed("unsubscribe hub ann")
    expect read_file(message_path(1)) is none and succeed("status hub") == ""
  })
}

test "ending a sound subscription shows its hidden message, even if the archive is damaged" {
  with_tool(() => {
    make_hub(stork, sealed)
    write_file("hub/subscriptions/ann/inbox/.000000000001.staged", "message 1\n")
    if each(true, false) { write_file(head_path, "") }
    _ = succeed("unsubscribe hub ann")
    expect read_file(message_path(1)) == "message 1\n"
  })
}

test "a changed digit in a subscription is reported as damage, and repeats nothing" {
  with_flight(() => {
    _ = ok("{subscribe_ann} --message-size 1")
    _ = ok("import hub flight")
    saved = read_file(subscription_path) else panic("it was saved")
    write_file(subscription_path, saved.replace(`"next_live":3`, `"next_live":2`))

    damaged = "subscription.json is damaged: it doesn't match its checksums\n"
    expect run_command("status hub")
      == CommandResult { exit_code: 1, stdout: "ann: BROKEN, {damaged}" }
    expect run_command("import hub late").stderr == "midflight: can't deliver to ann: {damaged}"
    expect inbox_files() == "1.json 2.json 3.json BEHIND"
    expect ok("recount hub ann") == no_visits + stork_visit("09:05", "09:30")
    _ = ok("unsubscribe hub ann")
    expect ok("status hub") == ""
  })
}

// Returns the file with each of its digits and letters changed in turn.
fn misprints(saved: Str) -> List<Text> {
  var all = List<Text>()
  for at, byte in saved.bytes {
    if not byte.is_digit() and not byte.is_letter() { continue }
    for other in if byte.is_digit() { ["1", "2"] } else { ["x", "y"] } {
      if other[0] != byte { all.push("{saved[..at]}{other}{saved[at + 1..]}") }
    }
  }

  all
}

// Returns the file with each of its members left out in turn, or made null.
fn omissions(saved: Str) -> List<Text> {
  members = json.decode<Map<Text, json.RawJson>>(saved)
  var all = List<Text>()
  for name, value in members {
    all.push(json.encode(members.filter((other, _) => other != name)))
    all.push(saved.replace("\"{name}\":{value.text()}", "\"{name}\":null"))
  }

  all
}

test "any change to a subscription's values is damage, and never gives a wrong recount" {
  lengths = each("", "--min-stay 5m --min-absence 1m")
  with_tool(() => {
    // Ann has dropped the cranes, and is owed some of the storks' history.
    samples =
      List.filled_by(6, minute => Sample { species: :stork, bird: :a, minute, place: :marsh })
    _ = succeed(subscribe([:crane]))
    publish(samples)
    expect run_command("{subscribe([:stork])} --capacity 2 {lengths}").exit_code == 3
    for number in 1..=2 { remove_file(message_path(number)) }

    saved = read_file(subscription_path) else panic("it was saved")
    expect saved.contains(`"owed_history":[{"from":2,"to":6}]`)
    for altered in misprints(saved) + omissions(saved) {
      write_file(subscription_path, altered)
      expect_broken("subscription.json is damaged")
      recount = run_command("recount hub ann")
      expect recount == CommandResult { stdout: model_visits(samples, [:stork], :wetland) }
        or (recount.exit_code == 1 and recount.stderr.contains("subscription.json is damaged"))
    }

    // Only the values count, and not how they're laid out.
    write_file(subscription_path, json.pretty(saved))
    expect run_command("status hub").stdout.starts_with("ann: BEHIND")
  })
}

// Writes an archive that has `stork` and then these, and a head with this checksum.
fn write_archive(second: Str, third: Str, checksum: u32) {
  rows = [second, third].map(row => "white stork,A1,2027-03-01T{row},13.1\n").join("")
  write_file("hub/positions.csv", "species,bird,time,lat,lon\n{stork}{rows}")
  write_file(head_path, "\{\"bytes\":174,\"checksum\":{checksum}}")
}

test "another archive is noticed by a subscription that has checksums, and trusted by an old one" {
  with_tool(() => {
    _ = succeed("import hub", stork + "white stork,A1,2027-03-01T09:20:00Z,52.5,13.1\n")
    _ = succeed(`subscribe hub ann --species "white stork" --area 50,10,55,15`)
    first = succeed("read hub ann --pipe")

    write_archive("09:15:00.000Z,49", "09:20:00.000Z,52.5", 2430456168)
    expect_broken("it doesn't match the archive")
    expect succeed("recount hub ann")
      == no_visits
        + "white stork,A1,2027-03-01T09:10:00.000Z,2027-03-01T09:15:00.000Z\n"
        + "white stork,A1,2027-03-01T09:20:00.000Z,\n"

    write_archive("09:20:00.000Z,52.5", "09:30:00.000Z,49", 503588051)
    write_file(subscription_path, unsealed.replace(`"next_live":1`, `"next_live":2`))
    write_file(message_path(1), first)
    at = `{"bird":"A1","time":"2027-03-01T09:30:00.000Z","lat":49.0000000,"lon":13.1000000}`
    expect succeed("read hub ann --pipe")
      == first
        + `{"number":2,"via":"live","species":"white stork","area":"50,10,55,15","withdrawn":[],`
        + "\"notices\":[\{\"event\":\"left\",\"at\":{at}}],\"positions\":[{at}]}\n"
  })
}

const never_sent = "its inbox has messages that it never sent"

// Like `tar cf`. It returns the hub's files, by their paths.
fn back_up() -> Map<Text, List<u8>> {
  main_host().edit_disk(disk => disk.files.filter((path, _) => path.starts_with("hub/")))
}

// Like `tar xf`, which leaves the files that the backup doesn't have.
fn unpack(backup: Map<Text, List<u8>>) {
  for path, contents in backup { write_file(path, contents) }
}

test "a backup that's unpacked over the hub leaves messages that are reported, and not read" {
  with_tool(() => {
    _ = succeed("import hub", arrival("A1", "white stork"))
    _ = succeed(`subscribe hub ann --species "white stork" --area 50,10,55,15 --species crane`)
    first = read_file(message_path(1)) else panic("it was delivered")
    backup = back_up()
    for bird in ["B", "C"] { _ = succeed("import hub", arrival(bird, "white stork")) }
    later = [2, 3].map(number => read_file(message_path(number)))
    unpack(backup)

    expect run_command("import hub", input: arrival("D", "white stork")) == CommandResult {
      stdout: "1 imported, 0 already known, 0 rejected\n",
      stderr: "midflight: can't deliver to ann: {never_sent}\n",
    }

    expect run_command("read hub ann --pipe {each("", "--follow")}")
      == CommandResult { exit_code: 1, stdout: first, stderr: "midflight: {never_sent}\n" }
    expect run_command("status hub")
      == CommandResult { exit_code: 1, stdout: "ann: BROKEN, {never_sent}\n" }
    expect succeed("recount hub ann")
      == no_visits
        + "white stork,A1,2027-03-01T09:00:00.000Z,\nwhite stork,D,2027-03-01T09:00:00.000Z,\n"
    expect succeed("unsubscribe hub ann") == ""
    expect [2, 3].map(number => read_file(message_path(number))) == later
  })
}

// `lost` comes after the backup, and Ann then takes some of its messages out of her inbox by hand.
data Unpacking { kept: List<Sample>, lost: List<Sample>, taken: List<Bool>, others: List<Sample> }

test "whatever outlives a restore, Ann reads only of what the hub has, or is told that it's broken" (
  unpacking: Unpacking,
) {
  Unpacking { lost, taken, others, .. } = unpacking
  kept = unpacking.kept + [Sample { species: :crane, bird: :a, minute: 0, place: :marsh }]
  with_tool(() => {
    publish(kept)
    _ = succeed(subscribe([:stork]))
    backup = back_up()
    publish(lost)
    for at, (path, _) in anns_files().filter(((path, _)) => not backup.has(path)) {
      if taken.get(at) == true { remove_file(path) }
    }

    later = anns_files().filter(((path, _)) => not backup.has(path))
    unpack(backup)
    publish(others)
    reading = run_command("read hub ann --pipe")
    expect succeed("recount hub ann") == model_visits(kept + others, [:stork], :wetland)
    if later.is_empty() {
      expect reading.exit_code == 0
      expect succeed("visits", reading.stdout) == succeed("recount hub ann")
      return
    }

    expect succeed("visits", reading.stdout) == model_visits(kept, [:stork], :wetland)
    expect later.all(((path, contents)) => read_file(path) == contents)
    expect_broken(never_sent)

    for (path, _) in later { remove_file(path) }
    expect succeed("visits", reading.stdout + succeed("read hub ann --pipe"))
      == succeed("recount hub ann")
  })
}

test "one stray message breaks a subscription, whatever the archive, and keeps a hidden one hidden" {
  with_tool(() => {
    make_hub(each(stork, stork.replace("A1", "A2")), sealed)
    write_file("hub/subscriptions/ann/inbox/.000000000001.staged", "message 1\n")
    write_file(message_path(each(2, 1000)), "stray\n")
    expect_broken(never_sent)

    if each(true, false) { write_file(head_path, "") }
    _ = succeed("unsubscribe hub ann")
    expect read_file(message_path(1)) is none
  })
}

test "the messages of an ended or damaged subscription are still read" {
  with_tool(() => {
    make_hub(stork, sealed)
    write_file(message_path(1), "message 1\n")
    match each(0..3) {
      0 => remove_file(subscription_path)
      1 => write_file(subscription_path, "[]")
      else => write_file(subscription_path, sealed.replace(`"sent":1`, `"sent":0`))
    }

    reading = run_command("read hub ann --pipe")
    expect reading.exit_code == 1 and reading.stdout == "message 1\n"
    expect not reading.stderr.contains(never_sent)
  })
}
