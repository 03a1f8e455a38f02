// What `visits` makes of the files that interrupted reads leave.
import server/scenarios { CommandResult, run_command, write_file }
import ./samples { Region, Sample, model_visits }
import ./scenes { no_visits, with_tool }

with scenarios

// Runs `visits` on files that hold these bytes.
fn visits_of(files: [[u8]]) -> CommandResult {
  var command = "visits"
  for index, contents in files {
    write_file("{index}.jsonl", contents)
    command.add(" {index}.jsonl")
  }

  run_command(command)
}

fn refused(file: Int, line: Int, why: Str = "a line isn't a whole message") -> CommandResult {
  CommandResult { exit_code: 1, stderr: "midflight: {file}.jsonl, line {line}: {why}\n" }
}

// The ticket's two messages, without their newlines, and the visit that they add up to.
const at_0905 = `{"bird":"A1","time":"2027-03-01T09:05:00.000Z","lat":52.5000000,"lon":13.2000000}`
const at_0910 = `{"bird":"A1","time":"2027-03-01T09:10:00.000Z","lat":52.4000000,"lon":13.1000000}`
const at_0930 = `{"bird":"A1","time":"2027-03-01T09:30:00.000Z","lat":49.0000000,"lon":13.1000000}`

const one = `{"number":1,"via":"history","species":"white stork","area":"50,10,55,15",`
  + `"withdrawn":[],"notices":[{"event":"entered","at":`
  + at_0910
  + `},{"event":"left","at":`
  + at_0930
  + `}],"positions":[`
  + at_0910
  + ","
  + at_0930
  + "]}"

const two = `{"number":2,"via":"live","species":"white stork","area":"50,10,55,15",`
  + `"withdrawn":[{"event":"entered","at":`
  + at_0910
  + `}],"notices":[{"event":"entered","at":`
  + at_0905
  + `}],"positions":[`
  + at_0905
  + "]}"

const listed = CommandResult {
  stdout: no_visits + "white stork,A1,2027-03-01T09:05:00.000Z,2027-03-01T09:30:00.000Z\n",
}

// Returns a message as far as the end of the first `last` in it.
fn cut(message: Str, last: Str) -> Text { "{message.cut_text(last).0}{last}" }

const start_of_one = cut(one, `"tim`)
const start_of_two = cut(two, `"entered`)

test "a cut-off start is passed over when its message comes next" {
  with_tool(() => {
    expect visits_of(["{start_of_one}{one}\n{two}\n"]) == listed
    expect visits_of(["{one}\n{two}{two}\n"]) == listed
    expect visits_of(["{one}\n{start_of_two}", "{two}\n"]) == listed
  })
}

test "several cut-off starts in a row are passed over, and so is the start of a copy" {
  input = "{one}\n{cut(one, `"area":"`)}{one}\n\{{cut(two, `"notices"`)}{cut(two, "num")}{two}\n"
  with_tool(() => { expect run_command("visits", input: input) == listed })
}

test "a cut-off start is refused when nothing, or a different message, comes next" {
  with_tool(() => {
    expect visits_of(["{one}\n{start_of_two}"]) == refused(0, 2)
    expect visits_of(["{start_of_one}{two}\n"]) == refused(0, 1)
    expect visits_of(["{one}\n{start_of_two.replace("white", "black")}{two}\n"]) == refused(0, 2)
  })
}

test "a cut-off start doesn't hide that a message is missing" {
  with_tool(() => {
    expect visits_of(["{start_of_two}{two}\n"]) == refused(0, 1, "message 1 is missing")
  })
}

test "zeros that a power cut left are refused, with their place" {
  with_tool(() => {
    zeros = "{start_of_two}\u{0}\u{0}\u{0}\u{0}"
    expect visits_of(["{one}\n{zeros}{two}\n"]) == refused(0, 2)
    expect visits_of(["{one}\n{zeros}]}\n{two}\n"]) == refused(0, 2)
    expect run_command("visits", input: "{one}\n{zeros}{two}\n").stderr
      == "midflight: standard input, line 2: a line isn't a whole message\n"
  })
}

test "a refusal names the file that has the broken line, and counts lines from its start" {
  with_tool(() => {
    expect visits_of(["{one}\n", "{one}\n\n{two}\n"]) == refused(1, 2)
    expect visits_of(["{one}\n{start_of_two}\u{0}", "", "{two}\n"]) == refused(0, 2)
    expect visits_of(["{one}\n{start_of_two}", "\u{0}", "{two}\n"]) == refused(1, 1)
    expect visits_of(["{one}\n{start_of_two}", "\u{0}{two}\n"]) == refused(1, 1)
    expect visits_of(["{one}\n{start_of_two}", ""]) == refused(0, 2)
    expect visits_of(["{one}\n", "{two}\n{one.replace("A1", "A2")}\n"])
      == refused(1, 2, "the messages contradict each other")
  })
}

test "a file may still have a byte-order mark or CR LF, and lack its last newline" {
  with_tool(() => {
    expect visits_of(["\u{feff}{one}\r\n{one}", "{two}"]) == listed
    expect visits_of(["\u{feff}{start_of_one}", "\u{feff}\{{one}\r\n{two}\r\n"]) == listed
    expect visits_of(["\u{feff}", "{one}\n{two}\n"]) == refused(0, 1)
  })
}

// Gives the birds tags with what could mislead a parser: braces, an escape and long characters.
fn with_odd_tags(csv: Str) -> Text { csv.replace(",a,", `,a{é\,`).replace(",b,", `,b}🐦{,`) }

// Returns the lines that a read prints of these positions, and the visits that they should give.
fn account_of(samples: [Sample]) -> (List<List<u8>>, CommandResult) {
  csv = with_odd_tags(samples.map(sample => "{sample.position().line()}\n").join(""))
  expect run_command("import hub", input: csv).exit_code == 0
  terms = "--species stork --species crane --area {Region.wetland.box} --message-size 2"
  expect run_command("subscribe hub ann {terms}").exit_code == 0
  (
    run_command("read hub ann --pipe").stdout.bytes.split_inclusive('\n').map(line => copy line),
    CommandResult { stdout: with_odd_tags(model_visits(samples, [:stork, :crane], :wetland)) },
  )
}

type Few = Int where 0 <= it <= 2
type Offset = Int where 0 <= it <= 500

// A read prints and removes some messages, and stops when it has written so much of the next, or
// all but so much.
data Stop { removed: Few, offset: Offset, is_from_end: Bool, then_new_file: Bool }

test "wherever reads are stopped, and however often, a finished one gives the right visits" (
  samples: List<Sample>,
  stops: List<Stop>,
) {
  with_tool(() => {
    (lines, expected) = account_of(samples)
    var unread = lines[..], files = List<List<u8>>(), file = List<u8>()
    for stop in stops {
      if stop.removed >= unread.size { continue }
      for line in unread[..stop.removed] { file.extend(line) }
      unread = unread[stop.removed..]
      offset = stop.offset % (unread[0].size + 1)
      file.extend(unread[0][..if stop.is_from_end { unread[0].size - offset } else { offset }])
      if stop.then_new_file { files.push(replace(edit file, [])) }
    }

    for line in unread { file.extend(line) }
    files.push(file)
    expect visits_of(files.map(contents => contents[..])) == expected
  })
}

test "a message that's cut off at any byte, once or several times, is mended by its next print" {
  with_tool(() => {
    sample = Sample { species: :stork, bird: :a, minute: 1, place: :marsh }
    ([line], expected) = account_of([sample, Sample { ..sample, bird: :b }])
      else panic("one message has room for both")
    for size in 1..line.size {
      (start, other) = (line[..size], line[..line.size - size])
      expect visits_of([concat([start, line])]) == expected
      expect visits_of([start, line]) == expected
      expect visits_of([concat([start, other, start, line])]) == expected
      expect visits_of([concat([other, start]), start, concat([other, line])]) == expected
      if size < line.size - 1 { expect visits_of([line, start]) == refused(1, 1) }
    }
  })
}

// What a file might be made of. `opening` ends where a brace comes next in the message too.
table Piece | text: Text {
  brace     | "\{"
  opening   | cut(two, "[")
  remainder | two.trim_prefix(cut(two, "["))
  stranger  | cut(two, "[").replace("white", "black")
  first     | one
  second    | two
  newline   | "\n"
  next_file | "|"
}

// The ticket's rule, by trying every way to divide the text.
fn model_is_starts(text: Str, message: Str) -> Bool {
  for size in 1..=text.size {
    if not message.starts_with(text[..size]) { return false }
    if model_is_starts(text[size..], message) { return true }
  }

  text.is_empty()
}

// Returns the files' messages, one to a line, as far as the first line that has to be refused.
fn model_messages(files: [Str]) -> Text {
  var messages = "", waiting = List<Str>()
  for line in files.flat_map(file => file.split_inclusive('\n')) {
    text = line.trim_suffix("\n")
    whole = [one, two, two.replace("white", "black")].filter(message => {
      text.strip_suffix(message) is some(front)
        and model_is_starts(front, message)
        and waiting.all(earlier => model_is_starts(earlier, message))
    })

    if whole is [message] {
      messages.add("{message}\n")
      waiting.clear()
    } else {
      waiting.push(line)
      if line.ends_with("\n") { break }
    }
  }

  if waiting.is_empty() { messages } else { "{messages}broken\n" }
}

// The model puts all the messages in one file, so its lines have other places.
fn without_place(outcome: CommandResult) -> CommandResult {
  CommandResult { ..outcome, stderr: outcome.stderr.cut_last(':').1 else outcome.stderr }
}

test "nothing is passed over but the starts of the message that comes next" {
  pieces = [each(Piece.all), each(Piece.all)]
  with_tool(() => {
    for third in Piece.all {
      for ending in ["", "{two}\n", "|{two}\n"] {
        text = "{one}\n{pieces[0].text}{pieces[1].text}{third.text}{ending}"
        files = text.split('|').list()
        expect without_place(visits_of(files.map(file => file.bytes)))
          == without_place(visits_of([model_messages(files)]))
      }
    }
  })
}

test "whole messages in any order are listed only if none comes before its turn" {
  with_tool(() => {
    sample = Sample { species: :stork, bird: :a, minute: 1, place: :marsh }

    // The second message has no notices, so only its number shows that it's missing.
    samples = List.filled_by(5, at => {
      Sample { ..sample, minute: at, place: if at < 4 { :marsh } else { :desert } }
    })

    (lines, _) = account_of(samples)
    expect lines.size == 3
    numbers = [each(1..=3), each(1..=3), each(1..=3), each(1..=3)]
    outcome = visits_of([numbers.flat_map(number => copy lines[number - 1])])

    var highest = 0
    for index, number in numbers {
      if number > highest + 1 {
        expect outcome == refused(0, index + 1, "message {highest + 1} is missing")
        return
      }

      highest = max(highest, number)
    }

    expected = model_visits(samples.first_items(2 * highest), [:stork], :wetland)
    expect outcome == CommandResult { stdout: with_odd_tags(expected) }
  })
}
