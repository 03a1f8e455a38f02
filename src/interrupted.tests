// What `visits` makes of the files that interrupted reads leave.
import server/scenarios { CommandResult, run_command, write_file }
import ./main

with scenarios

fn with_tool(scene: fn()) { scenarios.run(main.main, autostart: false, scene) }

// Runs `visits` on files that hold these bytes.
fn visits_of(files: [[u8]]) -> CommandResult {
  var command = "visits"
  for index, contents in files {
    write_file("{index}.jsonl", contents)
    command.add(" {index}.jsonl")
  }

  run_command(command)
}

const not_whole = CommandResult {
  exit_code: 1,
  stderr: "midflight: a line isn't a whole message\n",
}

// The ticket's two messages, without their newlines, and the visit that they add up to.
const at_0905 = `{"bird":"A1","time":"2027-03-01T09:05:00.000Z","lat":52.5000000,"lon":13.2000000}`
const at_0910 = `{"bird":"A1","time":"2027-03-01T09:10:00.000Z","lat":52.4000000,"lon":13.1000000}`
const at_0930 = `{"bird":"A1","time":"2027-03-01T09:30:00.000Z","lat":49.0000000,"lon":13.1000000}`

const one = `{"number":1,"via":"history","species":"white stork","area":"50,10,55,15",`
  + `"withdrawn":[],"notices":[{"event":"entered","at":`
  + at_0910
  + `},{"event":"left","at":`
  + at_0930
  + `}],"positions":[`
  + at_0910
  + ","
  + at_0930
  + "]}"

const two = `{"number":2,"via":"live","species":"white stork","area":"50,10,55,15",`
  + `"withdrawn":[{"event":"entered","at":`
  + at_0910
  + `}],"notices":[{"event":"entered","at":`
  + at_0905
  + `}],"positions":[`
  + at_0905
  + "]}"

const listed = CommandResult {
  stdout: "species,bird,entered,left\n"
    + "white stork,A1,2027-03-01T09:05:00.000Z,2027-03-01T09:30:00.000Z\n",
}

// Returns a message as far as the end of the first `last` in it.
fn cut(message: Str, last: Str) -> Text { "{message.cut_text(last).0}{last}" }

const start_of_one = cut(one, `"tim`)
const start_of_two = cut(two, `"entered`)

test "a cut-off start is passed over when its message comes next" {
  with_tool(() => {
    expect visits_of(["{start_of_one}{one}\n{two}\n"]) == listed
    expect visits_of(["{one}\n{two}{two}\n"]) == listed
    expect visits_of(["{one}\n{start_of_two}", "{two}\n"]) == listed
  })
}

test "so are several in a row, and the start of a copy" {
  input = "{one}\n{cut(one, `"area":"`)}{one}\n\{{cut(two, `"notices"`)}{cut(two, "num")}{two}\n"
  with_tool(() => { expect run_command("visits", input: input) == listed })
}

test "a cut-off start is refused when nothing, or a different message, comes next" {
  with_tool(() => {
    expect visits_of(["{one}\n{start_of_two}"]) == not_whole
    expect visits_of(["{start_of_one}{two}\n"]) == not_whole
    expect visits_of(["{one}\n{start_of_two.replace("white", "black")}{two}\n"]) == not_whole
  })
}

test "a cut-off start doesn't hide that a message is missing" {
  with_tool(() => {
    expect visits_of(["{start_of_two}{two}\n"])
      == CommandResult { exit_code: 1, stderr: "midflight: message 1 is missing\n" }
  })
}
