// A station's file that changes while it's being imported.
import server/scenarios { CommandResult, main_host, read_file, run_command, write_file }
import ./input { batch_bytes }
import ./scenes { at_each_file_operation, with_tool }

with scenarios

fn export(bird: Str, place: Str, count: Int) -> List<Text> {
  List.filled_by(count, at => "stork,{bird}{at},2027-03-01T09:00:00.000Z,{place}")
}

const padding = " ".repeat(batch_bytes * 3 / 10)

// Each line is padded before its place, so that a batch ends there in the fourth.
fn as_file(lines: [Text]) -> Text {
  lines.map(line => line.replace("Z,", "Z,{padding}") + "\n").join("")
}

// What the station does to its file of four lines, and the lines that it has then.
table Change | is_in_place: Bool | is_harmless: Bool | lines: List<Text> {
  rewrite    | true              | false             | export("B", "31,35", 4)
  lengthen   | true              | false             | export("B", "31,35", 6)
  shorten    | true              | false             | export("B", "31,35", 3)
  empty      | true              | false             | []
  cut        | true              | false             | export("A", "52,13", 3)
  edit_start | true              | false             | export("B", "31,35", 1) + export("A", "52,13", 4)[1..]
  add        | true              | true              | export("A", "52,13", 6)
  replace    | false             | true              | export("B", "31,35", 4)
}

test "whenever and however a file changes, an import takes whole lines, and one version or fails" {
  set_time_limit(120s)
  change = each(Change.all)
  first = export("A", "52,13", 4)
  with_tool(() => {
    write_file("input", as_file(first))
    (outcome, _) = at_each_file_operation(
      limit: 120,
      pause: 1m,
      first: () => run_command("import hub input"),
      meanwhile: () => {
        if change.is_in_place { return write_file("input", as_file(change.lines)) }
        main_host()
          .run_function(() => io.save("input", as_file(change.lines)) catch e { panic("{e}") })
      },
    )

    archived = read_file("hub/positions.csv") else ""
    rows = archived.lines().filter(row => row != "species,bird,time,lat,lon")
    versions = [first, change.lines]
    expect rows.all(row => versions.any(version => version.has(row)))
    if outcome.exit_code == 0 or change.is_harmless {
      expect outcome.exit_code == 0 and versions.has(rows.map(row => Text(row)))
    } else {
      expect outcome == CommandResult {
        exit_code: 1,
        stderr: "midflight: the input changed while it was being imported\n",
      }
    }
  })
}
