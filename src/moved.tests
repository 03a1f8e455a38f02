// Importers and followers whose hub is moved or replaced as they run.
import io
import server/scenarios {
  CommandResult, HostProcess, main_host, read_file, run_command, start_command, wait,
}
import ./scenes { arrival, at_each_file_operation, while_held, with_tool }

with scenarios

const header = "species,bird,time,lat,lon\n"
const complaint = "midflight: the hub was moved or replaced\n"

// Runs a scene in which Ann's inbox has the arrival of stork A.
fn with_hub(scene: fn()) {
  with_tool(() => {
    expect run_command("subscribe hub ann --species stork --area 50,10,55,15").exit_code == 0
    expect run_command("import hub", input: arrival("A")).exit_code == 0
    scene()
  })
}

type Swap = moved_away | replaced_by_copy | deleted_for_copy

fn Swap.apply(self) {
  main_host().run_function(() => {
    {
      if self is not :moved_away { copy_hub() }
      if self is :deleted_for_copy { io.remove_tree("hub") } else { io.rename("hub", "old") }
      if self is not :moved_away { io.rename("copy", "hub") }
    } catch e {
      panic("{e}")
    }
  })
}

fn copy_hub() {
  io.make_folders("copy/subscriptions/ann/inbox")
  to = io.Folder.open_to_edit("copy")
  for entry in io.walk("hub", enter: _ => true) {
    if entry.stat.kind is :file { to.save(entry.name, io.read(entry.path)) }
  }
}

fn ending(process: HostProcess, patience: Duration) -> CommandResult? {
  exit_code = try process.wait_for_exit(patience)
  CommandResult { exit_code, stdout: process.stdout(), stderr: process.stderr() }
}

test "an importer whose hub is moved stops at its next batch, or at the end of its input" {
  with_hub(() => {
    station = start_command("import hub")
    station.type_text(arrival("B"))
    wait(1s)
    each(Swap.all).apply()
    if each(true, false) { station.type_text(arrival("C")) } else { station.close_input() }

    expect ending(station, 1s) == CommandResult { exit_code: 1, stderr: complaint }
    for path in ["hub/positions.csv", "old/positions.csv"] {
      if read_file(path) is some(rows) { expect rows == header + arrival("A") + arrival("B") }
    }
  })
}

test "a follower whose hub is moved stops within about 5 s" {
  with_hub(() => {
    follower = start_command("read hub ann --pipe --follow")
    wait(1s)
    stdout = follower.stdout()
    each(Swap.all).apply()
    expect ending(follower, 5s) == CommandResult { exit_code: 1, stdout, stderr: complaint }
  })
}

test "wherever an import is when its hub is replaced, success means that the hub has its positions" {
  with_hub(() => {
    swap = each(Swap.replaced_by_copy, Swap.deleted_for_copy)
    (outcome, _) = at_each_file_operation(
      limit: 200,
      pause: 10s,
      first: () => run_command("import hub", input: arrival("B")),
      meanwhile: () => swap.apply(),
    )

    if outcome.exit_code == 0 {
      expect run_command("import hub", input: arrival("B")).stdout
        == "0 imported, 1 already known, 0 rejected\n"
    } else {
      expect outcome.exit_code == 1 and outcome.stdout == "" and outcome.stderr.ends_with(complaint)
    }
  })
}

test "wherever a follower is when its hub is replaced, it stops or has the new hub's messages" {
  with_hub(() => {
    swap = each(Swap.replaced_by_copy, Swap.deleted_for_copy)
    (follower, meanwhile) = at_each_file_operation(
      limit: 150,
      pause: 10s,
      first: () => {
        started = start_command("read hub ann --pipe --follow")
        wait(1s)
        started
      },
      meanwhile: () => {
        swap.apply()
        if swap is :replaced_by_copy { _ = run_command("import old", input: arrival("stray")) }
      },
    )

    if meanwhile is none { return follower.signal(:kill) }
    expect run_command("import hub", input: arrival("B")).exit_code == 0
    var received = ""
    if ending(follower, 6s) is some(outcome) {
      expect outcome.exit_code == 1 and outcome.stderr == complaint
      received = run_command("read hub ann --pipe").stdout
    }

    expect run_command("visits", input: follower.stdout() + received)
      == run_command("recount hub ann")
    follower.signal(:kill)
  })
}

test "a follower whose hub is replaced stops, even while a stuck process holds its inbox" {
  with_hub(() => {
    while_held(1m, () => {
      follower = start_command("read hub ann --pipe --follow")
      wait(20s)
      Swap.replaced_by_copy.apply()
      expect ending(follower, 6s)?.stderr == complaint
    })
  })
}
