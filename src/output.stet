// Where `read` prints its messages. Once one has left the inbox, this has the only copy.
import file_details
import io
import unix { FileInfo, Terminal }

const stdout: Path = "/dev/stdout"

// `file` is the file that standard output is redirected to. A pipe or a terminal has none.
// `was_named` is false for a file that had no name to lose, as a temporary one may not.
pub type Output { pub readonly file: io.File?, pub readonly was_named: Bool }

pub data NameLost {}

pub NameLost is Shown {
  fn text(self) -> LogLine { "the output file was deleted or replaced" }
}

// Whoever is at the other end of a pipe may drop what it has taken, as `head` does.
pub data PipeRefused {}

pub PipeRefused is Shown {
  fn text(self) -> LogLine {
    "a pipe can lose messages, so read into a file, or give --pipe"
  }
}

// Also fails if standard output is a file that can't be opened, since that couldn't be synced.
pub fn Output.open(allows_pipe: Bool) -> Output {
  claim if succeeds {
    any io.stat(path) returned found {
      path == stdout and (result.file is not none) == (found?.kind == :file)
    }
  }

  // Unless a pipe is allowed, the output has been seen to be something else.
  claim if succeeds and not allows_pipe {
    Terminal.is_terminal(:output) returned true or any io.stat(path) returned some(found) {
      path == stdout and found.kind is not :pipe | :socket | :unknown
    }
  }

  kind = io.stat(stdout)?.kind else :unknown
  may_be_pipe = kind is :pipe | :socket or (kind is :unknown and not Terminal.is_terminal(:output))
  if may_be_pipe and not allows_pipe { fail PipeRefused {} }
  var output = Output { file: if kind is :file { io.open(stdout) } else { none }, was_named: false }
  output.was_named = output.has_name()
  output
}

// Whether the file still has the name that it was opened by, or any that it was renamed to. The
// count of links alone would be content with a hard link in somebody's backup.
fn Output.has_name(self) -> Bool {
  file = @file else return false
  file_details.metadata_of(file).links > 0
    and FileInfo.real_path_of(file.handle) is not :failed(:missing)
}

// In a file, the line is durable when this returns, and went where the researcher can find it.
pub fn Output.print(self, line: [u8]) {
  io.write_stdout(line)
  if @file is some(file) { file.sync() }
  if @was_named and not @has_name() { fail NameLost {} }
}
