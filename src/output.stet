// Where `read` prints its messages. Once one has left the inbox, this has the only copy.
import io
import unix { Terminal }

const stdout: Path = "/dev/stdout"

// `file` is the file that standard output is redirected to. A pipe or a terminal has none.
pub type Output { pub readonly file: io.File? }

// Whoever is at the other end of a pipe may drop what it has taken, as `head` does.
pub data PipeRefused {}

pub PipeRefused is Shown {
  fn text(self) -> LogLine {
    "a pipe can lose messages, so read into a file, or give --pipe"
  }
}

// Also fails if standard output is a file that can't be opened, since that couldn't be synced.
pub fn Output.open(allows_pipe: Bool) -> Output {
  claim if succeeds {
    any io.stat(path) returned found {
      path == stdout and (result.file is not none) == (found?.kind == :file)
    }
  }

  // Unless a pipe is allowed, the output has been seen to be something else.
  claim if succeeds and not allows_pipe {
    Terminal.is_terminal(:output) returned true or any io.stat(path) returned some(found) {
      path == stdout and found.kind is not :pipe | :socket | :unknown
    }
  }

  kind = io.stat(stdout)?.kind else :unknown
  may_be_pipe = kind is :pipe | :socket or (kind is :unknown and not Terminal.is_terminal(:output))
  if may_be_pipe and not allows_pipe { fail PipeRefused {} }
  Output { file: if kind is :file { io.open(stdout) } else { none } }
}

// In a file, the line is durable when this returns.
pub fn Output.print(self, line: [u8]) {
  io.write_stdout(line)
  if @file is some(file) { file.sync() }
}
