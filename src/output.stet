// Where `read` prints its messages. Once one has left the inbox, this has the only copy.
import io

const stdout: Path = "/dev/stdout"

// `file` is the file that standard output is redirected to. A pipe or a terminal has none.
pub type Output { pub readonly file: io.File? }

// Fails if standard output is a file that can't be opened, since that couldn't be synced either.
pub fn Output.open() -> Output {
  claim if succeeds {
    any io.stat(path) returned found {
      path == stdout and (result.file is not none) == (found?.kind == :file)
    }
  }

  Output { file: if io.stat(stdout)?.kind == :file { io.open(stdout) } else { none } }
}

// In a file, the line is durable when this returns.
pub fn Output.print(self, line: [u8]) {
  io.write_stdout(line)
  if @file is some(file) { file.sync() }
}
