// midflight: reads positions from standard input, and prints them in their standard form.
import io
import ./position

fn main() -> u8 {
  io.each_stdin_line(line => {
    if position.parse(line) is some(found) { Console.print(found.line()) }
  }) catch e {
    return match e {
      position.Problem(problem) => io.report(1, "midflight: {problem.message}")
      io.Error(error) => io.report(1, "midflight: {error}")
    }
  }

  0
}
