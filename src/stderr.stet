// What the command says on standard error. Each message begins with its name.
import cli
import io

pub const command_name: Literal = "audit-export"

// For something that doesn't stop the run.
pub fn note(message: Str) { io.print_error("{command_name}: {message}") }

// Says why the run is stopping, and returns the exit code.
pub fn stop<E: Shown>(exit_code: u8, reason: E) -> u8 {
  io.report(exit_code, "{command_name}: {reason}")
}

// Says what's wrong with the command line, and returns 2.
pub fn usage_error(message: LogLine) -> u8 { cli.report(cli.invalid(command_name, message)) }
