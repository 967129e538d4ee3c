// heapmap TRACE
import cli
import io
import ./placement { Placement }
import ./replay
import ./report
import ./trace { BadLine, Trace }

// Replays an allocation trace through a simulated heap, and shows how fragmented it is at each
// checkpoint. A trace's lines are `alloc ADDRESS SIZE`, `free ADDRESS` and `checkpoint [LABEL]`.
data Options {
  trace: cli.FileOrDash,              // the trace, or - for standard input
  placement: Placement = :first_fit,  // how the heap places blocks
}

Options is cli.Cli { trace as "TRACE", placement as "-p --placement" }

const exit_refused_lines: u8 = 1
const exit_bad_input: u8 = 2
const exit_output_lost: u8 = 3

type Failure { exit_code: u8, message: Text }

fn read_trace(path: Path?) -> Trace {
  var trace = Trace.new()
  {
    io.reader_or_stdin(path).each_line(line => trace.add_line(line))
    trace.finish()
  } catch e {
    message = match e {
      BadLine(bad) => "line {bad.line}: {bad.problem.message}"
      io.Error(error) => "{error}"
    }

    fail Failure { exit_code: exit_bad_input, message }
  }

  trace
}

fn complain(message: Str) { io.print_error("heapmap: {message}") }

fn run(options: Options) -> u8 {
  trace = read_trace(options.trace.path())
  var exit_code: u8 = 0
  {
    io.write_stdout(report.header())
    replay.run(
      trace,
      options.placement,
      (line, refusal) => {
        complain("line {line}: {refusal.message()}")
        exit_code = exit_refused_lines
      },
      checkpoint => io.write_stdout(report.row(checkpoint)),
    )
  } catch e {
    fail Failure { exit_code: exit_output_lost, message: "{e}" }
  }

  exit_code
}

fn main() -> u8 {
  options = cli.read<Options>("heapmap") catch e { return cli.report(e) }
  run(options) catch failure {
    complain(failure.message)
    failure.exit_code
  }
}
