// ratio-study --date YYYY-MM-DD [--rate N] [--trim none|1.5|3] [--limits LOW,HIGH] [--min N]
// [--cod N] [--trimmed] [--level N] [--tolerance T] [--confidence 90|95] [FILE]
//
// Compares assessed values with sale prices, as SPEC.md describes. Only this module uses ports.
import io
import system
import ./options { Options }
import ./output
import ./output_rules { level_report_text, report_text, trimmed_list_text }
import ./refusal { BeyondLimits, refused_lines }
import ./sales { InputError }
import ./study { Study }

// Reads FILE, or standard input if there's none. Fails if a file's size or modification time
// changes meanwhile, since its bytes could then be part old and part new. `io.read` would take a
// longer replacement for an append.
fn read_input(path: Path?) -> List<u8> {
  file = if path is some(named) {
    io.open(named)
  } else {
    io.open_stdin() else return io.read_stdin()
  }

  // A pipe or a terminal is meant to change.
  if file.stat().kind is not :file { return file.reader().read_all() }
  file.fail_if_changed(() => file.reader().read_all())
}

fn run_study(input: [u8], chosen: Options) -> Text {
  claim succeeds
    == (sales.read(input, chosen.date, chosen.rate) returns found
      and Study(found, chosen.trim) succeeds)
  claim if sales.read(input, chosen.date, chosen.rate) returns found {
    if Study(found, chosen.trim) returns expected {
      succeeds and match chosen.output {
        :report => result == report_text(expected, chosen.minimum, chosen.cod_limit)
        :trimmed_list => result == trimmed_list_text(expected)
        :level_report(standard) => result == level_report_text(expected, chosen.minimum, standard)
      }
    }
  }

  claim if fails BeyondLimits(refusal) {
    sales.read(input, chosen.date, chosen.rate) returns found
      and refusal.line_numbers == refused_lines(found, chosen.trim)
  }

  all_sales = sales.read(input, chosen.date, chosen.rate)
  studied = Study(all_sales, chosen.trim)
  match chosen.output {
    :report => output.report(studied, chosen.minimum, chosen.cod_limit)
    :trimmed_list => output.trimmed_list(studied)
    :level_report(standard) => output.level_report(studied, chosen.minimum, standard)
  }
}

fn report_failure(exit_code: u8, message: Str) -> u8 {
  io.report(exit_code, system.unquoted_line(message))
}

fn main() -> u8 {
  // P7
  claim if result == 1 or result == 2 { io.write_stdout never called }
  claim never uses Stdout except [io.write_stdout]

  // A run that succeeds has printed the study's text, once, and nothing else.
  claim if result == 0 {
    any run_study returned printed { io.printed() == printed.bytes }
  }

  // The study has the options that were parsed, and the bytes of the input that they name.
  claim before run_study(bytes, used) {
    options.parse returned used and read_input(used.file) returned bytes
  }

  chosen = options.parse(Env.args()) catch e { return report_failure(2, e.message()) }

  // All of the input is read first, since a failure to read it comes before any bad line.
  input = read_input(chosen.file) catch e { return report_failure(3, "unreadable: {e}") }

  text = run_study(input, chosen) catch e {
    match e {
      InputError(error) => return report_failure(1, error.message())
      BeyondLimits(refusal) => {
        io.print_error(refusal.message())  // Only this failure has several lines.
        return 1
      }
    }
  }

  io.write_stdout(text) catch e { return report_failure(3, "unwritable: {e}") }
  0
}
