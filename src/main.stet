// keydraw DRAWING [WORDS...] --size WIDTHxHEIGHT [--min-width PIXELS] [--json]
//
// This module reads the files and prints the report. The others use no ports.
import cli
import io
import system
import ./drawing
import ./json_report
import ./picture { DrawnKey }
import ./regions { MinWidth, NoRoom, ScreenSize, TooSmall }
import ./report { Report }
import ./text_report

// Turns a drawing of a keyboard into touch regions and layers, and finds the fewest taps for each
// word in the lists. Exits with 1 if a word can't be typed.
data Options {
  drawing: cli.File,
  lists: List<cli.File>,  // files with a word or a phrase on each line
  size: ScreenSize,       // the keyboard's size in pixels, such as 1024x320
  // widen each narrower key to this, on both sides. It's refused if
  // keys would overlap or go outside the size
  min_width: MinWidth = MinWidth { pixels: 1 },
  json: Bool,  // write JSON for a program to read
}

Options is cli.Cli {
  drawing as "DRAWING",
  lists as "WORDS",
  size as "-s --size WIDTHxHEIGHT",
  min_width as "--min-width PIXELS"
}

const exit_impossible_word: u8 = 1
const exit_bad_input: u8 = 2
const exit_output_lost: u8 = 3

data BadInput { message: Text }

fn read_file(path: Path) -> Text {
  io.read_text(path) catch e { fail BadInput { message: "{e.unquoted()}" } }
}

fn make_report(options: Options) -> Report {
  claim if succeeds {
    result.size == options.size and result.lists.size == options.lists.size
  }

  claim if succeeds {
    every region in result.regions { region.width >= options.min_width.pixels }
  }

  text = read_file(options.drawing.path())
  drawn = drawing.read(text) catch rejection {
    column = if rejection.column is some(number) { ":{number}" } else { "" }
    fail BadInput {
      message: "{options.drawing.text()}:{rejection.line}{column}: {rejection.message}",
    }
  }

  var report = Report.new(drawn, options.size, options.min_width.pixels) catch e {
    keys = drawn.picture.keys
    message = match e {
      TooSmall { key } => "{options.size} is too small: [{keys[key].label}] would get no pixels"
      NoRoom(clash) =>
        "--min-width {options.min_width} is too wide for {options.size}: {describe(clash, keys)}"
    }

    fail BadInput { message }
  }

  for list in options.lists { report.add_list(list.text(), read_file(list.path())) }
  report
}

// Keys are numbered as in the report, since labels can be blank or repeated.
fn describe(clash: NoRoom, keys: [DrawnKey]) -> Text {
  match clash {
    :outside(at) => "key {at} [{keys[at].label}] would go outside the keyboard"
    :overlap(a, b) => "key {a} [{keys[a].label}] would overlap key {b} [{keys[b].label}]"
  }
}

fn complain(exit_code: u8, message: Str) -> u8 {
  io.report(exit_code, "keydraw: {system.unquoted_line(message)}")
}

fn main() -> u8 {
  options = cli.read<Options>("keydraw") catch e { return cli.report(e) }
  report = make_report(options) catch e { return complain(exit_bad_input, e.message) }
  output = if options.json { json_report.write(report) } else { text_report.write(report) }
  io.write_stdout(output) catch e {
    return complain(exit_output_lost, "the report is incomplete: {e.unquoted()}")
  }

  if report.impossible_count() > 0 { exit_impossible_word } else { 0 }
}
