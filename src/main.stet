// spotindex PATTERN LATTICES
//
// Matches the spots of an electron diffraction pattern to candidate lattices and zone axes.
import cli
import io
import system
import ./absences { is_about_labels }
import ./candidates
import ./findings { Verdict }
import ./lines { Mistake }
import ./pattern
import ./report { Detail }
import ./search { IndexLimit, Settings }

// Labels the spots in PATTERN, and finds their zone axis, for each candidate in LATTICES. It
// reports every solution that fits within the calibration error.
data Options {
  pattern_file: cli.File,
  lattices_file: cli.File,
  strays: Size = 0,                                  // let a solution leave up to N spots unlabeled
  near: Bool,                                        // name the label that each stray is nearest to
  double: Bool,                                      // let double diffraction explain spots
  all: Bool,                                         // list the labels of every equivalent solution
  max_index: IndexLimit = search.default_max_index,  // the largest index to search to
  // the most labelings to find
  max_labelings: Size = search.default_max_labelings,
}

Options is cli.Cli { pattern_file as "PATTERN", lattices_file as "LATTICES" }

fn Options.detail(self) -> Detail { Detail { shows_all: @all, shows_near: @near } }

// Holds the message for the user.
data Failure { message: Text }

const failure_code: u8 = 2

table exit_code(verdict: Verdict) -> u8 {
  :settled or :ambiguous => 0
  :no_fit                => 1
  :incomplete            => 3
}

fn load<T: Owned>(file: cli.File, parse: fn(Str) -> T fails Mistake) -> T {
  text = io.read_text(file.path()) catch e { fail Failure { message: "{e}" } }
  parse(text) catch mistake {
    place = if mistake.line is some(line) { "{file.text()}:{line}" } else { "{file.text()}" }
    fail Failure { message: "{place}: {mistake.message}" }
  }
}

fn run(options: Options) -> Verdict {
  // All that's searched is the two files, as they were read, with the settings that were asked for.
  claim before findings.examine_all(measured, lattices, settings) {
    (any io.read_text(path, _) returned text {
      path == options.pattern_file.path()
        and pattern.parse(text) returns parsed
        and identical(parsed, measured)
    })
      and (any io.read_text(path, _) returned text {
        path == options.lattices_file.path()
          and candidates.parse(text) returns parsed
          and identical(parsed, lattices)
      })
      and settings.max_strays == options.strays
      and settings.allows_doubles == options.double
      and settings.max_index == options.max_index
      and settings.max_labelings == options.max_labelings
  }

  // Nothing is searched if a condition in any rule is true of every label, or of none.
  claim before findings.examine_all(_, lattices, _) {
    every candidate in lattices {
      every rule in candidate.rules { is_about_labels(rule) }
    }
  }

  // The report that's printed and the verdict that's returned are both of what that search found.
  claim if succeeds {
    any findings.examine_all(measured, lattices, settings) returned found {
      io.printed() == report.text(measured, found, settings, options.detail())
        and result == findings.verdict(found)
        and findings.is_borne_out(result, measured, lattices, settings)
    }
  }

  measured = load(options.pattern_file, pattern.parse)
  lattices = load(options.lattices_file, candidates.parse)
  settings = Settings {
    max_strays: options.strays,
    allows_doubles: options.double,
    max_index: options.max_index,
    max_labelings: options.max_labelings,
  }

  found = findings.examine_all(measured, lattices, settings) catch search.OneRow {} {
    advice = if options.strays > 0 { ", or allow fewer strays" } else { "" }
    fail Failure {
      message: "a zone axis needs spots that aren't all in one line through the center. Add more{advice}",
    }
  }

  io.write_stdout(report.text(measured, found, settings, options.detail())) catch e {
    fail Failure { message: "the report is incomplete: {e}" }
  }

  findings.verdict(found)
}

fn main() -> u8 {
  claim (result == 0) == (run returned :settled or run returned :ambiguous)
  claim (result == 1) == run returned :no_fit
  claim (result == 3) == run returned :incomplete

  options = cli.read<Options>("spotindex") catch e { return cli.report(e) }
  verdict = run(options) catch failure {
    return io.report(failure_code, "spotindex: {system.unquoted_line(failure.message)}")
  }

  exit_code(verdict)
}
