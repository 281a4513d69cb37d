// Runs each of the samples in README.md, which have to give the whole output.
import server/scenarios { CommandResult, run_command, write_file }
import ./main { with_tool }

const readme: [u8] = embed "../README.md"
const examples = embed "../examples/"

// Each sample's arguments and output. A sample ends where its indent does.
fn samples() -> List<(Text, Text)> {
  readme.utf8_lossy().split_text("\n    $ out/spotindex ").list()[1..].map(part => {
    lines = part.lines()
    end = lines[1..].find_where(line => not line.is_empty() and not line.starts_with("    "))
      else panic("some text follows each sample")

    (Text(lines[0]), lines[1..end].map(line => "{line.trim_prefix("    ")}\n").join(""))
  })
}

test "README.md's samples run as they're shown" with scenarios {
  expect samples().size == 4

  with_tool(() => {
    for (name, contents) in examples { write_file("examples/{name}", contents) }
    for (arguments, stdout) in samples() {
      expect run_command(arguments) == CommandResult { stdout }
    }
  })
}
