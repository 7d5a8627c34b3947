// The command that drives the library.
import cli
import io
import json
import ./rules { Rules }

// Checks a birding committee's rules.
data Options { rules: cli.File }

Options is cli.Cli { rules as "RULES" }

fn main() -> u8 {
  options = cli.read<Options>("bird-rounds") catch e { return cli.report(e) }
  _ = json.decode_strict<Rules>(io.read(options.rules.path())) catch e {
    return io.report(2, "bird-rounds: {e}")
  }

  0
}
