// parcel-hunt MANIFEST
import cli
import io
import system
import ./manifest { Manifest }

// Directs depot searches for lost parcels.
data Options {
  manifest: cli.File,  // the lost parcels, the places that held them, and the depots' offers
}

Options is cli.Cli { manifest as "MANIFEST" }

const exit_bad_input: u8 = 2

fn complain(exit_code: u8, message: Str) -> u8 {
  io.report(exit_code, "parcel-hunt: {system.unquoted_line(message)}")
}

fn main() -> u8 {
  options = cli.read<Options>("parcel-hunt") catch e { return cli.report(e) }
  lost = manifest.parse(io.read_text(options.manifest.path())) catch e {
    return complain(exit_bad_input, "{e}")
  }

  Console.print("{lost.parcels.size} parcels are missing.")
  0
}
