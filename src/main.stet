// The command line. Only this module and output.stet touch files.
import cli
import io
import ./made_up
import ./output

// Ranks exam candidates in every subject combination and province.
data Options {
  out: cli.File?,  // write to this file, and not to standard output
  command: Command,
}

type Command =
  | generate(Generate)  // make up a file of scores

data Generate {
  candidates: u32 = 1_000_000,  // how many candidates to make up
  seed: Int = 1,                // the same seed gives the same scores
}

Options is cli.Cli { out as "-o --out FILE", command as "COMMAND" }
Generate is cli.Cli

fn generate(options: Generate, out: Path?) {
  output.write_table(out, made_up.header(), options.candidates, (first, end) => {
    made_up.rows(options.seed, first, end)
  })
}

fn run(options: Options) {
  out = options.out?.path()
  match options.command {
    :generate(generating) => generate(generating, out)
  }
}

fn main() -> u8 {
  options = cli.read<Options>("ranks") catch e { return cli.report(e) }
  run(options) catch e {
    return io.report(3, "ranks: couldn't write the results: {e}")
  }

  0
}
