// tryhome runs a program in a throwaway home folder, and offers the settings that it changed.
import cli

// Runs a program in a throwaway home folder, and offers the settings that it changed.
data Options {}

Options is cli.Cli

fn main() -> u8 {
  _ = cli.read<Options>("tryhome") catch e { return cli.report(e) }
  0
}
