// The command line, and the file that it names.
import cli
import settings
import ./config

// Watches site links, and pages the team when one goes down or comes back.
pub data Options {
  config: cli.File,  // a JSON file of links, damping numbers and maintenance windows
  check: Bool,       // only say whether the file is good
}

pub Options is cli.Cli { config as "CONFIG" }

pub fn read_config() -> config.Loaded {
  settings.load(() => config.read(cli.given<Options>().config.path(), takes_turns: false))
}

// Call this inside cores.without_blocking, so that other tasks run meanwhile.
pub fn reread_config() -> config.Loaded {
  settings.load(() => config.read(cli.given<Options>().config.path(), takes_turns: true))
}
