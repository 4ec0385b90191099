// The command line, and the file that it names.
import cli
import settings
import ./config

// Watches site links, and pages the team when one goes down or comes back.
pub data Options {
  config: cli.File,  // a JSON file of links, damping numbers and maintenance windows
  check: Bool,       // only say whether the file is good
}

pub Options is cli.Cli { config as "CONFIG" }

pub fn read_config() -> config.File {
  settings.load(() => settings.read_json<config.File>(cli.given<Options>().config.path()))
}
