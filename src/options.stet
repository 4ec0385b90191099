// The command line, and the file that it names.
import cli
import settings
import ./config

// Watches site links, and pages the team when one goes down or comes back.
pub data Options {
  config: cli.File,  // a JSON file of links, damping numbers and maintenance windows
  check: Bool,       // only say whether the file is good
}

pub Options is cli.Cli { config as "CONFIG" }

pub fn config_path() -> Path { cli.given<Options>().config.path() }

// This is for startup, when there are no probes to hold up. A reload uses reread.stet.
pub fn read_config() -> config.Loaded {
  settings.load(() => config.read(config_path()).allow_urls(() => {}))
}
