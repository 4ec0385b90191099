// linkwatch CONFIG
//
// Watches the links to branch sites, and pages the team when one goes down or comes back.
import cli
import io
import settings
import ./config { Config }

// Watches site links, and pages the team when one goes down or comes back.
data Options {
  config: cli.File,  // a JSON file of links, damping numbers and maintenance windows
}

Options is cli.Cli { config as "CONFIG" }

fn load_config() -> Config {
  settings.load(() => settings.read_json<config.File>(cli.given<Options>().config.path())).check()
}

fn main() -> u8 {
  _ = cli.read<Options>("linkwatch") catch e { return cli.report(e) }
  setup = load_config() catch e { return io.report(2, "linkwatch: {e}") }
  Log.line("watching {setup.sites.size.with_noun("link", "links")}")
  0
}
