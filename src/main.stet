import cli
import command/commands
import command/options { Command }

fn main() -> u8 {
  command = cli.read<Command>("trainer") catch e { return cli.report(e) }
  commands.run(command)
}
