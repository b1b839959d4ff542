import cli
import command/commands
import command/options { Command }
import storage/store

// Nothing is saved except by the store's functions, whose claims say what they save.
claim never uses files except [files.read, store.create, store.open, store.Store.learn]

fn main() -> u8 {
  command = cli.read<Command>("trainer") catch e { return cli.report(e) }
  commands.run(command)
}
