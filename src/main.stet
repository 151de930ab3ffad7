// collector --listen HOST:PORT --tokens FILE [--data DIR]
//
// Collects condition outcomes from test rigs, and finds the pairs of evaluations which show that
// each condition can change its decision. README.md has the protocol.
import cli
import net
import system
import tasks
import server/listener
import server/saved_state
import ./access { Accounts }
import ./state { database }
import ./talk

data Options is cli.Cli {
  listen: net.Address,  // where clients connect
  tokens: cli.File,     // a line for each client, with its name, role and token
  data: cli.File?,      // the folder that holds the evidence (data by default)
}

fn serve(address: net.Address, accounts: Accounts) {
  has_listened = listener.serve(
    address.host,
    address.port,
    talk.options,
    port => Console.line("listening on {address.line_with_port(port)}"),
    connection => talk.handle_connection(edit connection, accounts),
    talk.send_goodbye,
  )
  if not has_listened { tasks.quit(1) }
}

fn main() {
  system.private_file_modes()  // so that this machine's other users can't read what it saves
  options = cli.read<Options>("collector")
  accounts = Accounts.load(options.tokens.path())
  folder: Path = options.data?.path() else "data"
  with saved_state.Store = database.open_in(folder) {
    database.upkeep().run(() => serve(options.listen, accounts))
  }
}
