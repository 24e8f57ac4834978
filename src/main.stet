// Collects a childcare centre's sign-ins, and finds when a room was short of staff. README.md
// describes the protocol.
import cli
import net
import system
import tasks
import tzdata
import zone { Zone }
import server/config
import server/listener
import server/saved_state
import server/saved_state_disk
import ./access { Tokens }
import ./state { database }
import ./talk

// Apart from the store's own upkeep, only `respond` reaches what is saved, so its claims cover it
// all.
claim never uses saved_state.Store except [talk.respond, saved_state.Database.attend]

data Options is cli.Cli {
  listen: net.Address,  // where the tablets and the coordinator connect
  zone: Text,           // the centre's time zone, such as Europe/London
}

fn main() {
  system.private_file_modes()  // so that this machine's other users can't read what it saves
  options = cli.read<Options>("enough-adults")
  local = tzdata.load(options.zone) else fail config.invalid("--zone", "isn't a time zone's name")
  tokens = Tokens.from_env()
  with saved_state.Store = saved_state_disk.open(database) {
    database.upkeep().run(() => serve(options.listen, tokens, local))
  }
}

fn serve(address: net.Address, tokens: Tokens, local: Zone) {
  has_listened = listener.serve(
    address.host,
    address.port,
    talk.options,
    port => Console.line("listening on {address.line_with_port(port)}"),
    connection => talk.handle_connection(edit connection, tokens, local),
    talk.send_goodbye,
  )
  if not has_listened { tasks.quit(1) }
}
