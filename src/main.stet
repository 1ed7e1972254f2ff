// Watches the dust in each zone of a demolition site. README.md has the protocols.
import cli
import net
import settings
import system
import tasks
import server/config
import server/listener
import server/state_machine
import ./archive
import ./engine { Command, Engine }
import ./event_log
import ./intake
import ./office
import ./site { Site }
import ./state { State }
import ./talk
import ./watch

// Only a connection that has signed in asks for a zone to be paused or resumed, or a monitor's
// service to be changed.
claim never uses engine.begin_pause except [talk.handle_connection]
claim never uses engine.resume except [talk.handle_connection]
claim never uses engine.change_service except [talk.handle_connection]

data Options is cli.Cli {
  site: cli.File,         // the site file, in JSON
  data: cli.File,         // the folder that holds the history
  monitors: net.Address,  // where monitors send readings, over UDP
  listen: net.Address,    // where supervisors connect, over TCP
  office: settings.Peer,  // where the site office takes notices, over TCP
}

fn serve(options: Options, data: Path, site: Site, tokens: config.Tokens) {
  socket = net.listen_udp(options.monitors.host, options.monitors.port)
  has_listened = listener.serve(
    options.listen.host,
    options.listen.port,
    talk.options,
    port => Console.line("listening on {options.listen.line_with_port(port)}"),
    connection => talk.handle_connection(edit connection, site, tokens),
    talk.send_goodbye,
    background: () => {
      _ = tasks.all(
        () => intake.run(socket, site),
        () => watch.run(site),
        () => office.run(options.office),
        () => event_log.run(),
        () => archive.run("{data}/readings"),
      )
    },
  )
  if not has_listened { fail config.exit_error(1, "can't listen for supervisors") }
}

// The exit code is 2 for a bad setting, 3 if the data is in use, 4 if it's damaged, and 1 for any
// other failure.
fn main() {
  system.private_file_modes()  // so that this machine's other users can't read what it saves
  options = cli.read<Options>("dust")
  data = options.data.path()
  this_site = site.load(options.site.path())
  tokens = config.tokens_from_env("SUPERVISORS")
  with Engine = state_machine.new() {
    state_machine.run(
      Engine,
      "{data}/state",
      State.new,
      state_machine.Config<Command> { may_grow: engine.may_grow },
      execute: engine.execute,
      look_up: engine.look_up,
      serve: () => serve(options, data, this_site, tokens),
      precheck: engine.precheck,
    )
  }
}
