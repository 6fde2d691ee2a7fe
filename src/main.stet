// A passive-mode FTP server that gives each partner a private folder tree. README.md says how to
// set it up.
import cli
import net
import system
import tasks
import server/listener
import ./talk

// Serves each partner's folders by FTP.
data Options is cli.Cli {
  host: net.Host = "127.0.0.1",  // the address to listen on
  port: net.Port = 2121,         // where partners connect
}

// The exit code is 2 for a bad option, and 1 for any other failure.
pub fn main() {
  system.private_file_modes()  // so that this machine's other users can't read partners' files
  options = cli.read<Options>("partner-ftp")
  has_listened = listener.serve(
    options.host,
    options.port,
    talk.options,
    port => Console.line("listening on port {port}"),
    connection => talk.handle_connection(edit connection),
    talk.send_goodbye,
  )
  if not has_listened { tasks.quit(1) }
}
