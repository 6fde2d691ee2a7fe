// A passive-mode FTP server that gives each partner a private folder tree. README.md says how to
// set it up.
import addr
import cli
import io
import net
import system
import tasks
import server/account
import server/listener
import ./ledger { Ledger, Uploads }
import ./locks { HoldQueue, Holds }
import ./partners
import ./passive
import ./session
import ./storage
import ./talk

// Once it has started, the server only touches the disk for a connection, which says how, and
// to discard old unfinished uploads.
claim never uses files except [
  partners.load,
  storage.open,
  talk.handle_connection,
  storage.Storage.sweep,
]

// The rule about RNFR and RNTO is on `session.run`, and there's no other way to a rename.
claim never uses session.Session.rename except [session.run]
claim never uses storage.Storage.rename except [session.Session.rename]

// Only an upload and a new folder also rename, to give their drafts a name or move them about.
claim never uses io.Folder.rename except [storage.Storage.rename, storage.Storage.save]

claim never uses io.Folder.rename_new except [
  storage.Storage.rename,
  storage.Storage.leave,
  storage.Storage.keep,
  storage.Storage.reopen,
  storage.Storage.make_folder,
]

const max_password_line_bytes = 8192

type Subcommand =
  | hash  // read a password from standard input, and print its hash for the config

// Serves each partner's folders by FTP.
data Options {
  host: net.Host = "127.0.0.1",  // the address to listen on
  port: net.Port = 2121,  // where partners connect
  config: cli.File?,  // the partners and their folders (partners.json by default)
  data: cli.File?,  // the folder that holds all attached folders (data by default)
  first_passive_port: net.Port = 50_000,  // each transfer gets a port from this one
  last_passive_port: net.Port = 50_999,  // to this one
  public_address: addr.Addr?,  // the IPv4 address that PASV gives out, if the server is behind NAT
  subcommand: Subcommand?,
}
  where 0 < Int(first_passive_port) <= Int(last_passive_port), "the passive ports aren't a range",
    public_address is none | some(:v4(_)), "--public-address has to be IPv4"

Options is cli.Cli { subcommand as "COMMAND" }

// The exit code is 2 for a bad option or config, 3 if another server has the data folder, and 1 for
// any other failure.
pub fn main() {
  system.private_file_modes()  // so that this machine's other users can't read partners' files
  options = cli.read<Options>("partner-ftp")
  match options.subcommand {
    some(:hash) => print_hash()
    none => with Uploads = Ledger.new(), Holds = HoldQueue.new() { serve(options) }
  }
}

fn print_hash() {
  line = io.read_stdin_line(max_password_line_bytes) else []
  password = line.utf8() else fail cli.invalid("partner-ftp", "a password has to be UTF-8")
  Console.print(account.check_and_hash(password, account.PasswordRules {}))
}

fn serve(options: Options) {
  everyone = partners.load(options.config?.path() else "partners.json")
  disk = storage.open(options.data?.path() else "data", partners.attached_folders(everyone))
  ports = passive.Ports {
    host: options.host,
    first: options.first_passive_port,
    last: options.last_passive_port,
    public_address: options.public_address,
  }

  var recent_sign_ins = account.MemoryLoginCache.new()
  with account.LoginCache = edit recent_sign_ins {
    has_listened = listener.serve(
      options.host,
      options.port,
      talk.options,
      port => Console.line("listening on port {port}"),
      connection => talk.handle_connection(edit connection, everyone, disk, ports),
      talk.send_goodbye,
      background: () => disk.sweep(),
    )
    if not has_listened { tasks.quit(1) }
  }
}
