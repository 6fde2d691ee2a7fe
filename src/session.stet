// Carries out the commands of a partner who has signed in.
import io
import net
import server/listener
import ./commands { ListStyle, Request, Uses }
import ./control
import ./folder_dates { date_of }
import ./ledger { Resume, Upload, Uploads }
import ./listing
import ./names { Name }
import ./partners { Partner }
import ./passive { Passive, Ports }
import ./replies { Refusal, Reply }
import ./storage { Draft, Kind, Storage, place_of }
import ./time_formats { timestamp }
import ./transfer
import ./tree { Permit, Tree }
import ./view { View }

const idle_timeout = 5m

type Session {
  partner: read Partner,
  storage: read Storage,
  ports: read Ports,
  folder: List<Name> = [],
  setup: Setup = Setup {},
  is_epsv_only: Bool = false,
}

// What commands have set for a later one to use up.
data Setup {
  passive: Passive? = none,  // the port for the next transfer
  offset: Int = 0,           // where the next transfer starts
  measured: Resume? = none,  // the last SIZE's answer, if that was about an unfinished upload
}

fn Setup.take_port(edit self) -> Passive { @passive.take() else fail Refusal.no_passive_port }

// The library reports this only once.
spec fn has_hung_up() -> Bool { listener.Connection.wait_for returned :peer_closed }

pub fn run(edit connection: listener.Connection, partner: Partner, storage: Storage, ports: Ports) {
  // **Own tree.** Every permit in the session comes from this partner's tree.
  claim before Tree.permit(tree, _, _) { tree == partner.tree }

  // **Nobody else's.** Every unfinished upload that's looked up is looked up under this partner.
  claim before place_of(owner, _) { owner == partner.name }
  claim never uses Uploads.owners

  // **Longest match.** Whatever is listed or measured has been laid under that tree.
  claim never uses Storage.item except [View.item, View.entries]
  claim never uses Storage.entries except [View.entries]
  claim never uses Storage.folder_date except [date_of]

  // **Only my address.** Each port is opened for this connection's client, and nothing else takes a
  // connection there.
  claim before Ports.open(_, opened_for) { opened_for == old connection.socket }
  claim never uses Net.accept except [Passive.accept]

  // **Renames.** A rename happens only when the last two commands read were RNFR and then RNTO, and
  // it's given the names that those two had.
  claim before Session.rename(_, from, to) {
    spec read = control.next_command.calls
    read.size >= 2
      and read[read.size - 2].result == :rename_from(from)
      and read[read.size - 1].result == :rename_to(to)
  }

  claim never uses listener.Connection.read_line except [control.next_command]

  // **Whole or not at all.** Once the client is seen to have hung up, during any command, no file
  // gets a name. Its upload may still be set aside.
  claim before io.Folder.rename { not has_hung_up() }
  claim before io.Folder.rename_new(folder, _, _, _, into) {
    storage.stays_in_drafts(folder, into) or not has_hung_up()
  }

  Log.line("{partner.name} signed in")
  connection.idle_timeout = idle_timeout
  connection.evict_when_full = :never
  control.send(edit connection, Reply(230, "Signed in."))
  var session = Session { partner, storage, ports }
  var reader = control.Reader.new()
  var rename_source: Text? = none
  loop {
    invariant not has_hung_up()
    invariant identical(session.storage, storage)
    invariant if rename_source is some(source) {
      control.next_command.calls.last()?.result == :rename_from(source)
    }

    command = control.next_command(edit connection, edit reader)
    offered = rename_source.take()  // Whatever this command is, the next one is too late.
    reply = match command {
      :quit => return control.send(edit connection, replies.goodbye())
      :user(_) | :password(_) => Reply(503, "Already signed in.")
      :answered(answer) => answer
      :refused(refusal, uses) => {
        _ = session.use_up(uses)
        refusal.reply()
      }
      :request(request) => session.carry_out(edit connection, request) catch Refusal(refusal) {
        refusal.reply()
      }
      :rename_from(from) => {
        session.check_movable(from)
        rename_source = from
        Reply(350, "Send RNTO next.")
      } catch refusal {
        refusal.reply()
      }
      :rename_to(to) => match offered {
        some(from) => session.rename(from, to) catch refusal { refusal.reply() }
        none => Refusal.no_rename_source.reply()
      }
    }

    control.send(edit connection, reply)
  }
}

fn Session.carry_out(edit self, edit connection: listener.Connection, request: Request) -> Reply {
  // A transfer leaves no port open and no offset, however it ends.
  claim if request is :list(_, _) | :download(_) | :upload(_) | :append(_) {
    @setup.passive is none and @setup.offset == 0
  }

  // A hang-up ends the session.
  claim if succeeds or fails Refusal(_) { not has_hung_up() }

  // Data only moves over a connection that a passive port accepted during this command.
  claim before transfer.send(socket, _) {
    any Passive.accept returned accepted { accepted == socket }
  }

  claim before transfer.receive(socket, _) {
    any Passive.accept returned accepted { accepted == socket }
  }

  var used = @use_up(request.uses())
  match request {
    :show_folder => Reply(257, "{quoted(@folder)} is the current folder.")
    :change_folder(written) => {
      path = @path(written)
      @view().check_folder(path)
      @folder = path
      Reply(250, "The current folder is {quoted(@folder)}.")
    }
    :size(written) => @size(written)
    :modified(written) => Reply(213, timestamp(date_of(@view(), @path(written))))
    :passive => {
      if @is_epsv_only { fail Refusal.epsv_only }
      address = @ports.ipv4_address(connection.socket)
      passive.pasv_reply(address, @open_port(connection))
    }
    :extended_passive => passive.epsv_reply(@open_port(connection))
    :only_extended_passive => {
      @is_epsv_only = true
      Reply(200, "OK.")
    }
    :restart(offset) => {
      @setup.offset = offset
      Reply(350, "Send RETR or STOR next.")
    }
    :list(style, written) => @list(edit connection, used.take_port(), style, written)
    :download(written) => @download(edit connection, used.take_port(), written, used.offset)
    :upload(written) => {
      start: Start = if used.offset > 0 { :from(Resume { offset: used.offset }) } else { :afresh }
      @upload(edit connection, used.take_port(), written, start)
    }
    :append(written) => {
      // The client sends the bytes that follow the size it was told, whatever has arrived since.
      start: Start = if used.measured is some(point) { :from(point) } else { :unknown }
      @upload(edit connection, used.take_port(), written, start)
    }
    :abort => {
      @setup.passive = none  // Any transfer has ended by now, and has had its own reply.
      Reply(226, "No transfer is running.")
    }
    :make_folder(written) => {
      path = @path(written)
      @storage.make_folder(@partner.tree.permit(:change, path))
      Reply(257, "{quoted(path)} was created.")
    }
    :remove_folder(written) => @remove(@path(written), :folder)
    :remove_file(written) => @remove_file(@path(written))
  }
}

// Takes what a command uses up out of the session. The port closes when the result is dropped.
fn Session.use_up(edit self, uses: Uses) -> Setup {
  var used = Setup {}
  if uses.port_and_offset {
    used.passive = @setup.passive.take()
    used.offset = replace(edit @setup.offset, 0)
  }

  if uses.last_size { used.measured = @setup.measured.take() }
  used
}

fn Session.size(edit self, written: Str) -> Reply {
  path = @path(written)
  file = @view().file(path) catch :not_found {
    upload = @unfinished(path) else fail Refusal.not_found
    @setup.measured = Resume { offset: upload.kept(), id: upload.id }
    return Reply(213, "{upload.kept()}")
  }

  Reply(213, "{file.size}")
}

// Returns none if the partner may no longer upload there.
fn Session.unfinished(self, path: [Name]) -> Upload? {
  accepted = @storage.accept(@upload_permit(path), @partner.name, is_resumed: true) catch refusal {
    if refusal is :disk_failed { fail refusal }
    return none
  }

  accepted.unfinished
}

fn Session.open_port(edit self, connection: listener.Connection) -> net.Port {
  @setup.passive = none  // The old port closes first, in case it's the only one.
  opened = @ports.open(connection.socket)
  port = opened.port
  @setup.passive = opened
  port
}

fn Session.list(
  self,
  edit connection: listener.Connection,
  port: Passive,
  style: ListStyle,
  written: Str,
) -> Reply {
  listed = listing.prepare(@view(), @folder, written, style)
  now = Clock.now()
  transfer.run(
    edit connection,
    port,
    :download,
    socket => listed.each_chunk(now, chunk => transfer.send(socket, chunk)),
  )
  transfer.complete()
}

fn Session.download(
  self,
  edit connection: listener.Connection,
  port: Passive,
  written: Str,
  offset: Int,
) -> Reply {
  path = @path(written)
  _ = @view().file(path)
  file = @storage.download(@partner.tree.permit(:look, path), offset)
  transfer.run(
    edit connection,
    port,
    :download,
    socket => file.each_chunk(chunk => transfer.send(socket, chunk)),
  )
  Log.line("{@partner.name} downloaded {names.absolute(path)}")
  transfer.complete()
}

// Whether the draft with this name got a whole upload, and was synced after that.
spec fn is_whole(name: Str) -> Bool {
  (any io.Folder.create_new(_, created) returned file { created == name and is_received(file) })
    or any io.Folder.open_to_write(_, opened) returned file { opened == name and is_received(file) }
}

spec fn is_received(file: io.File) -> Bool {
  (any receive(_, _, draft) returned _ { draft.is_in(file) }) and after receive returned _ {
    any io.File.sync(synced) returned _ { identical(synced, file) }
  }
}

// Where an upload starts. An APPE is `unknown` unless a SIZE has told the client what was kept.
type Start = afresh | from(Resume) | unknown

fn Session.upload(
  self,
  edit connection: listener.Connection,
  port: Passive,
  written: Str,
  start: Start,
) -> Reply {
  // **Whole or not at all.** A file only gets its name once it's whole, and it's only confirmed
  // once it durably has that name.
  claim before io.Folder.rename(_, name, _, durable) { durable and is_whole(name) }
  claim before io.Folder.rename_new(folder, name, _, durable, into) {
    durable and (@storage.stays_in_drafts(folder, into) or is_whole(name))
  }

  claim before io.Folder.rename { not has_hung_up() }
  claim before io.Folder.rename_new(folder, _, _, _, into) {
    @storage.stays_in_drafts(folder, into) or not has_hung_up()
  }

  claim if succeeds {
    io.Folder.rename returned _
      or any io.Folder.rename_new(_, _, _, _, into) returned _ { into is not none }
  }

  path = @path(written)
  accepted = @storage.accept(@upload_permit(path), @partner.name, is_resumed: start is not :afresh)
  resume: Resume? = match start {
    :afresh => none
    :from(point) if accepted.unfinished?.allows(point) == true => point
    :from(_) | :unknown => fail Refusal.cannot_continue
  }

  if accepted.permit.action is :leave {
    name = @storage.leave(accepted, resume, draft => receive(edit connection, port, draft))
    Log.line("{@partner.name} left {names.absolute(path)} as {name}")
  } else {
    @storage.save(accepted, resume, draft => receive(edit connection, port, draft))
    Log.line("{@partner.name} uploaded {names.absolute(path)}")
  }

  transfer.complete()
}

fn Session.upload_permit(self, path: [Name]) -> Permit {
  @partner.tree.permit(if @partner.tree.is_in_drop_box(path) { :leave } else { :change }, path)
}

fn receive(edit connection: listener.Connection, port: Passive, draft: Draft) {
  // The client closed the data connection, every write succeeded, and then the client was still
  // there and hadn't sent ABOR or QUIT.
  claim if succeeds { transfer.receive returned _ and Draft.add never failed }
  claim if succeeds { transfer.check_client_stayed returned _ }
  claim before transfer.check_client_stayed { transfer.receive returned _ }

  transfer.run(
    edit connection,
    port,
    :upload,
    must_stop: () => draft.is_wanted(),
    socket => transfer.receive(socket, chunk => draft.add(chunk)),
  )
  transfer.check_client_stayed(edit connection)
}

// The unfinished upload goes first, so that a crash can't leave it in view in the file's place.
fn Session.remove_file(self, path: [Name]) -> Reply {
  if not @storage.discard_unfinished(@upload_permit(path), @partner.name) {
    return @remove(path, :file)
  }

  Log.line("{@partner.name} discarded the unfinished {names.absolute(path)}")
  @remove(path, :file) catch refusal {
    if not means_no_file(refusal) { fail refusal }
    Reply(250, "Removed.")
  }
}

// Whether a refusal of DELE only says that the partner has no file there. If an unfinished upload
// was discarded, there's then nothing left to do, so the DELE has succeeded.
table means_no_file(refusal: Refusal) -> Bool {
  :not_found    => true  // the usual case, since the upload never finished
  :not_a_file   => true  // A folder has taken the name.
  :fixed_folder => true  // So has one that a later config attached for someone.
  :denied       => true  // It's in a drop box, whose files are out of reach.
  _             => false
}

fn Session.remove(self, path: [Name], kind: Kind) -> Reply {
  @storage.remove(@partner.tree.permit(:change, path), kind)
  Log.line("{@partner.name} removed {names.absolute(path)}")
  Reply(250, "Removed.")
}

fn Session.check_movable(self, written: Str) {
  @storage.check_movable(@partner.tree.permit(:change, @path(written)))
}

fn Session.rename(self, written_from: Text, written_to: Text) -> Reply {
  (from, to) = (@path(written_from), @path(written_to))
  (source, destination) = (@partner.tree.permit(:change, from), @partner.tree.permit(:change, to))
  @storage.rename(source, destination)
  Log.line("{@partner.name} renamed {names.absolute(from)} to {names.absolute(to)}")
  _ = @storage.discard_unfinished(destination, @partner.name)
  Reply(250, "Renamed.")
}

fn Session.path(self, written: Str) -> List<Name> { names.resolve(@folder, written) }

fn Session.view(self) -> View { View { tree: @partner.tree, storage: @storage } }

// RFC 959 doubles a quote that's inside a path.
fn quoted(path: [Name]) -> Text { "\"{names.absolute(path).replace("\"", "\"\"")}\"" }
