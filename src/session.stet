// Carries out the commands of a partner who has signed in.
import io
import net
import server/listener
import ./commands { ListStyle, Request }
import ./control
import ./dates { timestamp }
import ./ledger { Resume, Upload, Uploads }
import ./listing
import ./names { Name }
import ./partners { Partner }
import ./passive { Passive, Ports }
import ./replies { Refusal, Reply }
import ./storage { Draft, Kind, Storage, place_of }
import ./transfer
import ./tree { Permit, Tree }
import ./view { View }

const idle_timeout = 5m
const entries_per_write = 100

type Session {
  partner: read Partner,
  storage: read Storage,
  ports: read Ports,
  folder: List<Name> = [],
  passive: Passive? = none,  // the port for the next transfer
  offset: Int = 0,           // where the next transfer starts
  measured: Resume? = none,  // the last SIZE's answer, if that was about an unfinished upload
  is_epsv_only: Bool = false,
}

// The library reports this only once.
spec fn has_hung_up() -> Bool { listener.Connection.wait_for returned :peer_closed }

pub fn run(edit connection: listener.Connection, partner: Partner, storage: Storage, ports: Ports) {
  // **Own tree.** Every permit in the session comes from this partner's tree.
  claim before Tree.permit(tree, _, _) { tree == partner.tree }

  // **Nobody else's.** Every unfinished upload that's looked up is looked up under this partner.
  claim before place_of(owner, _) { owner == partner.name }
  claim never uses Uploads.owners

  // **Longest match.** Whatever is listed or measured has been laid under that tree.
  claim never uses Storage.item except [View.item, View.entries]
  claim never uses Storage.entries except [View.entries]
  claim never uses Storage.folder_date except [View.date]

  // **Only my address.** Each port is opened for this connection's client, and nothing else takes a
  // connection there.
  claim before Ports.open(_, opened_for) { opened_for == old connection.socket }
  claim never uses Net.accept except [Passive.accept]

  // **Renames.** A rename happens only when the last two commands read were RNFR and then RNTO, and
  // it's given the names that those two had.
  claim before Session.rename(_, from, to) {
    spec read = control.next_command.calls
    read.size >= 2
      and read[read.size - 2].result == :rename_from(from)
      and read[read.size - 1].result == :rename_to(to)
  }

  claim never uses listener.Connection.read_line except [control.next_command]

  // **Whole or not at all.** Once the client is seen to have hung up, during any command, no file
  // gets a name. Its upload may still be set aside.
  claim before io.Folder.rename { not has_hung_up() }
  claim before io.Folder.rename_new(folder, _, _, _, into) {
    storage.stays_in_drafts(folder, into) or not has_hung_up()
  }

  Log.line("{partner.name} signed in")
  connection.idle_timeout = idle_timeout
  connection.evict_when_full = :never
  control.send(edit connection, Reply(230, "Signed in."))
  var session = Session { partner, storage, ports }
  var reader = control.Reader.new()
  var rename_source: Text? = none
  loop {
    invariant not has_hung_up()
    invariant identical(session.storage, storage)
    invariant if rename_source is some(source) {
      control.next_command.calls.last()?.result == :rename_from(source)
    }

    command = control.next_command(edit connection, edit reader)
    offered = rename_source.take()  // Whatever this command is, the next one is too late.
    reply = match command {
      :quit => return control.send(edit connection, replies.goodbye())
      :user(_) | :password(_) => Reply(503, "Already signed in.")
      :answered(answer) => answer
      :refused(refusal) => refusal.reply()
      :refused_transfer(refusal) | :refused_append(refusal) => {
        session.passive = none
        session.offset = 0
        if command is :refused_append(_) { session.measured = none }
        refusal.reply()
      }
      :refused_size(refusal) => {
        session.measured = none
        refusal.reply()
      }
      :request(request) => session.carry_out(edit connection, request) catch Refusal(refusal) {
        refusal.reply()
      }
      :rename_from(from) => {
        session.check_movable(from)
        rename_source = from
        Reply(350, "Send RNTO next.")
      } catch refusal {
        refusal.reply()
      }
      :rename_to(to) => match offered {
        some(from) => session.rename(from, to) catch refusal { refusal.reply() }
        none => Refusal.no_rename_source.reply()
      }
    }

    control.send(edit connection, reply)
  }
}

fn Session.carry_out(edit self, edit connection: listener.Connection, request: Request) -> Reply {
  // A transfer leaves no port open and no offset, however it ends.
  claim if request is :list(_, _) | :download(_) | :upload(_) | :append(_) {
    @passive is none and @offset == 0
  }

  // A hang-up ends the session.
  claim if succeeds or fails Refusal(_) { not has_hung_up() }

  // Data only moves over a connection that a passive port accepted during this command.
  claim before transfer.send(socket, _) {
    any Passive.accept returned accepted { accepted == socket }
  }

  claim before transfer.receive(socket, _) {
    any Passive.accept returned accepted { accepted == socket }
  }

  match request {
    :show_folder => Reply(257, "{quoted(@folder)} is the current folder.")
    :change_folder(written) => {
      path = @path(written)
      @view().check_folder(path)
      @folder = path
      Reply(250, "The current folder is {quoted(@folder)}.")
    }
    :size(written) => @size(written)
    :modified(written) => Reply(213, timestamp(@view().date(@path(written))))
    :passive => {
      if @is_epsv_only { fail Refusal.epsv_only }
      address = @ports.ipv4_address(connection.socket)
      passive.pasv_reply(address, @open_port(connection))
    }
    :extended_passive => passive.epsv_reply(@open_port(connection))
    :only_extended_passive => {
      @is_epsv_only = true
      Reply(200, "OK.")
    }
    :restart(offset) => {
      @offset = offset
      Reply(350, "Send RETR or STOR next.")
    }
    :list(style, written) => @list(edit connection, style, written)
    :download(written) => @download(edit connection, written)
    :upload(written) => {
      (port, offset) = @take_port_and_offset()
      @upload(
        edit connection,
        port,
        written,
        if offset > 0 { :from(Resume { offset }) } else { :afresh },
      )
    }
    :append(written) => @append(edit connection, written)
    :abort => {
      @passive = none  // Any transfer has ended by now, and has had its own reply.
      Reply(226, "No transfer is running.")
    }
    :make_folder(written) => {
      path = @path(written)
      @storage.make_folder(@partner.tree.permit(:change, path))
      Reply(257, "{quoted(path)} was created.")
    }
    :remove_folder(written) => @remove(@path(written), :folder)
    :remove_file(written) => @remove_file(@path(written))
  }
}

fn Session.size(edit self, written: Str) -> Reply {
  @measured = none
  path = @path(written)
  file = @view().file(path) catch :not_found {
    upload = @unfinished(path) else fail Refusal.not_found
    @measured = Resume { offset: upload.kept(), id: upload.id }
    return Reply(213, "{upload.kept()}")
  }

  Reply(213, "{file.size}")
}

// Returns none if the partner may no longer upload there.
fn Session.unfinished(self, path: [Name]) -> Upload? {
  accepted = @storage.accept(@upload_permit(path), @partner.name, is_resumed: true) catch refusal {
    if refusal is :disk_failed { fail refusal }
    return none
  }

  accepted.unfinished
}

fn Session.open_port(edit self, connection: listener.Connection) -> net.Port {
  @passive = none  // The old port closes first, in case it's the only one.
  opened = @ports.open(connection.socket)
  port = opened.port
  @passive = opened
  port
}

// A transfer uses up the port and the offset, even if it's refused.
fn Session.take_port_and_offset(edit self) -> (Passive, Int) {
  offset = replace(edit @offset, 0)
  (@passive.take() else fail Refusal.no_passive_port, offset)
}

fn Session.list(
  edit self,
  edit connection: listener.Connection,
  style: ListStyle,
  written: Str,
) -> Reply {
  (port, _) = @take_port_and_offset()
  var selected = listing.select(@view(), @folder, written)
  if style is :details { selected.date_fixed_folders(@view()) }
  now = Clock.now()
  transfer.run(edit connection, port, :download, socket => {
    for entries in selected.entries.chunks(entries_per_write) {
      transfer.send(socket, entries.map(entry => selected.line(entry, style, now)).join(""))
    }
  })

  transfer.complete()
}

fn Session.download(edit self, edit connection: listener.Connection, written: Str) -> Reply {
  (port, offset) = @take_port_and_offset()
  path = @path(written)
  _ = @view().file(path)
  file = @storage.download(@partner.tree.permit(:look, path), offset)
  transfer.run(
    edit connection,
    port,
    :download,
    socket => file.each_chunk(chunk => transfer.send(socket, chunk)),
  )
  Log.line("{@partner.name} downloaded {names.absolute(path)}")
  transfer.complete()
}

// Whether the draft with this name got a whole upload, and was synced after that.
spec fn is_whole(name: Str) -> Bool {
  (any io.Folder.create_new(_, created) returned file { created == name and is_received(file) })
    or any io.Folder.open_to_write(_, opened) returned file { opened == name and is_received(file) }
}

spec fn is_received(file: io.File) -> Bool {
  (any receive(_, _, draft) returned _ { draft.is_in(file) }) and after receive returned _ {
    any io.File.sync(synced) returned _ { identical(synced, file) }
  }
}

// Where an upload starts. An APPE is `unknown` unless a SIZE has told the client what was kept.
type Start = afresh | from(Resume) | unknown

fn Session.upload(
  self,
  edit connection: listener.Connection,
  port: Passive,
  written: Str,
  start: Start,
) -> Reply {
  // **Whole or not at all.** A file only gets its name once it's whole, and it's only confirmed
  // once it durably has that name.
  claim before io.Folder.rename(_, name, _, durable) { durable and is_whole(name) }
  claim before io.Folder.rename_new(folder, name, _, durable, into) {
    durable and (@storage.stays_in_drafts(folder, into) or is_whole(name))
  }

  claim before io.Folder.rename_new(folder, _, _, _, into) {
    @storage.stays_in_drafts(folder, into) or not has_hung_up()
  }

  claim if succeeds {
    io.Folder.rename returned _
      or any io.Folder.rename_new(_, _, _, _, into) returned _ { into is not none }
  }

  path = @path(written)
  accepted = @storage.accept(@upload_permit(path), @partner.name, is_resumed: start is not :afresh)
  resume: Resume? = match start {
    :afresh => none
    :from(point) if accepted.unfinished?.allows(point) == true => point
    :from(_) | :unknown => fail Refusal.cannot_continue
  }

  if accepted.permit.action is :leave {
    name = @storage.leave(accepted, resume, draft => receive(edit connection, port, draft))
    Log.line("{@partner.name} left {names.absolute(path)} as {name}")
  } else {
    @storage.save(accepted, resume, draft => receive(edit connection, port, draft))
    Log.line("{@partner.name} uploaded {names.absolute(path)}")
  }

  transfer.complete()
}

// The client sends the bytes that follow the size it was told, whatever has arrived since.
fn Session.append(edit self, edit connection: listener.Connection, written: Str) -> Reply {
  measured = @measured.take()
  (port, _) = @take_port_and_offset()
  @upload(edit connection, port, written, measured.map(point => Start.from(point)) else :unknown)
}

fn Session.upload_permit(self, path: [Name]) -> Permit {
  @partner.tree.permit(if @partner.tree.is_in_drop_box(path) { :leave } else { :change }, path)
}

fn receive(edit connection: listener.Connection, port: Passive, draft: Draft) {
  // The client closed the data connection, every write succeeded, and then the client was still
  // there and hadn't sent ABOR or QUIT.
  claim if succeeds { transfer.receive returned _ and Draft.add never failed }
  claim if succeeds { transfer.check_client_stayed returned _ }
  claim before transfer.check_client_stayed { transfer.receive returned _ }

  transfer.run(
    edit connection,
    port,
    :upload,
    must_stop: () => draft.is_wanted(),
    socket => transfer.receive(socket, chunk => draft.add(chunk)),
  )
  transfer.check_client_stayed(edit connection)
}

// The unfinished upload goes first, so that a crash can't leave it in view in the file's place.
fn Session.remove_file(self, path: [Name]) -> Reply {
  if not @storage.discard_unfinished(@upload_permit(path), @partner.name) {
    return @remove(path, :file)
  }

  Log.line("{@partner.name} discarded the unfinished {names.absolute(path)}")
  @remove(path, :file) catch refusal {
    if refusal is not :not_found | :not_a_file | :fixed_folder | :denied { fail refusal }
    Reply(250, "Removed.")
  }
}

fn Session.remove(self, path: [Name], kind: Kind) -> Reply {
  @storage.remove(@partner.tree.permit(:change, path), kind)
  Log.line("{@partner.name} removed {names.absolute(path)}")
  Reply(250, "Removed.")
}

fn Session.check_movable(self, written: Str) {
  @storage.check_movable(@partner.tree.permit(:change, @path(written)))
}

fn Session.rename(self, written_from: Text, written_to: Text) -> Reply {
  (from, to) = (@path(written_from), @path(written_to))
  (source, destination) = (@partner.tree.permit(:change, from), @partner.tree.permit(:change, to))
  @storage.rename(source, destination)
  Log.line("{@partner.name} renamed {names.absolute(from)} to {names.absolute(to)}")
  _ = @storage.discard_unfinished(destination, @partner.name)
  Reply(250, "Renamed.")
}

fn Session.path(self, written: Str) -> List<Name> { names.resolve(@folder, written) }

fn Session.view(self) -> View { View { tree: @partner.tree, storage: @storage } }

// RFC 959 doubles a quote that's inside a path.
fn quoted(path: [Name]) -> Text { "\"{names.absolute(path).replace("\"", "\"\"")}\"" }
