// The folder that a client was set up or opened in, and the only code that writes there.
//
// A `Writable` follows its path anew in each call, and that may have come to lead somewhere else.
// A package can't work through an open folder instead, so this calls `verify_and_list` before,
// during and after each write.
import grants { Readable, Writable }
import io
import system { Disk }

pub const client_file = "client"

// It stays empty. The lock can't be on the client's file, since each save replaces that.
const lock_file = "lock"

pub unique type LockedFolder {
  writable: Writable,
  // While it's open, no other folder can be given its inode.
  opened: io.File,
  // The system releases the lock when this is closed, even by the program's death.
  lock: io.File,
  // The hidden copies that the opening found and couldn't remove. Each write tries them again.
  leftovers: List<io.Entry> = [],
}

// Returns none at once if the folder is locked already, even by this program.
pub fn LockedFolder.try_lock(take writable: Writable) -> LockedFolder? {
  opened = writable.open(".", :read, none)
  lock = writable.open(lock_file, :open_or_create, none)
  match Disk.lock(lock.handle, 0, 1, :exclusive) {
    :done => LockedFolder { writable, opened, lock }
    :failed(:busy) => none
    :failed(reason) => fail lock.error(reason)
  }
}

pub fn LockedFolder.open_client(edit self) -> io.File {
  file = @writable.open(client_file, :read, none)
  if not is_same_file(stat_of(client_file, @verify_and_list()), file.stat()) { fail changed() }
  file
}

// Removes what earlier saves left when they were cut off. This is for an opening, when no save is
// under way, since a copy that's in use looks just the same.
pub fn LockedFolder.remove_hidden_copies(edit self) {
  claim if fails { Writable.remove never called }

  for entry in @verify_and_list() {
    if is_hidden_copy(entry) {
      @writable.remove(entry.name) catch _ { @leftovers.push(entry) }
    }
  }
}

// Fails with `:exists` if the folder has a client already.
pub fn LockedFolder.create_client(self, file: [u8]) {
  if stat_of(client_file, @verify_and_list()) is not none {
    fail io.Error { path: client_file, reason: :exists }
  }

  // The folder is there, so this only syncs its name, which `sync_parent` can't. It comes first,
  // since a set-up that fails may leave a client that's then opened and saved.
  @writable.make_folders(".")
  @writable.save_new(client_file, file)
  if stat_of(client_file, @verify_and_list()) is none { fail changed() }
}

// A replacement is `confirmed` if the client's file in the opened folder has a new inode
// afterwards. If not, the write went to another folder, or else writes overlapped and the old inode
// was reused.
pub type Replacement = confirmed | unconfirmed

// Replaces the file in one step, and returns once both its bytes and its name are synced.
pub fn LockedFolder.replace_client(self, file: [u8]) -> Replacement {
  claim never uses files except [files.read, Writable.remove, Writable.save_with]
  claim before Writable.save_with(_, name) {
    name == client_file and last LockedFolder.verify_and_list returned _
  }

  claim if succeeds {
    Writable.save_with returned _
      and after Writable.save_with returned _ { LockedFolder.verify_and_list returned _ }
  }

  // Nothing goes to the disk but the file's bytes, each at its own position.
  claim before Disk.write_at(_, at, data) {
    at + data.size <= file.size and data == file[at..at + data.size]
  }

  // There's one save, whose copy is filled once, from the whole file. laws/writes.stet follows the
  // bytes from there into `add`.
  claim Writable.save_with.calls.size <= 1 and LockedFolder.fill_hidden_copy.calls.size <= 1
  claim before LockedFolder.fill_hidden_copy(_, bytes) { bytes == file }
  claim if succeeds { LockedFolder.fill_hidden_copy returned _ }

  entries = @verify_and_list()
  @remove_leftovers(entries)

  // This has to pass `add` on as it is, since only tests would notice a wrapper that lost bytes.
  @writable.save_with(client_file, add => @fill_hidden_copy(file, add)) catch error {
    fail @cause_of(error)
  }

  replacement_between(entries, @verify_and_list())
}

fn LockedFolder.remove_leftovers(self, entries: [io.Entry]) {
  for entry in @leftovers {
    if entries.has(entry) { @writable.remove(entry.name) }
  }
}

// By now the save has made its hidden copy, and it keeps to the folder that has that. So it's given
// its bytes only if the opened folder has a copy, though that may be another save's.
pub fn LockedFolder.fill_hidden_copy(self, file: [u8], add: fn([u8]) fails io.Error) {
  if not @verify_and_list().any(entry => is_hidden_copy(entry)) { fail changed() }
  add(file)
}

// Returns what to blame for a write that failed. It isn't the disk if the path has gone, or a new
// lock's holder has removed the hidden copy.
fn LockedFolder.cause_of(self, error: io.Error) -> io.Error {
  _ = @verify_and_list() catch found {
    return if found.reason is :changed { found } else { error }
  }

  error
}

fn replacement_between(earlier: [io.Entry], later: [io.Entry]) -> Replacement {
  current = stat_of(client_file, later) else return :unconfirmed
  if is_same_file(stat_of(client_file, earlier), current) { :unconfirmed } else { :confirmed }
}

// This is what keeps a write out of the wrong folder. It fails with `:changed` unless the path
// leads to the folder that was opened, and the lock there is ours. Returns that folder's entries.
fn LockedFolder.verify_and_list(self) -> List<io.Entry> {
  claim if succeeds {
    last Readable.stat(_, name) returned some(found) and name == "." and is_held(found, @opened)
  }

  claim if succeeds {
    any entry in result { entry.name == lock_file and is_held(entry.stat, @lock) }
  }

  {
    if not is_same_file(@writable.readable.stat("."), @opened.stat()) { fail changed() }

    // The path may have changed again, but a listing is all of one folder, and its lock says which.
    entries = @writable.readable.list(".")
    if not is_same_file(stat_of(lock_file, entries), @lock.stat()) { fail changed() }
    entries
  } catch io.Error { reason: :missing | :not_folder | :invalid, .. } {
    // A link that loops is `:invalid`.
    fail changed()
  }
}

// A save first writes a file such as .client.c47ea73e7986f3de-2.saving~, and then renames it. That
// pattern is the standard library's. If a new toolchain changes it, no write will find its own
// copy, and every save and query will be refused with `:folder_changed` until this is updated.
fn is_hidden_copy(entry: io.Entry) -> Bool {
  rest = entry.name.strip_prefix(".{client_file}.") else return false
  (hash, turn) = (rest.strip_suffix(".saving~") else return false).cut('-')
  entry.stat.kind is :file
    and hash.size == 16
    and hash.bytes.all(byte => byte.to_digit(16) is not none)
    and (turn else "0").to_u64() is not none
}

fn stat_of(name: Str, entries: [io.Entry]) -> io.Stat? {
  entries.first_where(entry => entry.name == name)?.stat
}

fn is_same_file(found: io.Stat?, wanted: io.Stat) -> Bool {
  found is some(stat) and stat.is_same_file(wanted)
}

fn changed() -> io.Error { io.Error { path: ".", reason: :changed } }

// Says whether the open file has been found to be this one.
spec fn is_held(found: io.Stat, file: io.File) -> Bool {
  any io.File.stat(asked) returned stat {
    identical(asked, file) and stat.device == found.device and stat.inode == found.inode
  }
}
