// A client that's kept in a folder, so that it survives a restart.

pub module

import grants { Writable }
import io
import ./client/folder { LockedFolder, Replacement, client_file }
import ./client/snapshot { Snapshot }
import ./protocol/messages { max_check_number }
import ./sumcheck { BatchRefused, Bounds, CancelRefused, Check, Client, Kind, Query, QueryRefused }

// The client is private, or a caller could ask it a query that's never saved.
pub unique type DiskClient { client: Client, locked: LockedFolder }

pub type SetUpRefused = already_set_up | in_use | disk_failed(io.Error)

pub SetUpRefused is Shown {
  fn text(self) -> Text {
    match self {
      :already_set_up => "the folder already holds a client"
      :in_use => "the folder is in use"
      :disk_failed(error) => "the disk failed: {error}"
    }
  }
}

pub type OpenRefused = no_client | damaged | in_use | disk_failed(io.Error)

pub OpenRefused is Shown {
  fn text(self) -> Text {
    match self {
      :no_client => "the folder holds no client"
      :damaged => "the folder's client is damaged"
      :in_use => "the folder's client is in use"
      :disk_failed(error) => "the disk failed: {error}"
    }
  }
}

// After `folder_changed`, saves work again once the path leads back. A client that has lost its
// lock has to be dropped and opened again.
pub type SaveRefused = folder_changed | disk_failed(io.Error)

pub SaveRefused is Shown {
  fn text(self) -> Text {
    match self {
      :folder_changed => "the path no longer leads to the client's folder, or its lock is lost"
      :disk_failed(error) => "the disk failed: {error}"
    }
  }
}

// Makes a new client in an existing folder, and returns once both are on disk. If the disk fails,
// the client may be there all the same, and can then be opened.
pub fn DiskClient.set_up(take folder: Writable, bounds: Bounds, checksums: Size) -> DiskClient
    fails SetUpRefused uses files, Random {
  claim never uses files except [
    files.read,
    LockedFolder.try_lock,
    Writable.make_folders,
    Writable.save_new,
  ]
  claim before Writable.make_folders(_, name) {
    name == "." and LockedFolder.try_lock returned some(_)
  }

  claim before Writable.save_new {
    LockedFolder.try_lock returned some(_) and Writable.make_folders(durable: true) returned _
  }

  claim if succeeds {
    result.bounds() == bounds
      and result.fresh_checksums() == checksums
      and result.checks_asked() == 0
      and result.client.has_seen([])
  }

  claim if succeeds {
    last Writable.save_new(_, name, file) returned _
      and name == client_file
      and is_file_of(file, result.client)
  }

  {
    if folder.readable.exists(client_file) { fail SetUpRefused.already_set_up }
    locked = LockedFolder.try_lock(folder) else fail SetUpRefused.in_use
    client = Client.new(bounds, checksums)

    // Another program may have set one up before we had the lock.
    file = snapshot.encode(client.snapshot())
    locked.create_client(file) catch io.Error { reason: :exists, .. } {
      fail SetUpRefused.already_set_up
    }

    DiskClient { client, locked }
  } catch io.Error(error) {
    fail SetUpRefused.disk_failed(error)
  }
}

// Returns the folder's client as it was last saved. Nobody else can open it until it's dropped.
pub fn DiskClient.open(take folder: Writable) -> DiskClient fails OpenRefused uses files {
  claim never panics
  claim never uses files except [files.read, LockedFolder.try_lock, read_snapshot, Writable.remove]
  claim before read_snapshot { LockedFolder.try_lock returned some(_) }
  claim if succeeds {
    last read_snapshot returned some(saved) and result.client.is_saved_as(saved)
  }

  claim if succeeds { result.client.owns_no_earlier_check() }
  claim if fails { Writable.remove never called }

  {
    // This comes first so that no lock file is left in a folder that isn't a client's.
    if not folder.readable.exists(client_file) { fail OpenRefused.no_client }
    var locked = LockedFolder.try_lock(folder) else fail OpenRefused.in_use
    saved = read_snapshot(edit locked) else fail OpenRefused.damaged
    locked.remove_hidden_copies()
    DiskClient { client: Client.restore(saved), locked }
  } catch io.Error(error) {
    fail OpenRefused.disk_failed(error)
  }
}

pub fn DiskClient.bounds(self) -> Bounds { @client.bounds }

// Returns the number of entries so far, which after a restart is where to go on streaming from.
pub fn DiskClient.size(self) -> Size { @client.size }

pub fn DiskClient.checks_asked(self) -> Size { @client.checks_asked }
pub fn DiskClient.fresh_checksums(self) -> Size { @client.fresh_checksums() }

// Works like `Client.add`. The entries are lost in a restart unless a save or a query follows.
pub fn DiskClient.add(edit self, batch: [Int]) fails BatchRefused uses nothing {
  claim never allocates
  claim if fails { identical(self, old self) }
  claim every entries: [Int] {
    if succeeds and (old @client).has_seen(entries) { @client.has_seen(entries + batch) }
  }

  @client.add(batch)
}

// Once this returns, the entries so far survive a power cut.
pub fn DiskClient.save(self) fails SaveRefused uses files {
  claim if succeeds { @was_saved() }
  claim before write_snapshot(_, saved) { @client.is_saved_as(saved) }

  // Tasks may save together, since this only reads the client. So a good write can be unconfirmed.
  _ = write_snapshot(@locked, @client.snapshot())
}

// Works like `Client.ask`, and saves the client before it returns the check. If that fails, the
// query costs nothing unless a restart comes before the next save.
pub fn DiskClient.ask(edit self, kind: Kind, start: Int, end: Int) -> Check
    fails QueryRefused | SaveRefused uses files {
  spec is_allowed = 0 <= start <= end <= (old self).size() and (old self).fresh_checksums() > 0

  claim never uses files except [write_snapshot]
  claim (fails QueryRefused) == not is_allowed
  claim write_snapshot.calls.size == Int(is_allowed)
  claim if fails { identical(self, old self) }
  claim (fails SaveRefused) == (write_snapshot failed _ or write_snapshot returned :unconfirmed)

  // By the time that anyone has the check, the folder has neither its point nor its number to give.
  claim if succeeds { @was_saved() }
  claim if succeeds {
    (old @client).points() == @client.points() + [result.point()]
      and result.query.check_number == @checks_asked() == (old self).checks_asked() + 1
  }

  // It's the check that a client with no folder would have given, so the same laws hold of it.
  claim if succeeds {
    result.is_new()
      and @client.owns(result)
      and result.query == Query {
        check_number: @checks_asked(),
        bounds: @bounds(),
        size: @size(),
        kind,
        start,
        end,
      }
  }

  claim every entries: [Int] {
    if succeeds and (old @client).has_seen(entries) {
      @client.has_seen(entries) and result.is_about(entries)
    }
  }

  @client.save_then_ask(kind, start, end, saved => {
    // No other write can overlap a call that edits the client, so an unconfirmed one went astray.
    if write_snapshot(@locked, saved) is :unconfirmed { fail SaveRefused.folder_changed }
  })
}

// Works like `Client.cancel`. The checksum is lost in a restart unless a save or a query follows.
pub fn DiskClient.cancel(edit self, edit check: Check) fails CancelRefused uses nothing {
  claim never panics
  claim succeeds
    == ((old @client).owns(old check)
      and (old check).is_new()
      and old check.query.size == (old self).size()
      and (old self).checks_asked() + (old self).fresh_checksums() < max_check_number)

  claim if fails { identical(self, old self) and identical(check, old check) }
  claim if succeeds {
    @client.points() == (old @client).points() + [(old check).point()] and check.is_cancelled()
  }

  claim @checks_asked() == (old self).checks_asked()
  claim every entries: [Int] {
    if (old @client).has_seen(entries) and (old check).is_about(entries) {
      @client.has_seen(entries)
    }
  }

  @client.cancel(edit check)
}

// Returns none if the file is damaged.
fn read_snapshot(edit locked: LockedFolder) -> Snapshot? {
  claim if succeeds and result is not none {
    last io.File.read_all returned file and snapshot.is_intact(file)
  }

  claim every io.File.read_all returned file {
    every saved: Snapshot {
      if snapshot.holds(file, saved) { succeeds and result == saved }
    }
  }

  file = locked.open_client()

  // A file that has been lengthened may not fit in memory.
  header = try file.read_exact(0, snapshot.header_size)
  if not snapshot.begins_file_of(header, file.size()) { return none }
  snapshot.decode(file.read_all())
}

fn write_snapshot(locked: LockedFolder, saved: Snapshot) -> Replacement fails SaveRefused {
  claim if succeeds {
    last LockedFolder.replace_client(_, file) returned _ and snapshot.holds(file, saved)
  }

  claim before LockedFolder.fill_hidden_copy(_, file) { snapshot.holds(file, saved) }

  locked.replace_client(snapshot.encode(saved)) catch error {
    fail if error.reason is :changed { :folder_changed } else { :disk_failed(error) }
  }
}

spec fn is_file_of(file: [u8], client: Client) -> Bool {
  any saved: Snapshot { snapshot.holds(file, saved) and client.is_saved_as(saved) }
}

// Says whether the latest write succeeded, and was of the client as it is now.
spec fn DiskClient.was_saved(self) -> Bool {
  last write_snapshot(_, saved) returned _ and @client.is_saved_as(saved)
}
