// A path or a lock that changes in the middle of a call, before each of the call's steps in turn.
import file_details
import io
import system { At, FakeDisk, FileAccess, OpenFile, OpenMode, Overwrite }
import tasks
import sumcheck/disk { DiskClient, OpenRefused }
import ../helpers/office { counts, open, set_up }
import ../helpers/years { open_by_link, point_link_at }

with Fs, Disk, FileInfo, FileControl = FakeDisk.new()

// More than any call takes. The tests see that this is enough.
const most_steps = 20

// A rename that's made just before the step of that number, counting from 0.
data Change { step: Int, from: Path, to: Path }

data Meddler { changes: List<Change>, steps: Int = 0 }

fn Meddler.step(edit self) {
  for change in @changes {
    if change.step == @steps {
      expect Fs.rename(:path(change.from), :path(change.to)) is :done
    }
  }

  @steps += 1
}

Meddler is Disk {
  fn open(edit self, at: At, mode: OpenMode, access: FileAccess) -> Disk.open {
    @step()
    Disk.open(at, mode, access)
  }

  fn open_to_change(edit self, at: At) -> Disk.open_to_change {
    @step()
    Disk.open_to_change(at)
  }

  fn draft(edit self, folder: OpenFile, name: [u8], how: Overwrite, mode: Int?) -> Disk.draft {
    @step()
    Disk.draft(folder, name, how, mode)
  }

  fn stat_file(edit self, file: OpenFile) -> Disk.stat_file {
    @step()
    Disk.stat_file(file)
  }

  fn close(edit self, file: OpenFile) -> Disk.close {
    @step()
    Disk.close(file)
  }

  forward open_like, open_above, save_target, draft_in_turn, draft_like, create_to_replace, publish
  forward copy_range, read_at, read_at_yielding, write_at, sync, sync_yielding, resize, reserve
  forward truncate_and_reopen, size, lock, is_locked, sync_parent, unlink, keep_open, free_space
  forward real_path
}

fn link_change(step: Int, target: Path) -> Change {
  from: Path = "link-{step}"
  file_details.make_symlink(target, from)
  Change { step, from, to: "link" }
}

// Points the link elsewhere at each step, and back at each later one, or too late for the call.
fn each_detour(away: Path, back: Path) -> Meddler {
  step = each(0..most_steps)
  Meddler { changes: [link_change(step, away), link_change(each(step + 1..=most_steps), back)] }
}

// Asks a query, and expects a check only if 2026 has recorded it.
fn expect_query_is_safe(take client: DiskClient, take meddler: Meddler) {
  asked = with Disk = edit meddler {
    client.ask(:sum, 1, 4).query.check_number catch :folder_changed { 0 }
  }

  expect meddler.steps < most_steps
  expect counts(client) == (4, 4 - asked) and client.checks_asked() == asked
  _ = take client
  Disk.restart(0)
  if asked == 1 { expect counts(open("2026")) == (4, 3) }
}

test "a link that changes during a query never harms the other folder" {
  client = open_by_link()
  expect_query_is_safe(client, Meddler { changes: [link_change(each(0..most_steps), "2027")] })
  expect io.list_names("2027") == ["client", "lock"] and counts(open("2027")) == (2, 9)
}

test "a link that comes to lead nowhere during a query isn't blamed on the disk" {
  client = open_by_link()
  expect_query_is_safe(client, Meddler { changes: [link_change(each(0..most_steps), "nothing")] })
}

test "a link that changes and changes back during a query gets no check that isn't recorded" {
  client = open_by_link()
  expect_query_is_safe(client, each_detour("2027", "2026"))
  expect io.list_names("2027") == ["client", "lock"] and counts(open("2027")) == (2, 9)
}

test "nor does it if the folder has a copy that a stopped task left, and that misleads the write" {
  client = open_by_link()
  Fs.write_file("2026/.client.c47ea73e7986f3de-2.saving~", "")
  expect_query_is_safe(client, each_detour("2027", "2026"))
}

test "a link that changes during an opening never puts one client in the other's folder" {
  _ = open_by_link()
  var meddler = each_detour("2027", "2026")
  {
    client = with Disk = edit meddler { open("link") }
    years: List<Path> = ["2026", "2027"]
    for year in years {
      point_link_at(year)
      client.save() catch :folder_changed {}
    }
  } catch OpenRefused.disk_failed(io.Error { reason: :changed, .. }) {}

  expect meddler.steps < most_steps
  expect counts(open("2026")) == (4, 4) and counts(open("2027")) == (2, 9)
}

test "a link that changes during a set-up gets no client that its folder lacks" {
  folders: List<Path> = ["first", "second"]
  for folder in folders { io.make_folders(folder) }
  point_link_at("first")
  var meddler = each_detour("second", "first")
  client = with Disk = edit meddler { set_up("link") } catch :disk_failed(io.Error {
    reason: :changed,
    ..,
  }) {
    return
  }

  expect meddler.steps < most_steps
  var homes = 0
  for folder in folders {
    point_link_at(folder)
    has_client = io.exists("{folder}/client")
    client.save() catch :folder_changed { continue }
    expect has_client
    homes += 1
  }

  expect homes == 1
}

// Returns the numbers of the checks that it gets, in two tries.
fn ask_twice(edit client: DiskClient) -> List<Int> {
  var numbers = List<Int>()
  for _ in 0..2 {
    check = client.ask(:sum, 1, 4) catch :folder_changed { continue }
    numbers.push(check.query.check_number)
  }

  numbers
}

test "a program that deletes the lock during another's queries never gets the same check" {
  _ = open_by_link()
  var client = open("2026")
  (first, second) = simulate(
    only: [],
    () => tasks.all(
      () => ask_twice(edit client),
      () => {
        io.remove("2026/lock")

        // The first program's write may land in the middle of the opening, but only one can.
        var rival = open("2026") catch :disk_failed(io.Error { reason: :changed, .. }) {
          open("2026")
        }

        ask_twice(edit rival)
      },
    ),
  )

  expect second.size == 2 and not first.any(number => second.has(number))

  // The first program's write hasn't undone the second's.
  expect open("2026").checks_asked() == second[1]
}
