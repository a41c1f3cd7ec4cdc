// Programs that keep clients while links, folders and locks change between their calls, against a
// plain model that knows which folder is which.
import io
import sumcheck { Element, Prover }
import system { FakeDisk }
import sumcheck/disk { DiskClient }
import ../helpers/office { leave_saved, ledger, open }
import ../helpers/years { point_link_at }

with Fs, Disk, FileInfo, FileControl = FakeDisk.new()

type Name = red | green | blue
type Way = link | name(Name)

// A u8 picks one of the clients that are open.
type Step =
  | open(Way)
  | drop(u8)
  | add_and_save(u8)
  | ask(u8)
  | point_link(Name)
  | swap(Name, Name)
  | delete(Name)
  | set_up_anew(Name)
  | delete_lock(Name)
  | replace_lock(Name)

// What a folder has recorded.
data Folder { size: Int = 4, asked: Int = 0 }

// An open client, and the position of its folder in `World.folders`.
data Program { client: DiskClient, way: Way, folder: Int, has_lock: Bool = true }

data World {
  folders: List<Folder> = [],
  names: [Int?; 3] = [none, none, none],
  link: Name = :red,
  programs: List<Program> = [],
  first_challenges: List<Element> = [],
}

fn path_of(name: Name) -> Path { "./{name}" }

fn World.follow(self, way: Way) -> Int? {
  match way {
    :link => @names[Int(@link)]
    :name(name) => @names[Int(name)]
  }
}

fn World.may_write(self, at: Int) -> Bool {
  program = @programs[at]
  program.has_lock and @follow(program.way) == program.folder
}

fn World.open(edit self, way: Way) {
  path: Path = if way is :name(name) { path_of(name) } else { "link" }
  folder = @follow(way) else {
    expect open(path) fails :no_client
    return
  }

  if @programs.any(program => program.folder == folder and program.has_lock) {
    expect open(path) fails :in_use
    return
  }

  client = open(path)
  expect Folder { size: client.size(), asked: client.checks_asked() } == @folders[folder]
  @programs.push(Program { client, way, folder })
}

fn World.add_and_save(edit self, at: Int) {
  may_write = @may_write(at)
  edit program = @programs[at]
  if program.client.size() < 8 { program.client.add([0]) }
  if not may_write {
    expect program.client.save() fails :folder_changed
    return
  }

  program.client.save()
  @folders[program.folder].size = program.client.size()
}

fn World.ask(edit self, at: Int) {
  may_write = @may_write(at)
  edit program = @programs[at]
  if program.client.fresh_checksums() == 0 {
    expect program.client.ask(:sum, 0, 0) fails :no_fresh_checksum
    return
  }

  if not may_write {
    expect program.client.ask(:sum, 0, 0) fails :folder_changed
    return
  }

  var check = program.client.ask(:sum, 0, 0)
  edit folder = @folders[program.folder]
  folder = Folder { size: program.client.size(), asked: folder.asked + 1 }
  expect check.query.check_number == folder.asked

  zeros = List.filled(8, 0)
  reply = Prover.new(zeros, check.query).reply
  :challenge(challenge) = check.receive(reply) else panic("an empty range's sum is 0")
  expect not @first_challenges.has(challenge.coordinate)
  @first_challenges.push(challenge.coordinate)
}

fn World.run(edit self, step: Step) {
  count = @programs.size
  match step {
    :open(way) => @open(way)
    :drop(pick) => if count > 0 { _ = @programs.remove(Int(pick) % count) }
    :add_and_save(pick) => if count > 0 { @add_and_save(Int(pick) % count) }
    :ask(pick) => if count > 0 { @ask(Int(pick) % count) }
    :point_link(name) => {
      point_link_at(path_of(name))
      @link = name
    }
    :swap(first, second) => if first != second {
      moves: List<(Path, Path)> = [
        (path_of(first), "aside"),
        (path_of(second), path_of(first)),
        ("aside", path_of(second)),
      ]

      for (from, to) in moves {
        if io.exists(from) { io.rename(from, to) }
      }

      @names.swap(Int(first), Int(second))
    }
    :delete(name) => {
      io.remove_tree(path_of(name))
      @names[Int(name)] = none
    }
    :set_up_anew(name) => {
      io.remove_tree(path_of(name))
      leave_saved(ledger, path_of(name))
      @names[Int(name)] = @folders.size
      @folders.push(Folder {})
    }
    :delete_lock(name) | :replace_lock(name) => if @names[Int(name)] is some(folder) {
      lock: Path = "{path_of(name)}/lock"
      if step is :delete_lock(_) { io.remove(lock) } else { io.save(lock, "") }
      for edit program in @programs {
        if program.folder == folder { program.has_lock = false }
      }
    }
  }
}

test "each folder holds just what its own client saved, and no check repeats" (steps: List<Step>) {
  var world = World {}
  start: List<Step> = [
    :set_up_anew(:red),
    :set_up_anew(:green),
    :point_link(:red),
    :open(:link),
    :open(:name(:green)),
  ]

  for step in start + steps { world.run(step) }

  world.programs.clear()
  Disk.restart(0)
  for name in Name.all { world.open(:name(name)) }
}
