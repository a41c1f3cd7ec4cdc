// Lets one test run on both kinds of client. Its file needs a fake disk.
import sumcheck { Check, Client, Kind }
import sumcheck/disk { DiskClient }
import ./office { client_of, disk_client_of }

pub type EitherClient = in_memory(Client) | on_disk(DiskClient)

// The test runs once with each kind.
pub fn each_client_of(entries: [Int], folder: Path = ".", checksums: Size = 4) -> EitherClient {
  if each(true, false) {
    :in_memory(client_of(entries, checksums))
  } else {
    :on_disk(disk_client_of(entries, folder, checksums))
  }
}

pub fn EitherClient.size(self) -> Size {
  match self {
    :in_memory(client) => client.size
    :on_disk(client) => client.size()
  }
}

pub fn EitherClient.fresh_checksums(self) -> Size {
  match self {
    :in_memory(client) => client.fresh_checksums()
    :on_disk(client) => client.fresh_checksums()
  }
}

pub fn EitherClient.add(edit self, batch: [Int]) {
  match edit self {
    :in_memory(client) => client.add(batch)
    :on_disk(client) => client.add(batch)
  }
}

pub fn EitherClient.ask(edit self, kind: Kind, start: Int, end: Int) -> Check {
  match edit self {
    :in_memory(client) => client.ask(kind, start, end)
    :on_disk(client) => client.ask(kind, start, end)
  }
}

pub fn EitherClient.cancel(edit self, edit check: Check) {
  match edit self {
    :in_memory(client) => client.cancel(edit check)
    :on_disk(client) => client.cancel(edit check)
  }
}
