// What was found in place of a book, and couldn't be read. Each text is kept among the browser's
// files until its notice is dismissed, so that it takes none of the new book's room.
import browser
import codec
import sha256
import storage

const folder = "unread/"

// A slot copies a text that it can't read to this key, as it saves over it.
pub const leftover_key = "travelogue.unread"

// A dismissal leaves an empty file, since a crash can bring the damaged text back.
type Status = begun_anew | recovered | dismissed

// A file's key has the hash of its text, and its name is its status.
var files = Map<Text, File>()

live other_tabs = storage.watch(folder, on.outside_change: refresh())

pub data Notice { key: Text, file: File, is_recovered: Bool }

// They're shown one at a time.
pub var notice: Notice? = none

pub fn load() {
  stored = await Storage.files(folder) else return
  @files = Map.of(stored, ((key, file)) => (copy key, copy file))
  for (key, _) in stored {
    if Storage.get(:local, key) is not none { dismiss(key) }
  }

  show_first()
}

action refresh() {
  restart if running

  await load()
}

pub fn has(bytes: [u8]) -> Bool { @files.has(key_for(bytes)) }

// Returns false if the text couldn't be stored, and so has to stay where it was found.
pub fn keep(bytes: [u8], is_recovered: Bool) -> Bool {
  await store(key_for(bytes), if is_recovered { :recovered } else { :begun_anew }, bytes)
}

pub action dismiss(key: Text) {
  overlap if running

  if Storage.get(:local, leftover_key) is some(text) and key_for(text) == key {
    _ = Storage.set(:local, leftover_key, none)
  }

  // A reload can cut a file's write short, and this reminds the next visit to finish it.
  _ = Storage.set(:local, key, "dismissed")
  if await store(key, :dismissed, []) { _ = Storage.set(:local, key, none) }
}

fn key_for(bytes: [u8]) -> Text { "{folder}{codec.hex(sha256.sha256(bytes))}" }

fn store(key: Str, status: Status, bytes: [u8]) -> Bool {
  file = Files.from_bytes(status.name, "text/plain", bytes)
  @files[key] = file
  show_first()
  await Storage.set_file(key, file)
}

fn show_first() {
  @notice = none
  for key, file in @files {
    status = Status.from_name(Files.name(file))
    if status == :dismissed { continue }
    @notice = Notice { key, file, is_recovered: status == :recovered }
    return
  }
}
