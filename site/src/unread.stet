// What was found in place of a book, and couldn't be read. Each text is kept among the browser's
// files until its notice is dismissed, so that it takes none of the new book's room.
import browser
import codec
import sha256
import storage
import ./book
import ./story/travelogue { Travelogue }

const folder = "unread/"

// The book's slot copies a text that it can't read to this key, as it saves over it.
const leftover_key = "{book.key}.unread"

// A dismissal leaves an empty file, since a crash can bring the damaged text back.
type Status = begun_anew | recovered | dismissed

// A file's key has the hash of its text, and its name is its status.
var files = Map<Text, File>()

live other_tabs = storage.watch(folder, on.outside_change: refresh())

pub data Notice { key: Text, file: File, is_recovered: Bool }

// They're shown one at a time.
pub var notice: Notice? = none

pub fn load() {
  stored = await Storage.files(folder) else return
  @files = Map.of(stored, ((key, file)) => (copy key, copy file))
  for (key, _) in stored {
    if Storage.get(:local, key) is not none { dismiss(key) }
  }

  show_first()
}

action refresh() {
  restart if running

  await load()
}

// Returns false if the text couldn't be stored, and so has to stay where it was found.
pub fn keep(bytes: [u8], is_recovered: Bool) -> Bool {
  await store(key_for(bytes), if is_recovered { :recovered } else { :begun_anew }, bytes)
}

// Returns true if localStorage has a text under this key, and it can now be let go.
pub fn set_aside(key: Str, sound_spares: [Travelogue]) -> Bool {
  text = Storage.get(:local, key) else return false

  // A crash can bring back a text that has been dealt with, but then the next book has a spare.
  if not sound_spares.is_empty() and @files.has(key_for(text)) { return true }
  await keep(text, is_recovered: sound_spares.any(spare => not spare.entries.is_empty()))
}

pub fn has_leftover() -> Bool { Storage.get(:local, leftover_key) is not none }

pub fn set_aside_leftover(sound_spares: [Travelogue]) {
  if await set_aside(leftover_key, sound_spares) { drop_leftover() }
}

fn drop_leftover() { _ = Storage.set(:local, leftover_key, none) }

pub action dismiss(key: Text) {
  overlap if running

  if Storage.get(:local, leftover_key) is some(text) and key_for(text) == key { drop_leftover() }

  // A reload can cut a file's write short, and this reminds the next visit to finish it.
  _ = Storage.set(:local, key, "dismissed")
  if await store(key, :dismissed, []) { _ = Storage.set(:local, key, none) }
}

fn key_for(bytes: [u8]) -> Text { "{folder}{codec.hex(sha256.sha256(bytes))}" }

fn store(key: Str, status: Status, bytes: [u8]) -> Bool {
  file = Files.from_bytes(status.name, "text/plain", bytes)
  @files[key] = file
  show_first()
  await Storage.set_file(key, file)
}

fn show_first() {
  @notice = none
  for key, file in @files {
    status = Status.from_name(Files.name(file))
    if status == :dismissed { continue }
    @notice = Notice { key, file, is_recovered: status == :recovered }
    return
  }
}
