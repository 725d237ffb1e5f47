// The legs of the journey, from which the chart is drawn. They're kept among the browser's files,
// where they outlast a crash and take none of the book's room.
//
// Each leg has its own key, and only the window that flies it adds to it, so windows can't write
// over each other.
import browser
import page
import ./chart/leg { Leg, Point, Slack }
import ./land/grid { Area }
import ./land/terrain { Seed }

pub const folder = "chart/"

// A leg is written whole each time, so a new one is begun once it's this long.
const longest = 400

// A reload can cut a file's write short, so this text passes the last leg on to the next page.
const handover_key = "last-leg"

var country: Seed? = none

// A key is made of the country, the visit and a count.
var visit = ""
var count = 0

pub var all = Map<Text, Leg>()
var unsaved = Set<Text>()

// How big each file was when it was read, which tells whether it has grown.
var sizes = Map<Text, Int>()

// The keys of the files that aren't legs. They stay until their notice is dismissed.
var damaged = List<Text>()
var is_unavailable = false
var has_write_failed = false

pub live is_damaged = not @damaged.is_empty()

pub live warning: Str? = if @is_unavailable {
  "The chart couldn’t be read in this browser, and may not be saved."
} else if @has_write_failed {
  "The chart can’t be saved, so its newest parts may be lost."
} else {
  none
}

fn folder_of(seed: Seed) -> Text { "{folder}{seed}/" }

fn current_key() -> Text { "{@visit}-{@count}" }

// Begins a new visit, whose route isn't joined to any other.
pub fn turn_to(seed: Seed) {
  @country = seed
  @visit = "{folder_of(seed)}{page.uuid()}"
  @all.clear()
  @unsaved.clear()
  @sizes.clear()
  @damaged.clear()
  refresh()
}

pub fn see(view: Area, slack: Slack) { add(leg => leg.see(view, slack)) }

pub fn pass(point: Point, is_flight_back: Bool, slack: Slack) {
  add(leg => leg.pass(point, is_flight_back, slack))
}

fn add(grow: pure fn(edit Leg) -> Bool) {
  if @country is none { return }
  if @all.get(current_key()) is some(full) and full.size() >= longest {
    sequel = full.sequel()
    @count += 1
    @all[current_key()] = sequel
  }

  key = current_key()
  if not grow(edit @all.get_or_insert(key, Leg {})) { return }
  @unsaved.add(key)

  // Only a leg that has a file can be handed over.
  if not @sizes.has(key) {
    @sizes[key] = 0
    save()
  }
}

task save_often {
  loop {
    await sleep(2s)
    save()
  }
}

task save_on_leaving {
  loop {
    await Window.wait_for(["visibilitychange", "pagehide"])
    save()
    if @all.get(current_key()) is some(leg) {
      _ = Storage.set(:session, handover_key, "{current_key()} {leg.to_text()}")
    }
  }
}

// It stops at the first failure, and the next save tries again.
action save() {
  overlap if running

  for key in @unsaved.keys() {
    if not @unsaved.swap_remove(key) { continue }
    is_stored = await Storage.set_file(key, File([@all[key].to_text()], "leg.txt"))
    @has_write_failed = not is_stored
    if is_stored { continue }
    if @all.has(key) { @unsaved.add(key) }
    return
  }
}

pub action refresh() {
  queue if running

  await read()
}

// Takes in what other visits have flown.
pub fn read() {
  visit_at_start = copy @visit
  listing = await Storage.files(folder_of(@country else return))
  @is_unavailable = listing is none
  files = listing else return

  var grown = List<(Text, Leg, Int)>(), unread = List<Text>()
  for (key, file) in files {
    if key.starts_with(@visit) or @sizes.get(key) == Files.size(file) { continue }
    match Leg.from_text(await Files.read_text(file) else "") {
      some(leg) => grown.push((key, leg, Files.size(file)))
      none => unread.push(key)
    }
  }

  if @visit != visit_at_start { return }
  @damaged = unread
  for (key, leg, size) in take grown {
    @all[key] = leg
    @sizes[key] = size
  }

  kept = Set.of(files.map(((key, _)) => copy key))
  @all.retain((key, _) => key.starts_with(@visit) or kept.has(key))
  @unsaved.retain(key => @all.has(key))
  take_over()
}

// It only adds to a leg that's there, so it can't bring back a chart that has been erased.
fn take_over() {
  handed = Storage.get(:session, handover_key) else return
  _ = Storage.set(:session, handover_key, none)
  (key, some(text)) = handed.cut(' ') else return
  leg = Leg.from_text(text) else return
  if @all.get(key) is some(stored) and stored.size() < leg.size() {
    @all[key] = leg
    @unsaved.add(key)
    save()
  }
}

pub action dismiss_damage() {
  overlap if running

  // A window that's still open may have written one of them afresh.
  await read()
  for key in replace(edit @damaged, []) { _ = await Storage.set_file(key, none) }
}

pub action erase(seeds: Set<Seed>) {
  overlap if running

  is_open = @country is some(seed) and seeds.has(seed)
  if is_open { turn_to(@country else return) }
  for seed in seeds {
    for (key, _) in await Storage.files(folder_of(seed)) else [] {
      _ = await Storage.set_file(key, none)
    }
  }

  if is_open { refresh() }
}
