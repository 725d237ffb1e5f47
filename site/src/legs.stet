// The legs of the journey, from which the chart is drawn. They're kept among the browser's files,
// where they outlast a crash and take none of the book's room.
//
// Each leg has its own key, and only the window that flies it adds to it, so windows can't write
// over each other.
import browser
import page
import storage
import ./chart/leg { Leg, Point, Slack }
import ./land/grid { Area }
import ./land/terrain { Seed }

const folder = "chart/"

// A leg is written whole each time, so a new one is begun once it's this long.
const longest = 400

// A reload can cut a file's write short, so this text passes the last leg on to the next page.
const handover_key = "last-leg"

var country: Seed? = none

// A key is made of the country, the visit and a count.
var visit = ""
var count = 0

pub var all = Map<Text, Leg>()
var unsaved = Set<Text>()

// How big each file was when it was read, which tells whether it has grown.
var sizes = Map<Text, Int>()

live other_tabs = storage.watch(folder, on.outside_change: refresh())

fn folder_of(seed: Seed) -> Text { "{folder}{seed}/" }

fn current_key() -> Text { "{@visit}-{@count}" }

// Begins a new visit, whose route isn't joined to any other.
pub fn turn_to(seed: Seed) {
  @country = seed
  @visit = "{folder_of(seed)}{page.uuid()}"
  @all.clear()
  @unsaved.clear()
  @sizes.clear()
  refresh()
}

pub fn see(view: Area, slack: Slack) { add(leg => leg.see(view, slack)) }

pub fn pass(point: Point, is_flight_back: Bool, slack: Slack) {
  add(leg => leg.pass(point, is_flight_back, slack))
}

fn add(grow: pure fn(edit Leg) -> Bool) {
  if @country is none { return }
  if @all.get(current_key()) is some(full) and full.size() >= longest {
    sequel = full.sequel()
    @count += 1
    @all[current_key()] = sequel
  }

  key = current_key()
  if not grow(edit @all.get_or_insert(key, Leg {})) { return }
  @unsaved.add(key)

  // Only a leg that has a file can be handed over.
  if not @sizes.has(key) {
    @sizes[key] = 0
    save()
  }
}

task save_often {
  loop {
    await sleep(2s)
    save()
  }
}

task save_on_leaving {
  loop {
    await Window.wait_for(["visibilitychange", "pagehide"])
    save()
    if @all.get(current_key()) is some(leg) {
      _ = Storage.set(:session, handover_key, "{current_key()} {leg.to_text()}")
    }
  }
}

fn save() {
  for key in replace(edit @unsaved, Set<Text>()) { store(key) }
}

action store(key: Text) {
  overlap if running

  leg = @all.get(key) else return
  is_stored = await Storage.set_file(key, File([leg.to_text()], "leg.txt"))
  if not is_stored { @unsaved.add(key) }
}

action refresh() {
  queue if running

  await read()
}

// Takes in what other visits have flown.
pub fn read() {
  visit_at_start = copy @visit
  files = await Storage.files(folder_of(@country else return)) else return

  var grown = List<(Text, Leg, Int)>()
  for (key, file) in files {
    if key.starts_with(@visit) or @sizes.get(key) == Files.size(file) { continue }
    leg = Leg.from_text(await Files.read_text(file) else "") else continue
    grown.push((key, leg, Files.size(file)))
  }

  if @visit != visit_at_start { return }
  for (key, leg, size) in take grown {
    @all[key] = leg
    @sizes[key] = size
  }

  kept = Set.of(files.map(((key, _)) => copy key))
  @all.retain((key, _) => key.starts_with(@visit) or kept.has(key))
  take_over()
}

// It only adds to a leg that's there, so it can't bring back a chart that has been erased.
fn take_over() {
  handed = Storage.get(:session, handover_key) else return
  _ = Storage.set(:session, handover_key, none)
  (key, some(text)) = handed.cut(' ') else return
  leg = Leg.from_text(text) else return
  if @all.get(key) is some(stored) and stored.size() < leg.size() {
    @all[key] = leg
    store(key)
  }
}

pub action erase(seeds: Set<Seed>) {
  overlap if running

  if @country is some(seed) and seeds.has(seed) { turn_to(copy seed) }
  for (key, _) in await Storage.files(folder) else [] {
    if seeds.any(erased => key.starts_with(folder_of(erased))) {
      _ = await Storage.set_file(key, none)
    }
  }

  refresh()
}
