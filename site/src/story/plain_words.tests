// What the turtle should say of a place, worked out by sorting the book. It has its own words, so
// that a slip in the tables of kinds and measures is noticed.
import ../landforms/place { Kind, Place }
import ./travelogue { Entry }

table noun(kind: Kind) -> Str {
  :peak        => "peak"
  :lake        => "lake"
  :peninsula   => "peninsula"
  :pass        => "pass"
  :island      => "open-water island"
  :gorge       => "gorge"
  :lake_island => "lake island"
  :crater      => "crater"
  :nested_pond => "nested pond"
}

// The unit, and the stems of the words for more and less.
table scale(kind: Kind) -> (Str, Str, Str) {
  :peak or :pass    => ("m", "high", "low")
  :gorge or :crater => ("m", "deep", "shallow")
  else              => ("ha", "larg", "small")
}

fn nth(rank: Int) -> Text {
  digits = "{rank}"
  for (ending, suffix) in [
    ("11", "th"), ("12", "th"), ("13", "th"), ("1", "st"), ("2", "nd"), ("3", "rd"),
  ] {
    if digits.ends_with(ending) { return digits + suffix }
  }

  digits + "th"
}

// The greatest come first, and those that tie stay in the order that they were written.
fn league(log: [Entry], kind: Kind) -> List<Entry> {
  log.filter(entry => entry.place.kind == kind).sorted_by(entry => -entry.place.size)
}

fn plain_verdict(subject: Entry, log: [Entry]) -> Text {
  Place { kind, size, .. } = subject.place
  (unit, more, less) = scale(kind)
  others = league(log, kind).filter(entry => entry.name != subject.name)
  if others.is_empty() { return "the only {noun(kind)} I have met" }
  if others.first_where(entry => entry.place.size == size) is some(twin) {
    return "an exact match for {twin.name}"
  }

  ahead = others.count(entry => entry.place.size > size)
  nearest = others[max(0, ahead - 1)].place.size
  rival = others.filter(entry => entry.place.size == nearest)[0].name
  gap = "{(max(size, nearest) - min(size, nearest)).with_commas()}\u{a0}{unit}"
  if ahead == 0 {
    "the {more}est {noun(kind)} so far, beating {rival} by {gap}"
  } else if ahead == others.size {
    "the {less}est {noun(kind)} so far, {gap} {less}er than {rival}"
  } else {
    "my {nth(ahead + 1)} {more}est {noun(kind)}, {gap} short of {rival}"
  }
}

pub fn plain_comparison(subject: Entry, log: [Entry]) -> Text {
  unit = scale(subject.place.kind).0
  "At {subject.place.size.with_commas()}\u{a0}{unit} it is {plain_verdict(subject, log)}."
}

// Goes by what the entry said when it was written, and what it would say now.
pub fn plain_postscript(log: [Entry], index: Int) -> Text? {
  (subject, kind) = (log[index], log[index].place.kind)
  (then, now) = (plain_verdict(subject, log[..index]), plain_verdict(subject, log))
  title = "{scale(kind).1}est {noun(kind)}"
  if now.starts_with("the {title}") { return "★ The {title} in the book." }

  (boast, some(_)) = then.cut_text(" so far") else return none
  if now.starts_with(boast) { none } else { "P.S. No longer! It is now {now}." }
}

pub fn plain_record(log: [Entry], kind: Kind) -> Text? {
  entries = league(log, kind)
  best = try entries.first()
  (unit, more, _) = scale(kind)
  "★ None is {more}er than {best.name}, at {best.place.size.with_commas()}\u{a0}{unit}."
}
