// Thinks of names for places, and tells them apart. Keeping them distinct is the travelogue's job.
import random { Rng }
import unicode
import ../land/terrain { Seed, dice_for }
import ../landforms/place { Kind, Place }

const beginnings = """
  Amber Ash Barley Bramble Bumble Button Candle Clover Cobble Copper Cress Crumpet Dapple Dawdle
  Dimple Dozy Drizzle Elder Ember Fennel Fiddle Ginger Glimmer Gosling Hazel Heron Honey Juniper
  Kettle Lantern Lark Linger Mallow Marrow Mitten Moss Muddle Mumble Nettle Nutmeg Otter Parsley
  Pebble Pepper Plover Puddle Quill Quince Radish Ramble Rumple Saffron Slumber Sorrel Tansy Teasel
  Thimble Thistle Toddle Tumble Waddle Whistle Willow Yarrow
  """

const endings = "beck by combe cote croft dale den down field ford ham hope ley low mead stead stow ton wick worth"

const her_titles = "Aunt Granny Cousin Madam Captain Professor"
const her_names = """
  Agatha Beatrix Dorcas Edwina Fenella Hester Jemima Lavinia Mabel Myrtle Nandini Octavia Perpetua
  Tabitha Ursula Winifred
  """

const his_titles = "Uncle Grandpa Cousin Old Admiral Doctor"
const his_names = """
  Ambrose Augustus Barnaby Cornelius Eustace Gideon Horace Ignatius Kambu Leopold Mortimer Osbert
  Phineas Rupert Sheldon Wilfred
  """

// A made-up word takes the place of the `*`, and an heirloom belongs to one of his relatives.
table forms(kind: Kind) -> Str {
  :peak        => "Mount *,* Fell,* Pike,* Tor"
  :lake        => "Lake *,* Water,* Mere,Loch *"
  :peninsula   => "Cape *,* Point,* Head,* Ness"
  :pass        => "* Pass,* Gap,* Saddle,* Col"
  :island      => "* Island,Isle of *,* Skerry"
  :gorge       => "* Gorge,* Ravine,* Chasm,* Narrows"
  :lake_island => "* Holm,* Eyot,* Isle"
  :crater      => "* Crater,* Hollow,* Cauldron"
  :nested_pond => "* Pond,* Pool,The Eye of *"
}

table heirlooms(kind: Kind) -> Str {
  :peak        => "Hat Nightcap Pudding Pulpit"
  :lake        => "Bath Mirror Saucer Washtub"
  :peninsula   => "Nose Thumb Ladle Elbow"
  :pass        => "Shortcut Doorway Hammock Stile"
  :island      => "Retreat Biscuit Raft Exile"
  :gorge       => "Frown Corridor Squeeze Wrinkle"
  :lake_island => "Dumpling Crouton Cushion Footstool"
  :crater      => "Eggcup Tureen Yawn Nest"
  :nested_pond => "Secret Monocle Teacup Locket"
}

// Several names that would suit the place, with his favorite first.
pub fn suggest(seed: Seed, place: Place) -> List<Text> {
  var dice = dice_for(seed, place.anchor)
  List.filled_by(8, _ => invent(edit dice, place.kind))
}

fn invent(edit dice: Rng, kind: Kind) -> Text {
  if dice.below(4) == 0 {
    (titles, relatives) = if dice.chance(0.5) {
      (her_titles, her_names)
    } else {
      (his_titles, his_names)
    }

    title = pick_word(edit dice, titles)
    relative = pick_word(edit dice, relatives)
    return "{title} {relative}’s {pick_word(edit dice, heirlooms(kind))}"
  }

  beginning = pick_word(edit dice, beginnings)
  word = beginning + pick_word(edit dice, endings)
  pick(edit dice, forms(kind).split(',').list())
    .replace("*", word.replace("sss", "ss").replace("lll", "ll"))
}

fn pick_word(edit dice: Rng, words: Str) -> Text { pick(edit dice, words.words().list()) }

fn pick(edit dice: Rng, choices: [Str]) -> Text { choices[dice.below(choices.size)] }

// Whether a reader would take these for the same name.
pub fn are_alike(a: Str, b: Str) -> Bool {
  claim if a == b { result }

  a == b or (not start_differently(a, b) and gist(a) == gist(b))
}

// A new name is compared with all of a long book's, and this settles most of them quickly.
fn start_differently(a: Str, b: Str) -> Bool {
  for at in 0..min(a.size, b.size) {
    (left, right) = (a[at], b[at])
    if left is not ' '..='~' or right is not ' '..='~' { return false }

    // A letter's two cases differ only in this bit.
    if (left | 0x20) != (right | 0x20) { return true }
  }

  false
}

fn gist(name: Str) -> Text {
  var seen = ""
  for c in name.chars {
    if shows(c) { seen.push_char(c) }
  }

  unicode.name_key(seen).replace("’", "'")
}

pub fn shows(c: Char) -> Bool {
  c is not '\u{0}'..='\u{1f}' | '\u{7f}'..='\u{9f}' and not unicode.is_default_ignorable(c)
}
