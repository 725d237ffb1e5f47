// The turtle's stock of lines. They're opinions and family history, so that none of them can be
// false of the place that it's said about. His facts are put together in remarks.stet.
import ../landforms/place { Kind }

// Takes the lines in rotation, so that he goes through them all before he repeats one.
pub fn nth_line(lines: Str, turn: Int) -> Text {
  all = lines.lines()
  all[turn.floor_mod(all.size)]
}

pub fn asides(kind: Kind) -> Str {
  match kind {
    :peak => """
      I could climb it myself, given a light lunch and forty years.
      A mountain is only a shell that has let itself go.
      Higher, geese! I do not wish to meet it personally.
      It has sat there doing nothing for a million years. I am so envious.
      My grandmother set out for a summit once. We expect news any decade.
      I have always been looked down on by mountains. How the tables turn!
      All that effort, and not one lettuce at the top.
      Do you suppose it knows that it is being described?
      """
    :lake => """
      I could be in that. I merely mention it.
      Water with land all the way round. Whoever thought of it was a genius.
      I expect the mud is exquisite.
      If you must drop me, geese, now would be the time.
      There will be ducks. There are always ducks.
      It reminds me of home, before home dried up.
      I would give it four stars. The fifth is for a good log.
      """
    :peninsula => """
      An island that cannot bring itself to leave home.
      I know what it is to stick one’s neck out.
      One good spade and it would be free.
      The land put a toe in the water, and is still making up its mind.
      It is rude to point, but I suppose nobody has told it.
      “Almost an island”, the word means. I am almost a bird.
      """
    :pass => """
      Up on two sides and down on two sides. Do make up your mind!
      How civil of the hills to leave a gap.
      On foot, that would be the best decade of my life.
      A saddle, and not a horse large enough for it anywhere.
      The top of the road and the bottom of the ridge, both at once. I feel dizzy.
      Breathe in, geese.
      """
    :island => """
      Are we certain that it isn’t a relative?
      If I were marooned, I should be excellent company.
      I shall retire there, and describe the waves one at a time.
      I have been mistaken for one of those. A heron stayed a week.
      A beach on every side. Think of the basking!
      There is bound to be treasure, by which I mean dandelions.
      """
    :gorge => """
      Do not look down, geese. I shall do it for all of us.
      Water did that, by going on and on and on. Let it be a lesson.
      Hello! … Hello! … At last, someone who agrees with me.
      I shall not say “gorgeous”. I am above that. Quite far above.
      Slow and steady splits the rock.
      You do both have a firm grip on the stick?
      """
    :lake_island => """
      Land, in water, in land. It is a sort of sandwich.
      It has its own moat! I have only ever had the armor.
      Like a dumpling in a soup. Is it nearly lunch?
      This is just how I look in the bath.
      The lake has laid an egg!
      All the romance of an island, and none of the sharks.
      """
    :crater => """
      Somebody has taken the top off, like a boiled egg.
      A bowl that size, and no salad in it.
      If I fell in on my back, that would be the end of the book.
      Quietly, geese. It may only be asleep.
      I am told that I should leave one much like it.
      """
    :nested_pond => """
      A pond, on an island, in a lake! I may need to go inside for a moment.
      Water in land in water in land. It is ponds all the way down!
      And in that pond a turtle, I hope, with a raindrop on his back.
      Nobody at home is going to believe this.
      """
  }
}

pub table longings(kind: Kind) -> Str {
  :peak        => "Something pointed, where the ground goes pale."
  :lake        => "My shell is getting dreadfully dry."
  :peninsula   => "Follow a coast, and look for land with a thin neck."
  :pass        => "Try wherever two hills stand shoulder to shoulder."
  :island      => "Be brave, geese, and try the open water."
  :gorge       => "Follow a river until it argues with a mountain."
  :lake_island => "We shall simply have to look into every lake."
  :crater      => "A hill with a dent in it is all I ask."
  :nested_pond => "A pond, on an island, in a lake. Uncle Osbert swore that they exist."
}

pub const grumbles = """
  Show me something new, I beg you!
  I don’t like to complain, as you know.
  Geese! Geese. No, don’t answer, just listen.
  I am a hundred and twelve, and not getting younger.
  Is there any more world? There must be more world.
  A small request from the luggage.
  """

pub const protests = """
  Wait! I hadn’t finished!
  …and furthermore… oh. It’s gone.
  Slow down! I had three more adjectives!
  Well. I shall put the rest in the book.
  """

pub const greetings = """
  It hasn’t changed a bit.
  I never forget a view.
  Wave, geese! No, on second thoughts, don’t.
  We are not lost. We are revising.
  """
