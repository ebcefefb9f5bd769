// How each event is told. A passage may mention only what its event needs or makes, since it has
// to be true in every tale that uses it. If it uses something up, the event has to say so too.
import ../rules/events { Event }
import ../rules/facts { Fact }

pub const ending =
  "The water goes down and the sun comes up. And that, more or less, is how the piano got there."

pub fn beginning(mishap: Fact) -> Text {
  "It is a quiet evening in Santa Seca, where nothing has happened for years. Beside the dry riverbed, {mishap.sentence}."
}

pub fn title(event: Event) -> Str { passage(event).0 }
pub fn story(event: Event) -> Str { passage(event).1 }

table passage(event: Event) -> (Str, Str) {
  :high_water       => ("High water", "One enormous wave sets the piano down in the palm tree, and leaves without asking for a tip.")
  :catapult         => ("The catapult", "The piano trundles out of the square and onto the bent palm. The palm has had enough.")
  :second_rise      => ("The second rise", "The dough gets under the piano, drinks deeply of the flood, and rises thirty feet.")
  :rocket_piano     => ("Presto, con fuoco", "A rocket lodges under the lid of the floating piano. It becomes, briefly, an aircraft.")
  :life_raft        => ("A raft for four hands", "Inés and Bruno climb aboard the piano. By the time it runs aground in the palm, they have set a date.")
  :eviction         => ("The eviction", "A wave flings the piano into the palm, which has room for one. The goat lands in the driver’s seat.")
  :last_dance       => ("The last dance", "The flood lets itself into the dance hall, and waltzes the piano out of the door.")
  :clean_sweep      => ("A clean sweep", "The flood clears the square of one piano and two enemies, who don’t stop arguing.")
  :shunt            => ("The shunt", "The runaway car meets the piano in the square. They go into the river together, in C minor.")
  :anthem           => ("The emergency anthem", "The mayor does what he does in any crisis. He wheels the piano into the square and plays the town anthem.")
  :dough_shove      => ("Standing room only", "The dough fills the dance hall from the back. The piano leaves by the front.")
  :reflection       => ("The other goat", "The goat sees a rival in the piano’s polish, and butts it into the square. Inés and Bruno run out to blame each other.")
  :current          => ("The long bow", "The current leans on the palm until its crown is nearly on the ground.")
  :tow_rope         => ("The tow rope", "The drifting car snags the palm with its tow rope, hauls it double, and swings ashore.")
  :last_words       => ("Last words", "Inés and Bruno grab the palm, which bends. Sure that they’ll drown, they say what they really think. They don’t drown.")
  :speech           => ("Light reading", "The mayor has left a forty-page speech in his car. The goat gets in, and is the first ever to finish one.")
  :leap             => ("The leap of faith", "The goat steps off the tower just as the car goes by underneath. She parks it on the riverbank.")
  :piracy           => ("An act of piracy", "The goat brings her tub alongside the car, boards it, and runs it aground.")
  :mother           => ("Women and children first", "Without his glasses, the mayor saves his mother from the flood and drives her to the riverbank. It is not his mother.")
  :rescue           => ("Joint custody", "Inés and Bruno break off to fish out the goat and dry her in the car. They agree to stay together for her sake.")
  :chase            => ("Ninety-nine steps", "The bees chase the goat up the bell tower. She finds the bell with her head.")
  :high_ground      => ("High ground", "The goat takes one look at the flood and climbs the bell tower. Nobody else has read the evacuation plan.")
  :dates            => ("Shore leave", "The goat’s tub passes under the palm. There are dates up there. She abandons ship.")
  :trampoline       => ("A light, springy crumb", "The goat charges the dough. The dough returns her, by air, to the top of the palm.")
  :maiden_voyage    => ("The maiden voyage", "The goat is standing in her water tub, as usual, when the flood arrives and makes her its captain.")
  :picnic           => ("The scent of lunch", "The goat smells Pip’s sandwich. She eats the gate, then the sandwich, and goes into town for dessert.")
  :floating_gate    => ("The gate leaves first", "The flood lifts the gate off the goat’s pen. She wades into town to see what else is free.")
  :sting            => ("A personal best", "One of the bees sits on the goat. The goat clears the fence by six feet.")
  :fright           => ("The starting pistol", "The goat has waited all her life for a signal. Pip’s sneeze will do.")
  :misheard         => ("A slight mishearing", "“You’ll bury me!” shouts Bruno, under the bell. “Marry you?” shouts Inés. “Oh, all right!”")
  :duet             => ("The accidental duet", "Each pounds one end of the piano to drown out the other. It’s the loveliest thing that either has ever heard.")
  :captive_audience => ("A captive audience", "Stuck fast in the dough, they have to watch the fireworks together. By the finale, it’s too late.")
  :honey_bun        => ("The merger", "Her bees fly into his dough in the middle of an insult. They taste the evidence, and marry for the recipe.")
  :race_upstairs    => ("The moral high ground", "As the water rises, Inés and Bruno race each other up the bell tower. Both claim to have won.")
  :complaint        => ("A noise complaint", "Inés and Bruno each climb the tower to complain about the bell. The goat lies down on the trapdoor.")
  :plunge           => ("The lesser evil", "With bees on one side and a flood on the other, Inés and Bruno agree on something, and jump.")
  :standoff         => ("After you", "The dough comes across the square at a walking pace. Neither of them will be the first to step aside.")
  :soft_landing     => ("A soft landing", "Inés and Bruno dive off their doorsteps to dodge the runaway car. The dough catches them, and keeps them.")
  :trespass         => ("Trespassers", "Inés’s bees get into Bruno’s bakery. He storms out to tell her so, and his dough follows him.")
  :wrong_time       => ("Thirteen o’clock", "Inés says that the bell struck thirteen. Bruno counted fourteen. They step outside.")
  :inspection       => ("An official visit", "The mayor drives down to inspect the flood, and sinks to the axles. He declares the mud open.")
  :short_cut        => ("The short cut", "The car goes through the fiesta’s fireworks, striking sparks, and reaches the riverbank in a blaze of glory.")
  :launch           => ("The launch", "The car runs out of hill, then out of road, and becomes the town’s first navy.")
  :brick            => ("The parking brick", "Pip’s ball knocks away the brick that the mayor has used as a brake since his election.")
  :handbrake        => ("Good vibrations", "Each stroke of the bell shakes the car’s handbrake down a notch. It has five notches.")
  :slipper          => ("The slipper", "The bees wake the mayor, who throws a slipper. He misses every bee, and hits the handbrake.")
  :sluice_rope      => ("A high-fiber diet", "The goat strolls up to the dam and eats the rope that holds the sluice. She comes back down in a tub.")
  :cloudburst       => ("The cloudburst", "A rocket punctures the only cloud in the province. It has been saving up for eleven years.")
  :fire_drill       => ("Decisive leadership", "A bell at night means a fire. The mayor runs up and opens the dam, and sure enough, nothing burns.")
  :top_note         => ("The top note", "To be heard over the bell, Inés calls Bruno something so piercing that it cracks the dam.")
  :alarm_clock      => ("The alarm clock", "The bell does what nine years of council meetings could not, and wakes the mayor.")
  :salute           => ("A one-gun salute", "A rocket goes off under the mayor’s deck chair. He wakes up, and thanks everyone for coming.")
  :bless_you        => ("Good manners", "Pip’s sneeze echoes up the hill. The mayor says “Bless you” so loudly that he wakes himself.")
  :tangle           => ("The tangle", "Pip’s kite winds its tail round the clapper of the bell, and the wind does the rest.")
  :bullseye         => ("Bullseye", "A rocket hits the bell dead center. There is no prize.")
  :bell_rope        => ("A long noodle", "The goat finds the end of the bell rope, and begins to work her way up it.")
  :jam              => ("Word gets round", "One bee finds the jam in Pip’s sandwich, and tells forty thousand close friends.")
  :own_goal         => ("Own goal", "Pip’s ball hits Inés’s beehive. The whole team comes out to appeal.")
  :rising_damp      => ("Rising damp", "The flood reaches the ground floor of the beehive. The tenants leave in a body.")
  :sleepless        => ("Light sleepers", "The bees have work in the morning. They come out to see who is ringing that bell.")
  :lantern          => ("Special delivery", "Pip’s kite hooks a lantern, carries it over the square, and drops it in the fiesta’s fireworks.")
  :distress         => ("The distress signal", "Seeing the flood, the mayor runs down to light one rocket for help. They are all on the same fuse.")
  :bunting          => ("A warm meal", "The goat eats a string of paper lanterns, and spits the last one into the fireworks.")
  :unattended       => ("Left to rise", "Bruno’s dough needs punching down after ten minutes. Bruno is only on his second point.")
  :wet_yeast        => ("Just add water", "The flood finds a year’s yeast in the bakery cellar, and introduces it to tomorrow’s dough.")
  :pinch            => ("A pinch of yeast", "Bruno is adding a pinch of yeast from the sack when Pip sneezes. He adds the sack.")
}

expect Set.of(Event.all.map(event => "{title(event)}")).size == Event.all.size
