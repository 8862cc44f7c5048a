// What guests make of their stay.
import random { Rng }
import ./building { Room }
import ./week { Log, Visit }

pub type Stars = Int where 1 <= it <= 5
pub data Review { stars: Stars, comment: Text }

// What guests notice, and the stars that it adds to a plain stay's three. They write about whatever
// weighs most, and of those the first.
table Impression | stars: Int {
  bused          | -9
  soaked         | -2
  family_froze   | -2
  moved          | -1
  dripped_on     | -1
  froze          | -1
  froze_in_draft | -1
  stuffy         | -1
  heard_stags    | -1
  no_suite       | -1
  no_bar         | -1
  glare          | -1
  gloom          | -1
  saw_it_melt    | 2
  suite          | 1
  bar            | 1
  saw_stars      | 2
  walls_glowed   | 1
  slept_well     | 1
}

fn comments(impression: Impression) -> List<Text> {
  match impression {
    :bused => [
      "We paid for an ice hotel and got a bus.",
      "Our holiday is now a pond. So is my suitcase.",
      "The evacuation was very well run. One star.",
      "We checked in, and then the room checked out.",
      "The motel in town has lovely, permanent walls.",
      "We were shown the way out, which was safe, and that's all.",
    ]
    :soaked => [
      "It rained all week. Indoors.",
      "I have been drier in a canoe.",
      "The reindeer skin floated off on Thursday.",
      "Every room has running water.",
      "I dreamed I was a salmon, and woke up unsure.",
      "Please excuse the ink. It has run.",
    ]
    :family_froze => [
      "The baby's tears froze. So did ours.",
      "The children have asked to live with their aunt.",
    ]
    :moved => [
      "Woken by a man with a ruler and moved down the hall.",
      "Loved both our rooms. The first has since left.",
      "Two rooms for the price of one, if not at once.",
    ]
    :dripped_on => [
      "Drip. Drip. Drip. Drip. Drip.",
      "The ceiling kept time on my forehead.",
      "Bring a hat. For bed.",
      "Moved the bed three times. The drip came too.",
      "My glass was fuller in the morning.",
      "The bucket was a thoughtful touch.",
    ]
    :froze => [
      "I knew it'd be cold. I didn't know it would be personal.",
      "My toothpaste shattered.",
      "Wore everything I own, and the suitcase.",
    ]
    :froze_in_draft => comments(:froze) + ["Shut the vent, I beg you."]
    :stuffy => [
      "By Wednesday we had breathed all the air twice.",
      "It smelled of wet wool and other people.",
      "Is the vent only for show?",
    ]
    :heard_stags => [
      "We know all the words to next door's song now.",
      "The wall is so thin that I've been asked to be best man.",
    ]
    :no_suite => [
      "We had pictured swans. We got a cube.",
      "Romantic, in the way that a freezer is.",
    ]
    :no_bar => ["All this ice and nothing to put on it.", "NO BAR??"]
    :glare => ["Came for the night sky. Saw a lamp.", "Somewhere behind that bulb is the aurora."]
    :gloom => [
      "Lovely carvings, I'm told. It was too dark to say.",
      "Found the bed by walking into it.",
      "Said good night to a sculpture by mistake.",
    ]
    :saw_it_melt => [
      "Splendid ablation! I filled nine jars.",
      "I watched the wall retreat all night. Bliss.",
    ]
    :suite => [
      "A carved swan over the bed! I wept, briefly. It froze.",
      "Like sleeping inside a chandelier.",
      "We felt like royalty, kept fresh.",
    ]
    :bar => [
      "The glasses are ice, so technically we ate the bar.",
      "Skål! Don't remember the room.",
      "Asked for it on the rocks. Got it in one.",
    ]
    :saw_stars => ["Lamps low, and the whole sky came through the roof.", "Dark, silent, perfect."]
    :walls_glowed => [
      "At dawn the walls turn blue, and the sun comes through.",
      "So thin that it glows. Go now, while it's there.",
      "Like waking up inside a sapphire.",
    ]
    :slept_well => [
      "The best sleep of my life.",
      "Crisp, dry and quiet as snowfall.",
      "Woke up feeling beautifully preserved.",
      "Nine hours, and not a sound but the frost.",
      "Warm nose, cold pillow. Both sides!",
      "We're ripping out the radiators at home.",
    ]
  }
}

const plain_comments: List<Text> = [
  "It was made of ice, as promised.",
  "Cold. Square. Fine.",
  "Glad we did it once.",
]

const drip_liters = 2_000
const soak_liters = 5_000
const cold_celsius = -7.0
const thin_cm = 33

fn impressions(visit: Visit, log: Log) -> List<Impression> {
  room = log.before.rooms.get(visit.room) else panic("guests sleep in a room")
  Impression.all.filter(impression => is_felt(impression, visit, room, log))
}

fn is_felt(impression: Impression, visit: Visit, room: Room, log: Log) -> Bool {
  kind = visit.party.kind
  liters = log.drip_liters(visit.room)
  is_cold = log.night_celsius(visit.room) is some(celsius) and celsius < cold_celsius
  match impression {
    :bused => not visit.has_had_every_night()
    :soaked => kind != :glaciologist and liters >= soak_liters
    :family_froze => kind == :family and is_cold
    :moved => not visit.earlier_rooms.is_empty()
    :dripped_on => kind != :glaciologist and drip_liters <= liters < soak_liters
    :froze => kind != :family and is_cold and room.vent == :shut
    :froze_in_draft => kind != :family and is_cold and room.vent != :shut
    :stuffy => room.vent == :shut and kind.people >= 3
    :heard_stags => kind != :stag and visit.heard_stags
    :no_suite => kind.expects_suite() and room.kind != :suite
    :no_bar => kind == :stag and visit.bar_nights == 0
    :glare => kind == :stargazer and room.lamps == :bright
    :gloom => kind != :stargazer and room.lamps == :dim
    :saw_it_melt => kind == :glaciologist and liters >= drip_liters
    :suite => room.kind == :suite
    :bar => kind is :stag | :film_crew | :critic and visit.bar_nights > 0
    :saw_stars => kind == :stargazer and room.lamps == :dim
    :walls_glowed => log.after.outer_slabs(visit.room).any(slab => {
      log.after.ice_cm(slab) < thin_cm and log.after.snow_cm(slab) == 0
    })
    :slept_well => not is_cold and liters < drip_liters
  }
}

// `page` has this week's comments so far. A guest only repeats one if there's nothing else to say.
pub fn write(visit: Visit, log: Log, page: [Text], edit rng: Rng) -> Review {
  felt = impressions(visit, log)
  stars = (3 + felt.sum(impression => impression.stars)).clamp(1, 5)

  // The comment agrees with the stars, where anything that they felt does.
  fitting = felt.filter(impression => (impression.stars > 0) == (stars > 3))
  topic = fitting.max_by(impression => impression.stars.abs())
  sayings = if topic is some(impression) { comments(impression) } else { plain_comments }
  unsaid = sayings.filter(saying => not page.has(saying))
  choices = if unsaid.is_empty() { sayings } else { unsaid }
  Review { stars, comment: choices[rng.below(choices.size)] }
}
