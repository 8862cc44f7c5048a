// Reads what the player types.
import ./agency { Rooms }
import ./building { Kind, Lamps, Thickness, Vent }
import ./orders { Order }
import ./plot { Side, Spot }
import ./refusal { refuse }

pub type Command = order(Order) | next | forecast | agency | undo | plan | help | quit

const default_snow_cm = 30

table Verb | usage: Str                    | meaning: Str {
  sample   | "sample"                      | "put up the architect's plan, on an empty plot"
  build    | "build KIND PLACES"           | "bed, suite, hall or bar; once open, only hall"
  door     | "door ROOM [SIDE]"            | "in a hall or bar: north, east, west or south"
  snow     | "snow PLACES [CM]"            | "pack roofs and outer walls, up to 30 cm or CM"
  book     | "book N ROOM"                 | "let a room to enquiry N; or: book 1 3 4, book all"
  cancel   | "cancel N"                    | "put a party back on the list"
  vent     | "vent PLACES shut|night|open" | "let outside air in: never, by night or always"
  lamps    | "lamps PLACES dim|bright"     | "dim lamps give a quarter of the heat"
  patch    | "patch PLACES [CM]"           | "ice from the store, up to 45 cm or CM"
  close    | "close PLACES"                | "give rooms up for good, but leave them as shade"
  quarry   | "quarry PLACES"               | "give rooms up, and saw them into the store"
  agency   | "agency"                      | "what the tour agency pays for spring rooms"
  promise  | "promise WEEK ROOMS"          | "sell rooms ahead; pay their price if you fail"
  release  | "release WEEK ROOMS"          | "break promises early, for half their price"
  next     | "next"                        | "open the hotel, or let the week go by"
  forecast | "forecast"                    | "this week's drip report, if the forecast holds"
  undo     | "undo"                        | "take back an order from this week"
  plan     | "plan"                        | "show the floor plan and the bookings"
  help     | "help"                        | "show this"
  quit     | "quit"                        | "walk away, pay for promises, and see your score"
}

pub fn help() -> Text {
  lines = Verb.all.map(verb => "  {verb.usage.pad_end(28)} {verb.meaning}")
  """
    {lines.join("\n")}

    PLACES are rooms (c2 e4), blocks (c2-e3), wings or all. The wings are west
    (A-B), east (F-G), and between them north (1-2), middle (3) and south (4-5).
    """
}

// Returns none for a blank line.
pub fn parse(line: Str) -> Command? {
  lowered = line.lower_ascii()
  words = lowered.words().list()
  verb = Verb.from_name(try words.first()) else refuse("That isn't a command. Try help.")
  parse_arguments(verb, words[1..]) else refuse("Try: {verb.usage}   ({verb.meaning})")
}

fn parse_arguments(verb: Verb, words: [Str]) -> Command? {
  match (verb, words) {
    (:sample, []) => :order(:sample)
    (:build, [kind, ..]) => :order(:build(try parse_kind(kind), try parse_places(words[1..])))
    (:door, [room]) => :order(:door(try Spot.parse(room), none))
    (:door, [room, side]) => :order(:door(try Spot.parse(room), try Side.from_name(side)))
    (:snow, _) => {
      (places, cm) = try parse_layer(words, default_snow_cm)
      :order(:snow(places, cm))
    }
    (:patch, _) => {
      (places, cm) = try parse_layer(words, building.new_slab_cm)
      :order(:patch(places, cm))
    }
    (:book, ["all"]) => :order(:book_all)
    (:book, [number, room]) if Spot.parse(room) is some(spot) =>
      :order(:book(try number.to_int(), spot))
    (:book, _) => :order(:book_anywhere(try parse_numbers(words)))
    (:cancel, _) => :order(:cancel(try parse_numbers(words)))
    (:vent, [.., vent]) =>
      :order(:vent(try parse_places(all_but_last(words)), try Vent.from_name(vent)))
    (:lamps, [.., lamps]) =>
      :order(:lamps(try parse_places(all_but_last(words)), try Lamps.from_name(lamps)))
    (:close, _) => :order(:close(try parse_places(words)))
    (:quarry, _) => :order(:quarry(try parse_places(words)))
    (:agency, []) => :agency
    (:promise, [week, rooms]) => :order(:promise(try week.to_int(), try parse_rooms(rooms)))
    (:release, [week, rooms]) => :order(:release(try week.to_int(), try parse_rooms(rooms)))
    (:next, []) => :next
    (:forecast, []) => :forecast
    (:undo, []) => :undo
    (:plan, []) => :plan
    (:help, _) => :help
    (:quit, []) => :quit
    else => none
  }
}

fn all_but_last(words: [Str]) -> [Str] { words[..words.size - 1] }

// The floor plan says "bed", so the player may too.
fn parse_kind(word: Str) -> Kind? {
  if word == "bed" { :bedroom } else { Kind.from_name(word) }
}

fn parse_places(words: [Str]) -> List<Spot>? {
  if words.is_empty() { return none }
  var spots = List<Spot>()
  for word in words {
    for spot in try plot.parse_area(word) { spots.push_unique(spot) }
  }

  spots
}

fn parse_layer(words: [Str], default_cm: Thickness) -> (List<Spot>, Thickness)? {
  number = (try words.last()).to_int() else return (try parse_places(words), default_cm)
  cm = Thickness.of(number) else refuse("A thickness is from 1 to {building.max_cm} cm.")
  (try parse_places(all_but_last(words)), cm)
}

fn parse_rooms(word: Str) -> Rooms? { Rooms.of(try word.to_int()) }

fn parse_numbers(words: [Str]) -> List<Int>? {
  numbers = words.filter_map(word => word.to_int())
  if numbers.size == words.size and not words.is_empty() { numbers } else { none }
}
