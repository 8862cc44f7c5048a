// The people who want to stay, and what they pay.
import random { Rng }
import ./calendar { Week }

// `gear_watts` is the heat of what they bring along, and `rate` is for a week, in kronor.
pub table Kind | title: Str     | people: Int | gear_watts: Int | rate: Int | wish: Str {
  couple       | "couple"       | 2           | 0               | 9_000     | "a quiet night"
  honeymoon    | "honeymoon"    | 2           | 150             | 13_000    | "a suite"
  family       | "family"       | 4           | 50              | 15_000    | "not to freeze"
  stag         | "stag party"   | 5           | 500             | 22_000    | "a bar"
  film_crew    | "film crew"    | 3           | 1_500           | 24_000    | "bright lamps"
  stargazer    | "stargazer"    | 1           | 0               | 6_000     | "dim lamps"
  glaciologist | "glaciologist" | 1           | 0               | 4_000     | "to see it melt"
  critic       | "critic"       | 1           | 0               | 3_000     | "perfection"
}

// `number` is the party's place in this week's list of enquiries, from 1.
pub data Party { number: Int, name: Text, kind: Kind, offer: Int, is_tour: Bool = false }

// Tours go first and then the others, each by best offer and then by lowest number.
pub spec fn Party.goes_before(self, other: Party) -> Bool {
  if @is_tour != other.is_tour { return @is_tour }
  @offer > other.offer or (@offer == other.offer and @number < other.number)
}

// The party with the lower rank has first claim on a room.
pub fn Party.rank(self) -> (Bool, Int, Int) { (not @is_tour, -@offer, @number) }

// A body, with its hot drinks and wet boots.
const watts_per_person = 350

pub fn Kind.watts(self) -> Int { @people * watts_per_person + @gear_watts }

pub fn Kind.expects_suite(self) -> Bool { self is :honeymoon | :critic }

// The mean of recent reviews, in tenths of a star.
pub type Reputation = Int where 10 <= it <= 50

const surnames = "Abara Berg Costa Dubois Eriksson Fraser Gupta Haddad Ito Jansen Kowalski Lind Moreau Novak Okafor Park Quinn Rossi Silva Tanaka Ulrich Virtanen Walsh Yilmaz"

// A good name brings more enquiries and better offers. So does being open when nobody else is.
pub fn enquiries(week: Week, reputation: Reputation, edit rng: Rng) -> List<Party> {
  names = rng.sample(surnames.words().list(), 1 + reputation / 6 + rng.below(3))
  date_percent = 100 + calendar.weeks_before(week).pow(3) / 4
  var parties = List<Party>()
  for i, name in names {
    kind = Kind.all[rng.below(Kind.all.size)]
    percent = date_percent * (70 + reputation) / 100 * rng.between(90, 110) / 100
    parties.push(Party {
      number: i + 1,
      name,
      kind,
      offer: (kind.rate * percent / 100).round_up(100),
    })
  }

  parties
}
