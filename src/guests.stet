// The people who want to stay, and what they pay.

// `gear_watts` is the heat of what they bring along, and `rate` is for a week, in kronor.
pub table Kind | title: Str     | people: Int | gear_watts: Int | rate: Int | wish: Str {
  couple       | "couple"       | 2           | 0               | 9_000     | "a quiet night"
  honeymoon    | "honeymoon"    | 2           | 150             | 13_000    | "a suite"
  family       | "family"       | 4           | 50              | 15_000    | "not to freeze"
  stag         | "stag party"   | 5           | 300             | 22_000    | "a bar"
  film_crew    | "film crew"    | 3           | 900             | 24_000    | "bright lamps"
  stargazer    | "stargazer"    | 1           | 0               | 6_000     | "dim lamps"
  glaciologist | "glaciologist" | 1           | 0               | 4_000     | "to see it melt"
  critic       | "critic"       | 1           | 0               | 3_000     | "perfection"
}

// `number` is the party's place in this week's list of enquiries, from 1.
pub data Party { number: Int, name: Text, kind: Kind, offer: Int }

// A body, with its hot drinks and wet boots.
const watts_per_person = 150

pub fn Kind.watts(self) -> Int { @people * watts_per_person + @gear_watts }
