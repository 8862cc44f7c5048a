// One game: the hotel, this week's enquiries, and the score so far.
import random { Rng }
import ./agency { Ledger, Tally }
import ./billing { amount_due, is_within_price }
import ./building { Building }
import ./calendar { Week }
import ./guests { Party, Reputation }
import ./hotel { Hotel }
import ./refusal { refuse }
import ./reviews { Review }
import ./weather { Weather }
import ./week { Log, Visit }

pub type Phase = building | running | over

pub data Season {
  seed: Int,
  hotel: Hotel,
  phase: Phase = :building,
  week: Week = 1,
  enquiries: List<Party> = [],
  ledger: Ledger = Ledger(),
  kronor: Int = 0,
  reputation: Reputation = 30,
  guest_nights: Int = 0,
  guest_liters: Int = 0,
  last_guest_night: Int? = none,
  today: Int = 0,
}

pub data Checkout { visit: Visit, review: Review, paid: Int }

// `guest_liters` is how much less would have melted with the beds empty.
pub data Report {
  log: Log,
  checkouts: List<Checkout>,
  upkeep: Int,
  promises: Tally,
  guest_liters: Int,
}

pub fn Season.new(seed: Int) -> Season { Season { seed, hotel: Hotel(Building()) } }

pub fn Season.refuse_until_open(self) {
  if @phase != :running { refuse("Open the hotel first.") }
}

pub fn Season.expected_weather(self) -> Weather { weather.of_week(@seed, @week).0 }

// Each week has a stream for its weather and one for its guests, so that nothing the player does
// changes the weather.
fn Season.guest_rng(self) -> Rng { random.stream(@seed, 2 * calendar.weeks_before(@week) + 1) }

pub fn Season.open(edit self) {
  require @phase == :building

  if @hotel.free_rooms().is_empty() {
    refuse("You can't open without a bedroom that has a way out, through halls to a door.")
  }

  @phase = :running
  @take_enquiries()
}

fn Season.take_enquiries(edit self) {
  var rng = @guest_rng()
  @enquiries = guests.enquiries(@week, @reputation, edit rng)
  @ledger.send_tours(@week, edit @enquiries)
}

fn Season.end(edit self) {
  @phase = :over
  @kronor -= @ledger.break_the_rest()
}

// The season is over, the rooms are empty, and every promise that was left is broken and paid for.
// The building, the date and the rest of the score are as they were.
pub spec fn is_abandoned(before: Season, later: Season) -> Bool {
  kronor = before.kronor - (later.ledger.settled.damages - before.ledger.settled.damages)
  identical(later, Season {
    ..before,
    phase: :over,
    hotel: later.hotel,
    ledger: later.ledger,
    kronor,
  })
    and identical(later.hotel.building, before.hotel.building)
    and later.hotel.stays.is_empty()
    and agency.breaks_every_promise(before.ledger, later.ledger)
}

// Ends the week and the season at once. Nobody stays, so this week's tours are let down.
pub fn Season.walk_away(edit self) {
  require @phase == :running

  claim is_abandoned(old self, self)

  @hotel.check_out_everyone()
  @kronor -= @ledger.settle_week(Map()).damages
  @end()
}

// Returns what this week would bring if the weather were just as expected.
pub fn Season.forecast(self) -> Log {
  var inn = copy @hotel
  week.run(edit inn, @today, @expected_weather())
}

pub fn Season.run_week(edit self) -> Report {
  require @phase == :running

  claim building.reopens_nothing(old @hotel.building, @hotel.building)

  // The season goes on for just as long as a bedroom is open.
  claim @phase == if week.has_open_bedroom(@hotel.building) { :running } else { :over }

  claim week.has_housed_everyone(@hotel.building, result.log.visits)

  // Each party that was booked checks out once, with a review and the bill for its visit.
  claim week.is_register_of(old @hotel, result.log.visits)
  claim is_permutation(result.checkouts.map(checkout => checkout.visit), result.log.visits.values())
  claim every checkout in result.checkouts {
    checkout.paid == amount_due(checkout.visit, old @hotel.building)
  }

  // Wherever a party ends up, its room costs no more than the one that it was booked into.
  claim every booked, stay in old @hotel.stays {
    every checkout in result.checkouts {
      if checkout.visit.party == stay.party {
        is_within_price(checkout.visit, checkout.paid, booked, old @hotel.building)
      }
    }
  }

  // A party is refunded just when it has had fewer than seven nights.
  claim every checkout in result.checkouts {
    if checkout.visit.party.offer > 0 { (checkout.paid == 0) == (checkout.visit.nights < 7) }
  }

  // So one that keeps a room all week is never refunded.
  claim week.all_have_slept(result.log.visits, 7)

  claim @kronor
    == old @kronor
      + result.checkouts.sum(checkout => checkout.paid)
      - result.upkeep
      - (@ledger.settled.damages - old @ledger.settled.damages)

  // The week settles its tours and releases, and the last week settles all the rest too.
  claim agency.is_settlement_of(
    old @ledger,
    @ledger.settled,
    result.log.visits,
    is_last_week: @phase == :over,
  )

  // Until then, each of the rest stays as it was, or becomes a tour at its own price.
  claim if @phase == :over {
    @ledger.is_all_settled()
  } else {
    agency.is_carried_into(old @ledger, @ledger, @week)
  }

  // The player can't be made to pay for a tour that was never on the list.
  claim every tour in @ledger.tours { @enquiries.has(tour) }

  conditions = weather.of_week(@seed, @week).1
  var empty = Hotel(@hotel.building)
  log = week.run(edit @hotel, @today, conditions)
  without_guests = week.run(edit empty, @today, conditions, log.hours)

  // Guests can save a little ice, by getting a room and its lamps shut down. They get no credit.
  guest_liters = max(log.after.ice.water - without_guests.after.ice.water, 0)

  checkouts = @checkouts(log)
  upkeep = billing.upkeep(log, @today)
  promises = @ledger.settle_week(log.visits)

  @kronor += checkouts.sum(checkout => checkout.paid) - upkeep - promises.damages
  @reputation = reputation_after(@reputation, checkouts)
  @guest_nights += checkouts.sum(
    checkout => checkout.visit.nights * checkout.visit.party.kind.people
  )
  @guest_liters += guest_liters
  @last_guest_night = log.last_guest_night else @last_guest_night
  @today = log.last_day
  @week += 1
  if week.has_open_bedroom(@hotel.building) { @take_enquiries() } else { @end() }
  Report { log, checkouts, upkeep, promises, guest_liters }
}

fn Season.checkouts(self, log: Log) -> List<Checkout> {
  claim is_permutation(result.map(checkout => checkout.visit), log.visits.values())
  claim every checkout in result { checkout.paid == amount_due(checkout.visit, log.before) }
  claim every checkout in result {
    is_within_price(checkout.visit, checkout.paid, checkout.visit.booked_room(), log.before)
  }

  var rng = @guest_rng(), page = List<Text>(), checkouts = List<Checkout>()
  visits = log.visits.values().sorted_by(visit => visit.party.number)
  for at, visit in visits {
    invariant checkouts.map(checkout => checkout.visit) == visits[..at]

    review = reviews.write(visit, log, page, edit rng)
    page.push(review.comment)
    checkouts.push(Checkout { visit, review, paid: billing.bill(visit, log.before) })
  }

  checkouts
}

// The old name counts for eight reviews, and a critic's review for four.
fn reputation_after(reputation: Reputation, checkouts: [Checkout]) -> Reputation {
  var total = 8 * reputation, weights = 8
  for checkout in checkouts {
    weight = if checkout.visit.party.kind == :critic { 4 } else { 1 }
    total += weight * 10 * checkout.review.stars
    weights += weight
  }

  (total + weights / 2) / weights
}
