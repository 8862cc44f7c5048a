// The conversation with the player: a line comes in, and a reply goes out.
import ./agency
import ./building { Building, reopens_nothing }
import ./commands { Command }
import ./orders { Order }
import ./refusal { refuse }
import ./reports
import ./safety
import ./season { Season }
import ./week

// `earlier` has the game as it was before each of this week's orders.
pub type Session {
  pub readonly game: Season,
  pub readonly earlier: List<Season> = [],
  has_quit: Bool = false,
}
  // `undo` can't turn back time, take back a week's melting or change the score.
  claim every past in @earlier { orders.takes_no_time(past, @game) }

  // No promise is made before the season, or left unsettled after it.
  claim every game in @earlier + [@game] { game.phase == :running or game.ledger.is_all_settled() }

  // Once the hotel has opened, a room that was closed when the week began is closed now, and at
  // every point that `undo` can go back to.
  claim @game.phase == :building or every past in @earlier + [@game] {
    reopens_nothing(@as_the_week_began(), past.hotel.building)
  }

  // So it's closed when the next week begins too, and the builders never come back.
  claim every method {
    (old @game).phase == :building
      or (@game.phase != :building
        and reopens_nothing((old self).as_the_week_began(), @as_the_week_began()))
  }

spec fn Session.as_the_week_began(self) -> Building { (@earlier.first() else @game).hotel.building }

pub fn Session.new(seed: Int) -> Session { Session { game: Season(seed) } }

pub fn Session.is_over(self) -> Bool { @has_quit or @game.phase == :over }

pub fn Session.welcome(self) -> Text {
  """
    THE ICE HOTEL IN APRIL                                        (--seed {@game.seed})

    The river has given you {building.ice_harvest / 1_000} tonnes of ice. Build a hotel, and keep it open as
    far into spring as you dare. The later it gets, the more guests will pay, and
    every one of them helps to melt it.

    A wall or a roof takes 4.5 tonnes, and neighbors share a wall. What you don't
    build with stays in the store for patching. A room is condemned when any part
    of it is under {safety.safe_cm} cm, and a bedroom needs a way through halls to a door.

    {reports.briefing(@game)}

    To begin, type: sample
    Or lay out your own:  build hall d2-d3 / build bed c3 e3 / door d2 / snow all
    Then type next to open. help lists every command.
    """
}

// Returns none for a blank line.
pub fn Session.respond(edit self, line: Str) -> Text? {
  require not @is_over()

  // Only a command that's understood and accepted changes anything, even what `undo` would do.
  claim if not Session.obey returned _ { identical(self, old self) }

  // A line is one command, and does nothing but what `obey` does for that command.
  claim Session.obey.calls.size <= 1
  claim before Session.obey(session, command) {
    identical(session, old self) and commands.parse(line) returned some(command)
  }

  claim every Session.obey(session, _) returned _ { identical(self, session) }

  {
    command = try commands.parse(line)
    @obey(command)
  } catch refusal {
    refusal.reason
  }
}

fn Session.obey(edit self, command: Command) -> Text {
  claim if fails { identical(self, old self) }
  claim if command is :forecast | :agency | :plan | :help { identical(self, old self) }

  // `quit` is never refused. Once the hotel is open, it ends the season as it stands.
  spec walks_away = command is :quit and (old @game).phase != :building
  claim if command is :quit { succeeds and @is_over() }
  claim if walks_away { season.is_abandoned(old @game, @game) }

  // Only `next` lets time pass, and not when it just opens the hotel.
  claim command is :next or walks_away or orders.takes_no_time(old @game, @game)
  claim if command is :next and (old @game).phase == :building {
    identical(@game.hotel, old @game.hotel)
  }

  // After that, it plays one week, and leaves the game as that week left it.
  claim Season.run_week.calls.size
    == if command is :next and (old @game).phase != :building { 1 } else { 0 }
  claim before Season.run_week(game) { identical(game, old @game) }
  claim every Season.run_week(game) returned _ { identical(@game, game) }

  // Until the week ends, only orders and `undo` change the promises.
  claim if succeeds and command is :order(order) { order.is_entered(old @game, @game.ledger) }
  claim if command is not :order(_) | :undo and Season.run_week.calls.size == 0 and not walks_away {
    @game.ledger == old @game.ledger
  }

  // `undo` goes back to just before the latest order that it hasn't taken back yet.
  claim if succeeds and command is :order(_) { identical(@earlier, old @earlier + [old @game]) }
  claim if command is :undo {
    if (old @earlier).is_empty() {
      fails
    } else {
      succeeds and identical(@earlier + [@game], old @earlier)
    }
  }

  match command {
    :order(order) => @give(order)
    :next => @advance()
    :forecast => {
      if not week.has_open_bedroom(@game.hotel.building) { refuse("There's no bedroom.") }

      reports.forecast(@game.forecast(), @game.ledger)
    }
    :agency => {
      @game.refuse_until_open()
      reports.price_list(agency.quotes(@game.week))
    }
    :undo => {
      @game = @earlier.pop() else refuse("There's no order to take back.")
      "{reports.briefing(@game)}\n\nYour last order is taken back."
    }
    :plan => reports.briefing(@game)
    :help => commands.help()
    :quit => @quit()
  }
}

fn Session.give(edit self, order: Order) -> Text {
  before = copy @game
  reply = orders.carry_out(edit @game, order)
  @earlier.push(before)
  if @game.phase == :building { return "{reports.briefing(@game)}\n\n{reply}" }
  if week.has_open_bedroom(@game.hotel.building) { return reply }
  "{reply}\n{reports.no_bedroom_left(@game.ledger)}"
}

fn Session.advance(edit self) -> Text {
  if @game.phase == :building {
    @game.open()
    @earlier.clear()
    return "{reports.briefing(@game)}\n\n{prompt}\n{invitation}"
  }

  report = @game.run_week()
  @earlier.clear()
  news = if report.log.hours > 0 { "{reports.of_week(report)}\n\n" } else { "" }
  if @game.phase == :over { return news + reports.closing(@game, "The last room closed") }
  "{news}{reports.briefing(@game)}\n\n{prompt}"
}

fn Session.quit(edit self) -> Text {
  @has_quit = true
  if @game.phase == :building { return "You leave the hotel to the sun." }

  @game.walk_away()
  @earlier.clear()
  reports.closing(@game, "You walked away")
}

const prompt = "Now: book, vent, lamps, patch, snow, close, quarry or forecast. Then next."
const invitation = "A tour agency wants rooms for the spring. Type agency."
