// The conversation with the player: a line comes in, and a reply goes out.
import ./building
import ./commands { Command }
import ./orders
import ./reports
import ./safety
import ./season { Season }
import ./week

pub type Session { game: Season, has_quit: Bool = false }

pub fn Session.new(seed: Int) -> Session { Session { game: Season(seed) } }

pub fn Session.is_over(self) -> Bool { @has_quit or @game.phase == :over }

pub fn Session.welcome(self) -> Text {
  """
    THE ICE HOTEL IN APRIL                                        (--seed {@game.seed})

    The river has given you {building.ice_harvest / 1_000} tonnes of ice. Build a hotel, and keep it open as
    far into spring as you dare. The later it gets, the more guests will pay, and
    every one of them helps to melt it.

    A wall or a roof takes 4.5 tonnes, and neighbors share a wall. What you don't
    build with stays in the store for patching. A room is condemned when any part
    of it is under {safety.safe_cm} cm, and a bedroom needs a way through halls to a door.

    {reports.briefing(@game)}

    To begin, type: sample
    Or lay out your own:  build hall d2-d3 / build bed c3 e3 / door d2 / snow all
    Then type next to open. help lists every command.
    """
}

// Returns none for a blank line.
pub fn Session.respond(edit self, line: Str) -> Text? {
  require not @is_over()

  {
    command = try commands.parse(line)
    @obey(command)
  } catch refusal {
    refusal.reason
  }
}

fn Session.obey(edit self, command: Command) -> Text {
  match command {
    :order(order) => {
      reply = orders.carry_out(edit @game, order)
      if @game.phase == :building { return "{reports.briefing(@game)}\n\n{reply}" }
      if week.has_open_bedroom(@game.hotel.building) { return reply }
      "{reply}\nNo bedroom is left, so next will end the season."
    }
    :next => @advance()
    :plan => reports.briefing(@game)
    :help => commands.help()
    :quit => {
      @has_quit = true
      "You leave the hotel to the sun."
    }
  }
}

fn Session.advance(edit self) -> Text {
  if @game.phase == :building {
    @game.open()
    return "{reports.briefing(@game)}\n\n{prompt}"
  }

  report = @game.run_week()
  news = if report.log.hours > 0 { "{reports.of_week(report)}\n\n" } else { "" }
  if @game.phase == :over { return news + reports.closing(@game) }
  "{news}{reports.briefing(@game)}\n\n{prompt}"
}

const prompt = "Now: book, vent, lamps, patch, snow, close or quarry. Then next."
