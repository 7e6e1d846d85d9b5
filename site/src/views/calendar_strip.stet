// The coming weeks, with the next delivery to drag along them and the weeks away to mark.
import icons { Icon }
import widgets/menus
import ../reading/kinds
import ../rules/calendar { Day, date_of, monday_of }
import ../rules/lines { Line }
import ../rules/pins { Ending, Picture, Rest }
import ../state
import ./spare_days { SpareDaysField }
import ./wording

const max_earlier_weeks = 52

pub view CalendarStrip() {
  (strip, until) = (state.strip, state.until)

  <section class="panel planner" aria-label="Next delivery">
    <Heading/>
    <SpareDaysField/>
    <div class="strip">
      <Pins/>
      <div class="track">
        <Days/>
        // The browser's own slider lies unseen over the days, and brings its keys and its touch.
        <div class="slider" style.left="{strip.percent_at(state.today + 1)}%">
          <input
            type="range"
            aria-label="Next delivery date"
            aria-valuetext={wording.weekday_and_date(until)}
            min="1"
            max={strip.last() - state.today}
            value={until - state.today}
            on.input={state.set_next_delivery(state.today + value)}
          />
        </div>
        <div class="handle" style.left="{strip.percent_at(until)}%"><Icon name={icons.truck}/></div>
      </div>
      <div class="weeks">
        for monday in strip.first()..strip.last() by 7 { <WeekButton monday={monday}/> }
      </div>
    </div>
    <EarlierWeeks/>
  </section>
}

view Heading() {
  days = state.until - state.today
  away = days - state.period.home_days()

  <header>
    <h2>"Make it last until " <em id="until">{wording.weekday_and_date(state.until)}</em></h2>
    <p id="span">
      {days.with_noun("day", "days")}
      if away > 0 { ", {away} of them away" }
    </p>
    <button
      class="icon"
      aria-label="A day earlier"
      disabled={days == 1}
      on.click={state.set_next_delivery(state.until - 1)}
    >
      <Icon name={icons.chevron_left}/>
    </button>
    <button
      class="icon"
      aria-label="A day later"
      disabled={state.until == state.strip.last()}
      on.click={state.set_next_delivery(state.until + 1)}
    >
      <Icon name={icons.chevron_right}/>
    </button>
  </header>
}

view Days() {
  <div class="days" aria-hidden="true">
    for day in state.strip.first()..=state.strip.last() {
      <span
        class="day"
        class.past={day < state.today}
        class.covered={state.today <= day < state.until}
        class.delivery={day == state.until}
        class.away={not state.period.calendar.is_home(day)}
      >
        <span>"{date_of(day).day}"</span>
      </span>
    }
  </div>
}

// Returns the products that run out by the last day if nothing is bought, soonest first.
fn running_out(all_lines: [Line], last: Day) -> List<Ending> {
  all_lines
    .filter_map(line => Ending { day: try line.runs_out(0), name: line.name() })
    .filter(ending => ending.day <= last)
    .sorted_by(ending => ending.day)
}

live endings = running_out(state.order.lines, state.strip.last())

fn days_of(listed: [Ending]) -> List<Day> { Set.of(listed.map(it => it.day)).keys() }

fn names_on(day: Day, listed: [Ending]) -> Text {
  listed.filter(it => it.day == day).map(it => it.name).join(", ")
}

// Returns how many days a picture spans, which is more in a small window.
fn picture_width() -> Size {
  if Window.matches_media("(max-width: 52rem)") { 4 } else { 2 }
}

view Pins() {
  var width = picture_width()
  live arranged = pins.arrange(@endings, @width)

  task follow_the_window {
    loop {
      await Window.wait_for(["resize"])
      @width = picture_width()
    }
  }

  <div class="pins" style.--width={@width} style.--lanes={lanes_used(@arranged.pictures)}>
    for day in days_of(@arranged.pictures.map(it => it.ending)) {
      <Pin day={day} pictures={@arranged.pictures.filter(it => it.ending.day == day)}/>
    }
    for rest in @arranged.rests { <More rest={rest}/> }
  </div>
}

fn lanes_used(pictures: [Picture]) -> Int { pictures.map(it => it.lane + 1).max() else 0 }

view Pin(day: Day, pictures: List<Picture>) {
  live label = "Out by {wording.date(day, state.today)}: {names_on(day, @endings)}"

  <div
    class="pin"
    class.later={day >= state.until}
    role="img"
    aria-label={@label}
    data-tip={@label}
    style.left="{state.strip.percent_at(day)}%"
  >
    for lane in reverse 0..lanes_used(pictures) {
      match pictures.first_where(it => it.lane == lane) {
        some(picture) => <span>{kinds.guess(picture.ending.name).emoji}</span>
        none => <div class="stem"></div>
      }
    }
  </div>
}

view More(rest: Rest) {
  live title = "{rest.endings.size} more from {wording.date(rest.day, state.today)}"

  <div class="more" style.left="{state.strip.percent_at(rest.day)}%">
    <menus.Popover class="plain count" aria-label={@title} popup_label={@title}>
      view label() { "+{rest.endings.size}" }
      <Names listed={rest.endings}/>
    </menus.Popover>
  </div>
}

// A touch screen shows no tooltips, so the names are in a list too.
view Names(listed: List<Ending>) {
  <p class="title">"When each runs out"</p>
  <ul class="names">
    for i, ending in listed key i {
      <li>
        <span aria-hidden="true">{kinds.guess(ending.name).emoji}</span>
        <span class="name">{ending.name}</span>
        <span class="when">{wording.date(ending.day, state.today)}</span>
      </li>
    }
  </ul>
}

view WeekButton(monday: Day) {
  is_away = not state.period.calendar.is_home(monday)
  date = wording.date(monday, state.today)

  <button
    class="plain week"
    aria-label="Away in the week of {date}"
    aria-pressed={is_away}
    on.click={state.set_away(monday, not is_away)}
  >
    <b>{date}</b>
    <span class="where">
      <Icon name={if is_away { icons.plane } else { icons.house }}/>
      <span>
        if is_away { "Away" } else { "Home" }
      </span>
    </span>
  </button>
}

// A past holiday would otherwise make everything seem to last longer than it does.
view EarlierWeeks() {
  var is_open = false

  this_week = state.strip.first()
  since = max(monday_of(state.order_days.first() else this_week), this_week - 7 * max_earlier_weeks)

  <p class="hint">
    "Drag the van to your next delivery. Each picture marks when something runs out. "
    if not @endings.is_empty() {
      <menus.Popover class="link" popup_label="When each runs out">
        view label() { "See their names." }
        <Names listed={@endings}/>
      </menus.Popover>
    }
    " Press a week if you'll be away. "
    if since < this_week {
      <button class="link" aria-expanded={@is_open} on.click={@is_open = not @is_open}>
        "Were you away earlier?"
      </button>
    }
  </p>
  if @is_open {
    <div class="earlier">
      for monday in since..this_week by 7 { <WeekButton monday={monday}/> }
    </div>
  }
}
