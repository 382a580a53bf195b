// A month of daily cuts.
import icons { Icon }
import locale
import time { Date, YearMonth }
import ./badge { Badge }
import ./entry { Entry, Mark }
import ./pattern { Pattern }

const weekdays = ["Mo", "Tu", "We", "Th", "Fr", "Sa", "Su"]

pub view Calendar(today: Date, entries: Map<Pattern, Entry>, on.choose: Pattern) {
  var month = today.year_month()
  var first_weekday = locale.first_weekday()

  live blanks = (@month.first_day().weekday() - @first_weekday).floor_mod(7)

  // Later days are disabled, so from today one press of Tab leaves the calendar.
  task start_at_today { Window.focus(id_of(today)) }

  fn steer(event: KeyEvent, from: Date) {
    if event.ctrl or event.meta or event.alt { return }
    reached = day_after_key(from, event.key) else return
    event.prevent_default()
    day = if reached > today { today } else { reached }
    @month = day.year_month()
    Window.focus(id_of(day))
  }

  <section class="calendar" aria-label="Daily cuts">
    <div class="months">
      <Turn label="Previous year" by={-12} today={today} month={edit @month}>
        <Icon name={icons.chevrons_left}/>
      </Turn>
      <Turn label="Previous month" by={-1} today={today} month={edit @month}>
        <Icon name={icons.chevron_left}/>
      </Turn>
      <h3 aria-live="polite">"{time.month_names[@month.month - 1]} {@month.year}"</h3>
      <Turn label="Next month" by={1} today={today} month={edit @month}>
        <Icon name={icons.chevron_right}/>
      </Turn>
      <Turn label="Next year" by={12} today={today} month={edit @month}>
        <Icon name={icons.chevrons_right}/>
      </Turn>
    </div>
    <div class="days">
      for column in 0..7 {
        <abbr aria-hidden="true">{weekdays[(@first_weekday - 1 + column) % 7]}</abbr>
      }
      for _ in 0..@blanks { <span></span> }
      for day in @month.first_day().through(@month.last_day()) key day.day_number() {
        shown = entries.get(:daily(day)) else Entry { pattern: :daily(day) }
        <button
          id={id_of(day)}
          class="plain knitted mark-{shown.mark().name}"
          aria-label="{shown.pattern.title()}: {shown.summary()}"
          aria-current={if day == today { "date" } else { "false" }}
          disabled={day > today}
          on.click={on.choose(shown.pattern)}
          on.keydown={steer(event, day)}
        >
          <span class="date">"{day.day}" <Badge mark={shown.mark()}/></span>
          if shown.best is some(best) {
            <b>"{best.letters()}/{best.finest}"</b>
            if best.is_helped { <small>"with help"</small> }
          }
        </button>
      }
    </div>
    <Key is_checking={entries.any((_, each) => each.mark() == :unchecked)}/>
  </section>
}

fn id_of(day: Date) -> HtmlName { "day-{day.day_number()}" }

fn day_after_key(day: Date, key: Str) -> Date? {
  match key {
    "ArrowLeft" => day.plus_days(-1)
    "ArrowRight" => day.plus_days(1)
    "ArrowUp" => day.plus_days(-7)
    "ArrowDown" => day.plus_days(7)
    "PageUp" => day.plus_months(-1)
    "PageDown" => day.plus_months(1)
    else => none
  }
}

// It turns no further than today's month. There it's only `aria-disabled`, so as to keep the focus.
view Turn(label: Str, by: Int, today: Date, edit month: YearMonth, children: view()) {
  live next = @month.plus_months(min(by, @month.months_until(today.year_month()))) else @month

  <button
    class="ghost icon"
    aria-label={label}
    aria-disabled={@next == @month}
    on.click={@month = @next}
  >
    children()
  </button>
}

view Key(is_checking: Bool) {
  <ul class="key">
    for mark in Mark.all if is_checking or mark != :unchecked {
      <li><span class="knitted mark-{mark.name}"><Badge mark={mark}/></span> {mark.label}</li>
    }
    <li><b>"9/8"</b> " is your best, and then the finest."</li>
  </ul>
}
