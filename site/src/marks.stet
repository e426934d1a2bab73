// What the charts are drawn with: a name for each item, a bar for its days, and a dot per entrant.
import icons { Icon }
import locale
import ../../share/waiting
import ../../src/chart { Dot, Line }
import ./kinds

pub view ItemName(line: Line) {
  <div class="item">
    <Icon name={kinds.picture(line.kind)}/>
    <div>
      <a class="title" href="/items/{line.number}">{line.title}</a>
      <small>
        "{line.label} · {line.place}"
        if line.status is :on_hold { <b class="stamp">"On hold"</b> }
      </small>
      if line.is_waiting { <small class="wait">{wait_in_words(line)}</small> }
      if line.status is :won and line.notice_day is some(day) {
        <small class="notice-day">"Notice given on {locale.date(day)}"</small>
      }
    </div>
  </div>
}

pub fn wait_in_words(line: Line) -> Text {
  day = line.notice_day else return "No notice yet"
  "Can be drawn from {locale.date(waiting.first_draw_day(day))}"
}

// A short list in small type, which is left out if it's empty. Each item has its number beside it,
// or its winner if the heading says that's who they are.
pub view ItemList(heading: Str, lines: [Line], names_winners: Bool = false) {
  if lines.is_empty() { return }

  <section>
    <h2>{heading}</h2>
    <ul class="agate">
      for line in lines {
        <li>
          <a href="/items/{line.number}">{line.title}</a>
          if names_winners {
            <b>{winner_of(line)}</b>
          } else {
            <small>"No. {line.number}"</small>
          }
        </li>
      }
    </ul>
  </section>
}

pub fn winner_of(line: Line) -> Text { line.dots.first_where(dot => dot.is_winner)?.name else "" }

const days_per_tick = 30

// Returns how many days a full bar stands for. That's a whole number of ticks.
pub fn scale_for(lines: [Line]) -> Int {
  longest = lines.map(line => line.days_unclaimed).max() else 0
  max(1, longest.ceil_div(days_per_tick)) * days_per_tick
}

pub view DaysBar(days: Int, scale: Int) {
  <div class="days">
    <span class="figure">"{days}"</span>
    <span class="track" style.background-size="{percent(days_per_tick, scale)}%">
      <span class="bar" style.width="{percent(days, scale)}%"></span>
    </span>
  </div>
}

fn percent(part: Int, whole: Int) -> F64 { (1000.0 * F64(part) / F64(whole)).round() / 10.0 }

pub view Dots(dots: [Dot]) {
  if dots.is_empty() {
    <span class="nobody">"No takers"</span>
  } else {
    <div class="entrants">
      <span class="figure">"{dots.size}"</span>
      <span class="dots" role="img" aria-label={locale.list(dots.map(dot => dot.name))}>
        for i, dot in dots key i { <Mark dot={dot} data-tip={dot.name}/> }
      </span>
    </div>
  }
}

pub view Mark(dot: Dot, ...i) {
  <i
    class="dot"
    class.had-won={dot.had_won}
    class.me={dot.is_me}
    class.winner={dot.is_winner}
    ...
  ></i>
}

pub view Key(has_winners: Bool = false) {
  <ul class="key" aria-label="Key">
    if has_winners { <li><i class="dot winner"></i>"Winner"</li> }
    <li><i class="dot"></i>"Entrant, with no win yet"</li>
    <li><i class="dot had-won"></i>"Already a winner this season"</li>
    <li><i class="dot me"></i>"You"</li>
    <li><i class="bar"></i>"Days unclaimed, with a tick every {days_per_tick}"</li>
  </ul>
}
