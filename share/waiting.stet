// How long owners have to answer a notice.
import time
import zone

pub const days_to_answer = 14

pub fn first_draw_day(notice_day: time.Date) -> time.Date {
  notice_day.plus_days(days_to_answer) else panic("that's after the year 9999")
}

// Why a draw has nothing to give out. The server and the desk each put it in their own words.
pub type Obstacle = no_entrants | no_notice | waiting_until(time.Date)

// Takes the day of notice of each free item that has an entrant, when none of them is ready.
pub fn obstacle(notice_days: [time.Date?]) -> Obstacle {
  if notice_days.is_empty() { return :no_entrants }
  earliest = notice_days.filter_map(day => day).min() else return :no_notice
  :waiting_until(first_draw_day(earliest))
}

// For the server's mail and refusals, which can't know how the reader writes a date.
pub fn in_words(day: time.Date) -> Text { zone.format("%-d %B %Y", day.start_of_day()) }
