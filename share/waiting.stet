// How long owners have to answer a notice.
import time
import zone

pub const days_to_answer = 14

pub fn first_draw_day(notice_day: time.Date) -> time.Date {
  notice_day.plus_days(days_to_answer) else panic("that's after the year 9999")
}

// For the server's mail and refusals, which can't know how the reader writes a date.
pub fn in_words(day: time.Date) -> Text { zone.format("%-d %B %Y", day.start_of_day()) }
