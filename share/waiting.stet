// How long owners have to answer a notice.
import time

pub const days_to_answer = 14

pub fn first_draw_day(notice_day: time.Date) -> time.Date {
  notice_day.plus_days(days_to_answer) else panic("that's after the year 9999")
}
