// The steward names each season, and announces the day of the next draw.
import calls { Edit, Seen }
import time
import server/backend { After, Now, ServerZone, Tx, User }
import ./access
import ./last_call
import ./mail_settings
import ./state { Season, SeasonName, State }
import ./terms

pub data Dateline {
  season: Text,
  season_number: Int,
  today: time.Date,
  next_draw: Int,
  draw_day: time.Date?,
}

pub data Announcement { day: time.Date? }

export query dateline(user: User, now: Now, zone: ServerZone, db: State) -> Dateline {
  _ = access.viewer(user)
  Dateline {
    season: db.season.name,
    season_number: db.season.number,
    today: zone.to_local(now).date,
    next_draw: db.next_draw(),
    draw_day: db.draw_day,
  }
}

// Checking the mail settings needs a port, so Announcing's `save` is the transaction.
export mutation announce(
  _user: User,
  zone: ServerZone,
  change: Edit<Announcement>,
) -> After<Announcing, Announcement> {
  After(Announcing { change, zone, can_mail: mail_settings.is_set_up() })
}

data Announcing { change: Edit<Announcement>, zone: ServerZone, can_mail: Bool }

Announcing is backend.Change {
  fn save(self, user: User, edit db: State, edit tx: Tx) -> Announcement {
    claim if succeeds { terms.is_steward(user) and db.draw_day == result.day }

    // No item's notice changes, and no entry, nor anything else but the day and its last call.
    claim identical(db, State { ..old db, draw_day: db.draw_day, last_calls: db.last_calls })

    // Only a new day gets a last call, which has what was going into the draw at that moment.
    claim if succeeds {
      if result.day is some(day) and old db.draw_day != day {
        db.last_calls.row(old db.next_last_call()) is some(call)
          and call.day == day
          and call.is_mailed == @can_mail
          and terms.is_true_list(old db, day, call.items)
      } else {
        identical(db.last_calls, old db.last_calls)
      }
    }

    _ = access.steward(user)
    announcement = @change.over(Announcement { day: db.draw_day })
    if announcement.day is some(day) {
      if day < @zone.to_local(tx.now).date {
        fail calls.invalid("That day has already passed.", field: "day")
      }

      if db.draw_day != day { last_call.make(edit db, edit tx, day, @can_mail) }
    }

    db.draw_day = announcement.day
    announcement
  }
}

// Whether the day that's now announced went without its mail, for want of the settings.
export query is_unmailed(user: User, db: State) -> Bool {
  _ = access.steward(user)
  last_call.standing(db, db.last_calls.size())?.is_mailed == false
}

// Everyone starts the new season with no wins. Whatever is in the cupboard stays, with its entries.
export mutation begin(user: User, edit db: State, seen_number: Seen<Int>, name: SeasonName) {
  _ = access.steward(user)
  seen_number.check_unchanged(db.season.number, message: "A new season has just begun.")
  db.season = Season { number: db.season.number + 1, name }
}
