// The steward tells the club what's in the cupboard, which starts each item's wait for a draw.
// This file's name is in its routes' addresses, so renaming it would break open tabs and scripts.
import calls { Seen }
import time
import server/backend { After, ServerZone, Staff, Tx, User }
import server/store
import ./access
import ./club_mail
import ./mail_settings
import ./notice_mail
import ./state { Item, Kind, Notice, State, database }
import ./terms { needs_notice }

pub data NoticeLine { key number: Int, title: Text, kind: Kind, place: Text, found_on: time.Date }

// What the next notice would list.
export query needed(user: User, db: State) -> List<NoticeLine> {
  _ = access.steward(user)
  lines_for(items_needing_notice(db))
}

export query people_to_mail(_: Staff) -> Int {
  database.members().list().items.count(club_mail.is_in_club)
}

// Checking the mail settings needs a port, so Giving's `save` is the transaction.
export mutation give(
  user: User,
  zone: ServerZone,
  seen: Seen<List<NoticeLine>>,
) -> After<Giving, ()> {
  _ = access.steward(user)
  mail_settings.check_can_send()
  After(Giving { seen, zone })
}

data Giving { seen: Seen<List<NoticeLine>>, zone: ServerZone }

Giving is backend.Change {
  // The day is read here, so a notice that's saved just after midnight doesn't get the day before.
  fn save(self, user: User, edit db: State, edit tx: Tx) {
    spec club_day = @zone.to_local(old tx.now).date
    claim succeeds
      == (terms.is_steward(user)
        and @seen.value == lines_for(items_needing_notice(old db))
        and any number: Int { needs_notice(old db, number) })

    // Just the items that needed notice get it, as of today, and no other wait starts again.
    claim if succeeds {
      every number: Int {
        db.notice_days.row(number)
          == if needs_notice(old db, number) {
            some(club_day)
          } else {
            (old db).notice_days.row(number)
          }
      }
    }

    // The mail is made from this record, so it doesn't depend on a hidden detail or a claim.
    claim if succeeds {
      db.notices.row(old db.next_notice()) is some(notice)
        and notice.day == club_day
        and notice.items == items_needing_notice(old db)
    }

    _ = access.steward(user)
    items = items_needing_notice(db)
    if items.is_empty() { fail calls.invalid("No item needs notice.") }
    @seen.check_unchanged(
      lines_for(items),
      message: "The items that need notice have just changed. Read the list again.",
    )

    today = @zone.to_local(tx.now).date
    start_waits(edit db.notice_days, items, today)
    notice_mail.tell_the_club(edit db, edit tx, db.next_notice())
    db.notices.insert(db.next_notice(), Notice { day: today, items })
  }
}

fn start_waits(
  edit notice_days: store.Table<Int, time.Date>,
  items: [(Int, Item)],
  today: time.Date,
) {
  claim every number: Int {
    notice_days.row(number)
      == if items.any(listed => listed.0 == number) {
        some(today)
      } else {
        (old notice_days).row(number)
      }
  }

  for done, (noticed, _) in items {
    invariant every number: Int {
      notice_days.row(number)
        == if items[..done].any(listed => listed.0 == number) {
          some(today)
        } else {
          (old notice_days).row(number)
        }
    }

    notice_days.insert(noticed, today)
  }
}

fn items_needing_notice(db: State) -> List<(Int, Item)> {
  claim every number: Int {
    needs_notice(db, number) == any listed in result { listed.0 == number }
  }

  claim every listed in result { db.items.row(listed.0) == listed.1 }

  db.in_cupboard()
    .filter(number => not db.notice_days.has(number))
    .map(number => (number, db.items.get(number) else panic("it's in the cupboard")))
}

fn lines_for(items: [(Int, Item)]) -> List<NoticeLine> {
  items.map(((number, Item { title, kind, place, found_on })) => NoticeLine {
    number,
    title,
    kind,
    place,
    found_on,
  })
}
