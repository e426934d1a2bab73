// Brings what an earlier release saved under today's rules. Each step names the releases that it's
// for by their layout's number in saved/, and src/upgrade.tests has a data folder from them.
//
// One start does a step's work for good. So a step can go once no folder or backup is left that
// such a release was the last to use.
import logging
import server/jobs { Queue }
import server/rules
import ./news
import ./notice_mail
import ./roles
import ./state { database }

// Nothing records which release saved the data, so this runs at every start, before any request is
// served or any mail is sent. Each step is safe to repeat.
pub fn run() {
  list_stewards()
  list_unsent_notices()
  requeue_unsent_news()
}

// For layout 0001, the first release, which kept no list of stewards. On later data it does
// nothing.
fn list_stewards() {
  unlisted = database.members().list().items.filter(member => {
    roles.with_rank(member.role) is :steward and not database.state().stewards.has(member.id)
  })

  if unlisted.is_empty() { return }
  database.change(rules.no_caller(), (db, _) => {
    for member in unlisted { db.stewards.put(member.id, ()) }
  })
}

// For layouts 0003 and 0004, which queued a notice's mail but kept no list of what was unsent. On
// later data it does nothing.
fn list_unsent_notices() {
  letters = notice_mail.Letters {}
  if database.jobs().count(letters) <= database.state().unsent_notices.size() { return }
  database.change(rules.no_caller(), (db, tx) => {
    var unread = copy tx
    for member in tx.members.list().items {
      while letters.first_for(unread, member.id) is some(job) {
        db.unsent_notices.put((member.id, job.value.notice_number), ())

        // allow(lost-edit): a queue only shows each member's first job, so this empties a copy.
        letters.cancel(edit unread, job)
      }
    }
  })
}

// For layouts 0001 to 0004, which could give news up, and whose rejections of one claim all look
// alike. This queues one copy of each letter that still stands, including those that were given up,
// which the store keeps for 30 days.
//
// It can't tell their letters from later ones, so it acts at any start that finds news unsent. That
// news is then tried at once. Without this step it would wait for its next try, as other mail does.
fn requeue_unsent_news() {
  letters = news.Letters {}
  if database.jobs().count(letters) + database.jobs().count_given_up(letters) == 0 { return }
  database.change(rules.no_caller(), (db, tx) => {
    letters.retry_all_now(edit tx)
    for member in tx.members.list().items {
      var unsent = Set<news.Letter>()
      while letters.first_for(tx, member.id) is some(job) {
        if news.is_standing(db, job.value) { unsent.add(job.value) }
        letters.cancel(edit tx, job)
      }

      for letter in unsent { letters.add(edit tx, member.id, letter) }
    }
  }) catch e {
    logging.warn("the unsent mail wasn't queued afresh, and stays as it was: {e}")
  }
}
