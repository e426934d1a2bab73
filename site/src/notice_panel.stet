// The steward reads what needs notice, and mails it to the club.
import calls
import locale
import time
import widgets/dialog
import widgets/toasts
import ../../share/waiting
import ../../src/fair_notice { NoticeLine }
import ./kinds

pub view NoticePanel(lines: List<NoticeLine>, people_to_mail: Int, today: time.Date) {
  live decision = calls.deciding_on(lines)
  live audience: Text = "{people_to_mail.with_noun("person", "people")} will be mailed"

  fn give() {
    question: Text = "Give notice of {lines.size.with_noun("item", "items")}?"
    if await dialog.confirm(question, detail: "{@audience}.", accept: "Mail the club") {
      await Server.fair_notice.give(@decision.seen)
      toasts.show("Notice has been given, and the mail is on its way.", kind: :success)
    }
  }

  <div class="stack">
    <div class="callout">
      if lines.is_empty() {
        <p>"No item needs notice."</p>
      } else {
        <p>
          <b>"{lines.size.with_noun("item needs", "items need")} notice. "</b>
          "{@audience}, and the wait for a draw will end on {locale.date(waiting.first_draw_day(today))}."
        </p>
      }
      <button class="primary" disabled={lines.is_empty()} on.click={await give()}>
        "Give notice"
      </button>
    </div>
    <ul class="list ledger">
      for line in lines {
        <li>
          <div>
            <b><a href="/items/{line.number}">{line.title}</a></b>
            <small>
              "No. {line.number} · {kinds.label(line.kind)} · {line.place} · Found on {locale.date(line.found_on)}"
            </small>
          </div>
        </li>
      }
    </ul>
  </div>
}
