// The server's routes.
import server/backend
import server/http
import ./account
import ./account_mail
import ./chart
import ./claims
import ./decisions
import ./draws
import ./entries
import ./fair_notice
import ./handovers
import ./items
import ./last_call
import ./mail_settings { with_mailer }
import ./news
import ./notice_mail
import ./people
import ./reset
import ./results
import ./sample
import ./seasons
import ./state { database }

// To keep one user from filling the server, add `calls_per_tenant` (`stet doc OVERLOAD`).
pub fn config() -> http.Config {
  http.Config {
    logged_params: ["id"],  // The log shows each mutation's id, so it mustn't be a secret.
  }
}

// A file's add_routes serves its queries and mutations.
pub fn add(edit router: backend.Router) {
  account.add_routes(edit router)
  chart.add_routes(edit router)
  claims.add_routes(edit router)
  decisions.add_routes(edit router)
  draws.add_routes(edit router)
  entries.add_routes(edit router)
  fair_notice.add_routes(edit router)
  handovers.add_routes(edit router)
  items.add_routes(edit router)
  people.add_routes(edit router)
  reset.add_routes(edit router)
  results.add_routes(edit router)
  sample.add_routes(edit router)
  seasons.add_routes(edit router)
  backend.add_sign_out(edit router, database)
  router.background(() => with_mailer(mailer => account_mail.send_codes(mailer, database)))
  router.background(() => account_mail.send_links(database))
  router.background(() => with_mailer(news.send_all))
  router.background(() => with_mailer(notice_mail.send_all))
  router.background(() => with_mailer(last_call.send_all))
}

// Says who sent each request.
pub fn identify(request: backend.Credentials) -> backend.Identity {
  backend.identify(request, database.members())
}
