// The mail about wins and decisions, beside a plain model of the post. Whatever the relay does,
// each piece of news arrives once, as soon as the relay will take that member's mail. The one
// exception is a rejection whose claim is reopened first.
import calls { Seen }
import server/scenarios { Checkpoint, TestClient, checkpoint, kill, move_clock, start, wait }
import ./account { signed_in }
import ./claims
import ./decisions
import ./draws
import ./entries
import ./helpers { give_full_notice, new_club, next_draw, winner_of }
import ./mail_helpers { Member, Refusal, Relay, news_for, set_relay }
import ./main { play }
import ./people { id_of }

with scenarios

table Thing | number: Int | title: Str {
  cap       | 1           | "Cap"
  flask     | 2           | "Flask"
  bag       | 3           | "Bag"
}

type Decision = reject | reopen | uphold
type Step = decide(Decision, Member, Thing) | draw | relay(Relay) | restart | five_days
type Steps = List<Step> where it.size <= 12
type Turns = List<(Decision, Member)> where it.size <= 12

// ## The model

type News = won | returned | rejected

data Letter { to: Member, thing: Thing, news: News }

fn Letter.words(self) -> Text {
  (title, number) = (@thing.title, @thing.number)
  match @news {
    :won => "You've won: {title}. Ask the steward for No. {number}."
    :returned => "Yours again: {title}. Ask the steward for No. {number}."
    :rejected => "The steward didn't accept your claim on No. {number}, {title}."
  }
}

data Post {
  open_claims: List<(Member, Thing)> = [],
  relay: Relay = :works,
  unsent: List<Letter> = [],
  sent: List<Letter> = [],
}

fn Post.decide(edit self, decision: Decision, claimant: Member, thing: Thing) {
  match decision {
    :reject => @settle(claimant, thing, :rejected)
    :reopen => {
      @open_claims.push((claimant, thing))
      @unsent.retain(letter => letter != Letter { to: claimant, thing, news: :rejected })
    }
    :uphold => {
      @settle(claimant, thing, :returned)
      for rival in Member.all {
        if @open_claims.has((rival, thing)) { @settle(rival, thing, :rejected) }
      }
    }
  }
}

fn Post.settle(edit self, claimant: Member, thing: Thing, news: News) {
  @open_claims.retain(open => open != (claimant, thing))
  @unsent.push(Letter { to: claimant, thing, news })
}

fn Post.deliver(edit self) {
  relay = @relay
  @sent.append(@unsent.filter(letter => relay.takes(letter.to.name)))
  @unsent.retain(letter => not relay.takes(letter.to.name))
}

// ## The comparison

// src/model.tests checks which decisions are accepted, so this goes by the reply.
fn decides(sue: TestClient, decision: Decision, claimant: Member, thing: Thing) -> Bool {
  case = sue.send(Server.decisions.cases()).first_where(it => it.number == thing.number)
    else return false
  (seen, id) = (Seen.of(case), id_of(sue, claimant.name))
  call = match decision {
    :reject => Server.decisions.reject(seen, id)
    :reopen => Server.decisions.reopen(seen, id)
    :uphold => Server.decisions.uphold(seen, id)
  }

  sue.post_call(call).status() == 200
}

fn run_any_draw(sue: TestClient, edit post: Post) {
  not_won = Thing.all.filter(thing => winner_of(sue, thing.number) is none)
  _ = sue.post_call(Server.draws.run(Seen.of(next_draw(sue))))
  for thing in not_won {
    name = winner_of(sue, thing.number) else continue
    winner = Member.from_name(name) else panic("nobody else enters")
    post.unsent.push(Letter { to: winner, thing, news: :won })
  }
}

fn compare_mail(post: Post, since: Checkpoint) {
  for member in Member.all {
    expect news_for(member.name, since)
      == post.sent.filter(letter => letter.to == member).map(letter => letter.words()).sorted()
  }
}

fn compare(steps: [Step]) {
  var (sue, ann, bo) = new_club()
  var post = Post {}
  bo.send(Server.entries.enter(Thing.flask.number))

  // Only the cap is free to begin with.
  for thing in [Thing.flask, :bag] {
    for (member, client) in [(Member.ann, copy ann), (Member.bo, copy bo)] {
      client.send(Server.claims.make(thing.number, "A dent"))
      post.open_claims.push((member, thing))
    }
  }

  give_full_notice(sue)
  since = checkpoint()
  for step in steps + [Step.relay(:works)] {
    match step {
      :decide(decision, claimant, thing) => if decides(sue, decision, claimant, thing) {
        post.decide(decision, claimant, thing)
      }
      :draw => run_any_draw(sue, edit post)
      :relay(relay) => {
        set_relay(relay, optional: true)
        post.relay = relay
      }
      :restart => {
        kill()
        start([])
      }
      :five_days => {
        move_clock(120h)
        sue = signed_in("steward")  // A session only lasts for 30 days.
      }
    }

    // Only a mail that has failed already may have to wait for its next try.
    wait(if step is :relay(_) { 15m } else { 5s }, jumps: 15)
    post.deliver()
    compare_mail(post, since)
  }
}

test "every member gets their news, whatever the relay does" (first: Relay, steps: Steps) {
  set_time_limit(5m)
  play(() => compare([Step.relay(first)] + steps))
}

test "one member's refused mail holds up nobody else's, and goes in the end" {
  steps: List<Step> = [
    :relay(:refuses_one(:bo, each(Refusal.all))),
    :decide(:reject, :bo, :flask),
    :decide(:reject, :bo, :bag),
    :draw,
    :five_days,
    :restart,
    :decide(:uphold, :ann, :flask),
  ]

  play(() => compare(steps))
}

// Random steps would seldom decide one claim this often.
test "of all that's decided on a claim while its mail can't go, only what still stands is sent" (
  relay: Relay,
  turns: Turns,
) {
  set_time_limit(5m)
  steps = turns.map(((decision, claimant)) => Step.decide(decision, claimant, :flask))
  play(() => compare([Step.relay(relay), :decide(:reject, :bo, :flask)] + steps))
}
