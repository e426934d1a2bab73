import test_tabs { BrowserTab, css, open_tab }
import server/scenarios { TestClient, anonymous, becomes_true, checkpoint, wait }
import ./account { applied, join_by_form, mailed_code, signed_in }
import ./helpers { disable, give_role, new_club, texts }
import ./items
import ./main { play }
import ./people
import ./reset
import ./roles { Role }

// Returns someone whom the steward has invited, and their account's id.
pub fn invited(name: Str, role: Role = :member) -> (TestClient, Text) {
  (steward, since) = (signed_in("steward"), checkpoint())
  steward.send(Server.people.invite(name, "{name}@example.com"))
  anonymous().send(Server.reset.set_password(mailed_code(name, since), "a-password"))
  id = id_of(steward, name)
  if role != :member { steward.send(Server.people.set_role(id, role)) }
  (signed_in(name), id)
}

pub fn id_of(staff: TestClient, name: Str) -> Text {
  everyone = staff.send(Server.people.list())
  copy (everyone.first_where(it => it.email == "{name}@example.com") else panic("not listed")).id
}

test "a newcomer waits until the steward lets them in" with scenarios, test_tabs {
  play(() => {
    newcomer = open_tab("/")
    join_by_form(newcomer, "ann")
    waiting = "You've asked to join. The steward hasn't let you in yet."
    expect newcomer.is_visible(waiting)
    office = signed_in("steward").open_tab("/people")
    expect texts(office, ".tally") == ["1"]
    office.click("Let in ann@example.com")
    expect texts(office, ".tally").is_empty()
    expect becomes_true(30s, () => not newcomer.is_visible(waiting))
    expect newcomer.is_visible("Sign out")
  })
}

test "nobody but a steward lets anyone in or gives a role" with scenarios {
  play(() => {
    (stranger, (ann, ann_id)) = (applied("mal"), invited("ann"))
    letting_in = Server.people.set_role(id_of(signed_in("steward"), "mal"), :member)
    expect stranger.send(letting_in) fails e and e.kind is :forbidden
    expect ann.send(letting_in) fails e and e.kind is :forbidden
    expect ann.send(Server.people.set_role(ann_id, :steward)) fails e and e.kind is :forbidden
  })
}

test "the steward invites someone, promotes and demotes them, and disables them"
    with scenarios, test_tabs {
  play(() => {
    (office, since) = (signed_in("steward").open_tab("/people"), checkpoint())
    office.type("Their name", "ann")
    office.type("Their email", "ann@example.com")
    office.click("Invite")
    anonymous().send(Server.reset.set_password(mailed_code("ann", since), "a-password"))

    ann = signed_in("ann")
    office.click("Make ann@example.com steward")
    office.click("Make them a steward")
    expect ann.send(Server.people.list()).size == 2
    office.click("Make ann@example.com member")
    expect ann.send(Server.people.list()) fails e and e.kind is :forbidden
    office.click("Disable ann@example.com")
    expect ann.send(Server.people.list()) fails e and e.kind is :signed_out
  })
}

test "a steward can disable another, even the first, but not herself" with scenarios {
  play(() => {
    ((ann, ann_id), first) = (invited("ann", :steward), signed_in("steward"))
    disable(ann, "steward")
    expect first.send(Server.people.list()) fails e and e.kind is :signed_out
    expect ann.send(Server.people.set_disabled(ann_id, true)) fails e and e.kind is :forbidden
  })
}

const stewards_powers =
  "A steward sees every hidden detail and claim, and can demote any other, including you."

fn role_shown(office: BrowserTab, name: Str) -> Text {
  cells = texts(office, ".chart td")
  copy cells[(cells.find("{name}@example.com") else panic("not listed")) + 1]
}

test "a disabled steward is shown as one, isn't enabled unasked, and can be made a member"
    with scenarios, test_tabs {
  play(() => {
    (sue, _, _) = new_club()
    give_role(sue, "bo", :steward)
    for name in ["ann", "bo"] { disable(sue, name) }
    office = sue.open_tab("/people")
    expect role_shown(office, "bo") == "Disabled steward"
      and role_shown(office, "ann") == "Disabled"

    office.click("Enable bo@example.com")
    expect office.is_visible(stewards_powers)
    office.click("Cancel")
    signing_in = Server.account.sign_in("bo@example.com", "a-password")
    expect anonymous().send(signing_in) fails _
    office.click("Make bo@example.com member")
    expect role_shown(office, "bo") == "Disabled" and anonymous().send(signing_in) fails _

    for name in ["ann", "bo"] {
      wait(1s)
      office.click("Enable {name}@example.com")
      expect not office.is_visible(stewards_powers) and role_shown(office, name) == "Member"
    }

    expect signed_in("bo").send(Server.items.as_listed(1)) fails e and e.kind is :forbidden
  })
}

test "sending a new link to an invited steward leaves her a steward" with scenarios {
  play(() => {
    steward = signed_in("steward")
    since = checkpoint()
    steward.send(Server.people.invite("ann", "ann@example.com"))
    give_role(steward, "ann", :steward)
    _ = mailed_code("ann", since)  // She loses this one.
    (ann, _) = invited("ann")
    expect ann.send(Server.account.me()).role == :steward
  })
}

// ## Beside a plain model of one account

type AccountStep = invite | invite_and_accept | give(Role) | set_disabled(Bool) | withdraw

const account_steps: List<AccountStep> = [
  :invite, :invite_and_accept, :give(:waiting), :give(:member), :give(:steward),
  :set_disabled(true), :set_disabled(false), :withdraw,
]

data Standing { role: Role, is_invited: Bool, is_disabled: Bool }

// Each step changes only what it names. One that's refused changes nothing.
fn standing_after(step: AccountStep, before: Standing?) -> Standing? {
  is_inviting = step is :invite | :invite_and_accept
  if before is none and not is_inviting { return none }
  var standing = before else Standing { role: :member, is_invited: true, is_disabled: false }
  match step {
    :invite | :give(:waiting) => {}
    :invite_and_accept => if not standing.is_disabled { standing.is_invited = false }
    :give(role) => standing.role = role
    :set_disabled(is_disabled) => standing.is_disabled = is_disabled
    :withdraw => if standing.is_invited { return none }
  }

  standing
}

fn find_ann(steward: TestClient) -> Account? {
  steward.send(Server.people.list()).first_where(it => it.email == "ann@example.com")
}

fn take_step(steward: TestClient, step: AccountStep) {
  id = find_ann(steward)?.id else "nobody"
  match step {
    :invite | :invite_and_accept => {
      since = checkpoint()
      if steward.post_call(Server.people.invite("ann", "ann@example.com")).status() != 200 {
        return
      }

      code = mailed_code("ann", since)
      if step is :invite_and_accept {
        anonymous().send(Server.reset.set_password(code, "a-password"))
      }
    }
    :give(role) => _ = steward.post_call(Server.people.set_role(id, role))
    :set_disabled(is_disabled) =>
      _ = steward.post_call(Server.people.set_disabled(id, is_disabled, may_restore_steward: true))
    :withdraw => _ = steward.post_call(Server.people.withdraw(id))
  }
}

test "each change to an account changes only what it names" with scenarios {
  set_time_limit(5m)
  play(() => {
    steward = signed_in("steward")
    var expected: Standing? = none
    for step in [
      AccountStep.invite,
      each(account_steps),
      each(account_steps),
      each(account_steps),
    ] {
      take_step(steward, step)
      expected = standing_after(step, expected)
      listed = find_ann(steward).map(it => Standing {
        role: it.role,
        is_invited: it.is_invited,
        is_disabled: it.is_disabled,
      })

      expect listed == expected
    }
  })
}

// ## Whatever is pressed

fn has_stewards_powers(steward: TestClient) -> Bool {
  find_ann(steward) is some(ann) and ann.role is :steward and not ann.is_disabled
}

// It finds the row's buttons by itself. Another steward may get in first, with any other change.
test "a press under People asks first just when it gives someone a steward's powers"
    with scenarios, test_tabs {
  set_time_limit(5m)
  (role, is_disabled, is_invited) = (each(Role.all), each(false, true), each(false, true))
  (button, rival) = (each(1..=3), each<AccountStep?>(none, AccountStep.give(:steward)))
  play(() => {
    sue = signed_in("steward")
    if is_invited { take_step(sue, :invite) } else { _ = applied("ann") }
    for step in [AccountStep.give(role), :set_disabled(is_disabled)] { take_step(sue, step) }
    office = sue.open_tab("/people")
    target = css("td button:nth-of-type({button})")
    if office.count(target) == 0 { return }

    office.set_network(:late_request(2s), optional: true)
    office.click(target)
    if rival is some(step) { take_step(sue, step) }
    had_powers = has_stewards_powers(sue)
    wait(5s)
    expect had_powers or not has_stewards_powers(sue)

    if office.count(css("dialog[open]")) == 0 { return }
    expect office.is_visible(stewards_powers)
    office.click(css("dialog[open] button.primary"))
    wait(5s)
    expect has_stewards_powers(sue) and (rival is not none or not had_powers)
  })
}
