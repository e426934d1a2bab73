// What a steward does to other people's accounts. Nobody can change their own, so a steward is
// always left.
//
// Nothing here sets a password or an address, since whoever can do that can sign in as anyone, and
// read what's private to them. People choose their own passwords, by a link that's mailed to them.
import calls
import fields
import server/backend { After, Staff, Tx }
import server/members
import server/password_reset
import ./account { UserName }
import ./mail_settings
import ./roles { Role }
import ./state { database, State }

// If the role went to whoever joined first, a stranger could take over a new server. If no steward
// can sign in, a new ADMIN_EMAIL adds another, who can then disable the old ones.
pub fn add_first_steward() {
  members.add_admin_from_env_with(
    "ADMIN_EMAIL",
    "ADMIN_PASSWORD",
    database,
    Role.steward.rank(),
    (draft, first) => {
      draft.state.people.insert(first.id, state.Person { name: "The Steward" })
      record_role(edit draft.state, first.id, :steward)
    },
  )
}

// Call this wherever an account gains or loses a steward's role.
fn record_role(edit db: State, id: Text, role: Role) {
  if role is :steward {
    db.stewards.put(id, ())
  } else if db.stewards.has(id) {
    db.stewards.remove(id)
    db.former_stewards.put(id, ())
  }
}

pub data Account {
  key id: Text,
  name: Text,
  email: Text,
  role: Role,
  is_invited: Bool,
  is_disabled: Bool,
  standing: Text,  // Those three as they're printed, since the search only reads fields.
  may_change: Bool,
}

pub Account is fields.Fields

export query list(staff: Staff) -> List<Account> {
  database.members().list().items.map(member => Account {
    id: member.id,
    name: account.name_of(database.state(), member.id),
    email: member.name,
    role: roles.with_rank(member.role),
    is_invited: member.invited,
    is_disabled: member.disabled,
    standing: describe_standing(roles.with_rank(member.role), member.invited, member.disabled),
    may_change: member.id != staff.id,
  })
}

// The first row that matches wins.
table describe_standing(role: Role, is_invited: Bool, is_disabled: Bool) -> Str {
  :steward | _    | true => "Disabled steward"
  _        | _    | true => "Disabled"
  _        | true | _    => "Invited"
  :waiting | _    | _    => "Waiting"
  :member  | _    | _    => "Member"
  :steward | _    | _    => "Steward"
}

// Adds a member, and mails them a link. Until they've used it, inviting them again sends a new one.
// Checking the mail settings needs a port, which a transaction can't use. So this returns `After`,
// and Invitation's `save` is the transaction.
export mutation invite(_: Staff, name: UserName, email: Text) -> After<Invitation, ()> {
  mail_settings.check_can_send()
  After(Invitation { name, email })
}

data Invitation { name: UserName, email: Text }

Invitation is backend.Change {
  fn save(self, staff: Staff, edit db: State, edit tx: Tx) {
    member = password_reset.invite(edit tx, @email, members.as_staff(staff), database)

    // An invitation lets someone in. If it's being sent again, they may have a higher role by now.
    rank = max(member.role, Role.member.rank())
    members.set_role(edit tx, member.id, rank, members.as_staff(staff), database)
    db.people.put(member.id, state.Person { name: @name })
  }
}

// Removes someone who hasn't accepted, which ends their link and frees their address.
export mutation withdraw(staff: Staff, edit db: State, edit tx: Tx, id: Text) {
  members.withdraw_invitation(edit tx, id, members.as_staff(staff), database)
  db.people.remove(id)
  record_role(edit db, id, :waiting)
}

export mutation set_role(staff: Staff, edit db: State, edit tx: Tx, id: Text, role: Role) {
  if role is :waiting {
    fail calls.invalid("To shut someone out, disable their account.")
  }

  members.set_role(edit tx, id, role.rank(), members.as_staff(staff), database)
  record_role(edit db, id, role)
}

// For someone who has left. They're signed out and can't sign in, and their rows stay.
//
// Enabling a steward is refused until the caller has said that it may give her powers back. The
// page asks then, so it asks even about a role that its screen doesn't show yet.
export mutation set_disabled(
  staff: Staff,
  edit db: State,
  edit tx: Tx,
  id: Text,
  is_disabled: Bool,
  may_restore_steward: Bool = false,
) {
  if is_disabled {
    members.disable(edit tx, id, members.as_staff(staff), database)
  } else {
    is_steward = tx.members.get(id) is some(member)
      and member.disabled
      and roles.with_rank(member.role) is :steward
    if is_steward and not may_restore_steward {
      fail calls.invalid("That would make them a steward again.").with_code("restores_steward")
    }

    members.enable(edit tx, id, members.as_staff(staff), database)
  }

  _ = db.people.update(id, person => { person.has_left = is_disabled })
}
