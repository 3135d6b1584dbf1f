// Other people's accounts. Supervisors invite handlers, and the rest is for admins, since disabling
// an account would keep its owner from voting. Admins can demote or disable each other. Nobody can
// change their own account, so an admin is always left.
//
// Nothing here sets a password or an address, since whoever can do that can sign in as anyone, and
// read what's private to them. People choose their own passwords, by a link that's mailed to them.
import calls
import fields
import server/backend { After, Staff, Tx }
import server/members
import server/password_reset
import ./access
import ./account
import ./account { UserName }
import ./account_mail
import ./qualifying { Record }
import ./roles
import ./roles { Role }
import ./state { database, State }

// If the role went to whoever joined first, a stranger could take over a new server. If no admin
// can sign in, a new ADMIN_EMAIL adds another, who can then disable the old ones.
pub fn add_first_admin() {
  members.add_admin_from_env_with(
    "ADMIN_EMAIL",
    "ADMIN_PASSWORD",
    database,
    Role.admin.rank(),
    (draft, admin) => { draft.state.names.insert(admin.id, "Admin") },
  )
}

pub data Person {
  key id: Text,
  name: Text,
  email: Text,
  role: Role,
  is_invited: Bool,
  is_disabled: Bool,
  may_change: Bool,
}

pub Person is fields.Fields

export query list(staff: Staff) -> List<Person> {
  database.members().list().items.map(member => Person {
    id: member.id,
    name: account.name_of(database.state(), member.id),
    email: member.name,
    role: roles.with_rank(member.role),
    is_invited: member.invited,
    is_disabled: member.disabled,
    may_change: staff.role >= Role.admin.rank() and member.id != staff.id,
  })
}

// Adds a member, and mails them a link. Until they've used it, inviting them again sends a new one.
// Checking the mail settings needs a port, which a transaction can't use. So this returns `After`,
// and Invitation's `save` is the transaction.
export mutation invite(_: Staff, name: UserName, email: Text, role: Role) -> After<Invitation, ()> {
  account_mail.check_can_send()
  After(Invitation { name, email, role })
}

data Invitation { name: UserName, email: Text, role: Role }

Invitation is backend.Change {
  fn save(self, staff: Staff, edit db: State, edit tx: Tx) {
    if @role is not :handler { roles.check_at_least(staff.role, :admin) }
    member = password_reset.invite(edit tx, @email, members.as_staff(staff), database)
    members.set_role(edit tx, member.id, @role.rank(), members.as_staff(staff), database)

    // The link goes out either way, since a handler may need it to vote.
    if access.may_rename(db, tx, member.id) { db.names.put(member.id, @name) }
  }
}

// Removes someone who hasn't accepted, which ends their link and frees their address.
export mutation withdraw(staff: Staff, edit db: State, edit tx: Tx, id: Text) {
  roles.check_at_least(staff.role, :admin)
  if db.trials.all().values().any(trial => trial.crew.has(id)) {
    fail calls.invalid("They're on a trial's crew. Take them off it, or disable their account.")
  }

  members.withdraw_invitation(edit tx, id, members.as_staff(staff), database)
  db.names.remove(id)
}

export mutation set_role(staff: Staff, edit _db: State, edit tx: Tx, id: Text, role: Role) {
  roles.check_at_least(staff.role, :admin)
  members.set_role(edit tx, id, role.rank(), members.as_staff(staff), database)
}

// For someone who has left. They're signed out and can't sign in, and their rows stay. That would
// take away a vote, so it waits for any ballot that they qualified for.
export mutation set_disabled(
  staff: Staff,
  edit db: State,
  edit tx: Tx,
  id: Text,
  is_disabled: Bool,
) {
  claim before members.disable(_, member_id, _, _) { not has_a_vote_to_lose(old db, member_id) }

  roles.check_at_least(staff.role, :admin)
  if is_disabled {
    check_may_disable(db, id)
    members.disable(edit tx, id, members.as_staff(staff), database)
  } else {
    members.enable(edit tx, id, members.as_staff(staff), database)
  }
}

// This never looks at the votes, so a refusal can't tell an admin who has voted.
fn check_may_disable(db: State, member_id: Text) {
  claim fails == has_a_vote_to_lose(db, member_id)

  is_voter = db.trials.all().to_list().any(((id, trial)) => {
    trial.stage is :voting(_) and Record(db, id, trial).qualifies(member_id)
  })

  if is_voter {
    fail calls.invalid(
      "They qualified for a ballot that's open, so disabling them must wait until it closes."
    )
  }
}

spec fn has_a_vote_to_lose(db: State, member_id: Text) -> Bool {
  any id: Text {
    db.trials.row(id) is some(trial)
      and trial.stage is :voting(_)
      and Record(db, id, trial).qualifies(member_id)
  }
}
