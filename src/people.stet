// What supervisors and admins do to people's accounts.
//
// Nothing here sets a password or an address, since whoever can do that can sign in as anyone, and
// read what's private to them. People choose their own passwords, by a link that's mailed to them.
import calls
import fields
import server/backend { After, Staff, Tx }
import server/members
import server/password_reset
import ./access
import ./account
import ./account { UserName }
import ./account_mail
import ./roles
import ./roles { Role }
import ./state { database, State }

// If the role went to whoever joined first, a stranger could take over a new server. If no admin
// can sign in, a new ADMIN_EMAIL adds another, who can then disable the old ones.
pub fn add_first_admin() {
  members.add_admin_from_env_with(
    "ADMIN_EMAIL",
    "ADMIN_PASSWORD",
    database,
    Role.admin.rank(),
    (draft, admin) => { draft.state.names.insert(admin.id, "Admin") },
  )
}

pub data Person {
  key id: Text,
  name: Text,
  email: Text,
  role: Role,
  stage_id: Int?,
  is_invited: Bool,
  is_disabled: Bool,
  may_change: Bool,
}

pub Person is fields.Fields

export query list(staff: Staff) -> List<Person> {
  database.members().list().items.map(member => Person {
    id: member.id,
    name: account.name_of(database.state(), member.id),
    email: member.name,
    role: roles.with_rank(member.role),
    stage_id: database.state().assignments.get(member.id),
    is_invited: member.invited,
    is_disabled: member.disabled,
    may_change: access.may_change_account(staff, member),
  })
}

// Adds a member, and mails them a link. Until they've used it, inviting them again sends a new one.
// Checking the mail settings needs a port, which a transaction can't use. So this returns `After`,
// and Invitation's `save` is the transaction.
export mutation invite(
  _: Staff,
  name: UserName,
  email: Text,
  role: Role,
  stage_id: Int? = none,
) -> After<Invitation, ()> {
  account_mail.check_can_send()
  After(Invitation { name, email, role, stage_id })
}

data Invitation { name: UserName, email: Text, role: Role, stage_id: Int? }

Invitation is backend.Change {
  fn save(self, staff: Staff, edit db: State, edit tx: Tx) {
    access.check_may_invite(staff, @role)
    member = password_reset.invite(edit tx, @email, members.as_staff(staff), database)
    members.set_role(edit tx, member.id, @role.rank(), members.as_staff(staff), database)
    db.names.put(member.id, @name)
    db.senders.put(member.id, staff.id)
    set_stage(edit db, member.id, @stage_id)
  }
}

// A supervisor may assign anyone, including themselves. None takes the person off their stage.
export mutation assign(_: Staff, edit db: State, id: Text, stage_id: Int?) {
  if not db.names.has(id) {
    fail calls.not_found("That person is no longer on the team.")
  }

  set_stage(edit db, id, stage_id)
}

fn set_stage(edit db: State, user_id: Str, stage_id: Int?) {
  id = stage_id else return db.assignments.remove(user_id)
  if not db.has_stage(id) { fail calls.invalid("That stage has been removed.") }
  db.assignments.put(user_id, id)
}

export mutation withdraw(staff: Staff, edit db: State, edit tx: Tx, id: Text) {
  remove_invitee(staff, edit db, edit tx, id)
}

// Removes someone who hasn't accepted, which ends their link and frees their address.
fn remove_invitee(staff: Staff, edit db: State, edit tx: Tx, id: Str) {
  members.withdraw_invitation(edit tx, id, members.as_staff(staff), database)
  db.names.remove(id)
  db.senders.remove(id)
  db.assignments.remove(id)
}

// A demotion withdraws the invitations that they could no longer send. Returns how many.
export mutation set_role(staff: Staff, edit db: State, edit tx: Tx, id: Text, role: Role) -> Int {
  access.check_may_give_roles(staff)
  is_demotion = tx.members.get(id) is some(member) and access.would_demote(member, role)
  members.set_role(edit tx, id, role.rank(), members.as_staff(staff), database)
  if not is_demotion { return 0 }
  withdraw_sent(staff, edit db, edit tx, id, given => not access.may_invite(role, given))
}

// For someone who has left. They're signed out and can't sign in, and their rows stay. The
// invitations that they sent are withdrawn, and this returns how many.
export mutation set_disabled(
  staff: Staff,
  edit db: State,
  edit tx: Tx,
  id: Text,
  is_disabled: Bool,
) -> Int {
  if not is_disabled {
    members.enable(edit tx, id, members.as_staff(staff), database)
    return 0
  }

  members.disable(edit tx, id, members.as_staff(staff), database)
  withdraw_sent(staff, edit db, edit tx, id, _ => true)
}

// Withdraws a sender's invitations to the roles that they've lost the right to give, and returns
// how many. That goes by the role that the invited person has now.
fn withdraw_sent(
  staff: Staff,
  edit db: State,
  edit tx: Tx,
  sender_id: Str,
  is_lost: fn(Role) -> Bool,
) -> Int {
  ids = db.senders.all().keys().filter(id => {
    invitee = tx.members.get(id) else panic("an invitation's row goes with its account")
    db.senders.get(id) == sender_id and is_lost(roles.with_rank(invitee.role))
  })

  for id in ids { remove_invitee(staff, edit db, edit tx, id) }
  ids.size
}
