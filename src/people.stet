// What clerks and admins do to other people's accounts. Each can change those of a lower rank, and
// admins can also demote or disable each other. Nobody can change their own, so an admin is always
// left.
//
// Nothing here sets a password or an address, since whoever can do that can sign in as anyone, and
// read what's private to them. People choose their own passwords, by a link that's mailed to them.
import calls
import server/backend { After, Now, Staff, Tx }
import server/jobs { Queue }
import server/members { Member }
import server/password_reset
import ./account
import ./account { UserName }
import ./account_mail
import ./mail_settings
import ./roles
import ./roles { Role }
import ./state { database, State }

// If the role went to whoever joined first, a stranger could take over a new server. If no admin
// can sign in, a new ADMIN_EMAIL adds another, who can then disable the old ones.
pub fn add_first_admin() {
  members.add_admin_from_env_with(
    "ADMIN_EMAIL",
    "ADMIN_PASSWORD",
    database,
    Role.admin.rank(),
    (draft, admin) => { draft.state.names.insert(admin.id, "Admin") },
  )
}

pub type Link = working | expired | unknown

// Only someone who hasn't accepted their invitation has a `link`.
pub data Person {
  key id: Text,
  name: Text,
  email: Text,
  role: Role,
  link: Link?,
  is_disabled: Bool,
  may_change: Bool,
}

export query list(staff: Staff, now: Now) -> List<Person> {
  database.members().list().items.map(member => Person {
    id: member.id,
    name: account.name_of(database.state(), member.id),
    email: member.name,
    role: roles.with_rank(member.role),
    link: link_of(member, database.state().invitations.get(member.id), now),
    is_disabled: member.disabled,
    may_change: member.role < staff.role
      or (member.role == staff.role and staff.role >= Role.admin.rank() and member.id != staff.id),
  })
}

fn link_of(member: Member, invitation: state.Invitation?, now: Moment) -> Link? {
  if not member.invited { return none }
  if member.disabled { return :expired }
  match invitation {
    some(:lasts_until(end)) if now < end => :working
    some(_) => :expired
    none => :unknown
  }
}

// Adds a member, and mails them a link. Until they've used it, inviting them again sends a new one.
// Checking the mail settings needs a port, which a transaction can't use. So this returns `After`,
// and Invitation's `save` is the transaction.
export mutation invite(_: Staff, name: UserName, email: Text, role: Role) -> After<Invitation, ()> {
  mail_settings.check_can_send()
  After(Invitation { name, email, role })
}

data Invitation { name: UserName, email: Text, role: Role }

Invitation is backend.Change {
  fn save(self, staff: Staff, edit db: State, edit tx: Tx) {
    if @role is not :member { roles.check_at_least(staff.role, :admin) }
    member = mail_link(staff, edit db, edit tx, @email)
    members.set_role(edit tx, member.id, @role.rank(), members.as_staff(staff), database)
    db.names.put(member.id, @name)
  }
}

export mutation send_new_link(_: Staff, id: Text) -> After<NewLink, ()> {
  mail_settings.check_can_send()
  After(NewLink { id })
}

data NewLink { id: Text }

NewLink is backend.Change {
  fn save(self, staff: Staff, edit db: State, edit tx: Tx) {
    // It changes no name, gives no role, and only mails someone who is still waiting to accept.
    claim identical(db, State { ..old db, invitations: db.invitations })
    claim members.set_role never called
    claim before mail_link(_, _, _, email) {
      (old tx).members.get(@id) is some(invitee)
        and invitee.name == email
        and invitee.invited
        and not invitee.disabled
    }

    member = tx.members.get(@id) else fail calls.not_found("That invitation has been deleted.")
    if not member.invited {
      fail calls.invalid("They've already accepted their invitation.")
    }

    if member.disabled {
      fail calls.invalid("They're disabled, so enable them first.")
    }

    _ = mail_link(staff, edit db, edit tx, member.name)
  }
}

// Ends any earlier link, and fails for an account that's been accepted, is disabled, or isn't this
// clerk's to change. The link's week starts as its mail is first tried, so never before it does
// here.
pub fn mail_link(staff: Staff, edit db: State, edit tx: Tx, email: Str) -> Member {
  member = password_reset.invite(edit tx, email, members.as_staff(staff), database)
  db.invitations.put(member.id, :lasts_until(tx.now + account_mail.invitation_lifetime))
  member
}

// Removes someone who hasn't accepted, which ends their link and frees their address.
export mutation withdraw(staff: Staff, edit db: State, edit tx: Tx, id: Text) {
  members.withdraw_invitation(edit tx, id, members.as_staff(staff), database)
  db.names.remove(id)
  db.invitations.remove(id)
}

export mutation set_role(staff: Staff, edit _db: State, edit tx: Tx, id: Text, role: Role) {
  roles.check_at_least(staff.role, :admin)
  members.set_role(edit tx, id, role.rank(), members.as_staff(staff), database)
}

// For someone who has left. They're signed out and can't sign in, and their rows stay.
export mutation set_disabled(
  staff: Staff,
  edit db: State,
  edit tx: Tx,
  id: Text,
  is_disabled: Bool,
) {
  // Disabling ends an invitation for good, so a mail that's still waiting mustn't bring it back.
  // Someone who was disabled before invitations were recorded gets their row as they're enabled.
  if tx.members.get(id) is some(member) and member.invited and (is_disabled or member.disabled) {
    db.invitations.put(id, :ended)
    members.ResetMails {}.remove_for(edit tx, id)
  }

  if is_disabled {
    members.disable(edit tx, id, members.as_staff(staff), database)
  } else {
    members.enable(edit tx, id, members.as_staff(staff), database)
  }
}
