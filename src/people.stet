// What clerks and admins do to other people's accounts. Each can change those of a lower rank, and
// admins can also demote or disable each other. Nobody can change their own, so an admin is always
// left.
//
// Nothing here sets a password or an address, since whoever can do that can sign in as anyone, and
// read what's private to them. People choose their own passwords, by a link that's mailed to them.
import server/backend { After, Now, Staff, Tx }
import server/members
import ./account { UserName }
import ./invitations { Inviting, LinkStatus, NewLink }
import ./mail_settings
import ./roles { Role }
import ./state { database, State }

// If the role went to whoever joined first, a stranger could take over a new server. If no admin
// can sign in, a new ADMIN_EMAIL adds another, who can then disable the old ones.
pub fn add_first_admin() {
  members.add_admin_from_env_with(
    "ADMIN_EMAIL",
    "ADMIN_PASSWORD",
    database,
    Role.admin.rank(),
    (draft, admin) => { draft.state.names.insert(admin.id, "Admin") },
  )
}

// Only someone who hasn't accepted their invitation has a `link`.
pub data Person {
  key id: Text,
  name: Text,
  email: Text,
  role: Role,
  link: LinkStatus?,
  is_disabled: Bool,
  may_change: Bool,
}

export query list(staff: Staff, now: Now) -> List<Person> {
  database.members().list().items.map(member => Person {
    id: member.id,
    name: account.name_of(database.state(), member.id),
    email: member.name,
    role: roles.with_rank(member.role),
    link: invitations.link_status(database.state(), member, now),
    is_disabled: member.disabled,
    may_change: member.role < staff.role
      or (member.role == staff.role and staff.role >= Role.admin.rank() and member.id != staff.id),
  })
}

// Checking the mail settings needs a port, which a transaction can't use. So these two return
// `After`, and the transactions are in invitations.stet.
export mutation invite(_: Staff, name: UserName, email: Text, role: Role) -> After<Inviting, ()> {
  mail_settings.check_can_send()
  After(Inviting { name, email, role })
}

export mutation send_new_link(_: Staff, id: Text) -> After<NewLink, ()> {
  mail_settings.check_can_send()
  After(NewLink { id })
}

export mutation withdraw(staff: Staff, edit db: State, edit tx: Tx, id: Text) {
  invitations.withdraw(staff, edit db, edit tx, id)
}

export mutation set_role(staff: Staff, edit _db: State, edit tx: Tx, id: Text, role: Role) {
  roles.check_at_least(staff.role, :admin)
  members.set_role(edit tx, id, role.rank(), members.as_staff(staff), database)
}

// For someone who has left. They're signed out and can't sign in, and their rows stay.
export mutation set_disabled(
  staff: Staff,
  edit db: State,
  edit tx: Tx,
  id: Text,
  is_disabled: Bool,
) {
  invitations.end_if_disabled(edit db, edit tx, id, is_disabled)
  if is_disabled {
    members.disable(edit tx, id, members.as_staff(staff), database)
  } else {
    members.enable(edit tx, id, members.as_staff(staff), database)
  }
}
