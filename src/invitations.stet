// An invitation, from when it's sent until it's accepted, ended or deleted. The page reaches these
// through people.stet.
//
// Stet's library of accounts makes each link, but doesn't say whether one still works. So this
// keeps a `state.Invitation` for each person, and changes it whenever their link changes.
import calls
import server/backend { Staff, Tx }
import server/jobs { Queue }
import server/members { Member }
import server/password_reset
import ./roles { Role }
import ./state { database, State, UserName }

pub const lifetime = 168h
pub const lifetime_in_words = "a week"

// What People says of an invitation. It's unknown for one that was sent before they were recorded.
pub type LinkStatus = working | expired | unknown

// Returns none for someone who has accepted.
pub fn link_status(db: State, member: Member, now: Moment) -> LinkStatus? {
  if not member.invited { return none }
  if member.disabled { return :expired }
  match db.invitations.get(member.id) {
    some(:lasts_until(end)) if now < end => :working
    some(_) => :expired
    none => :unknown
  }
}

// Adds a member, and mails them a link. Until they've used it, inviting them again sends a new one.
pub data Inviting { name: UserName, email: Text, role: Role }

pub Inviting is backend.Change {
  fn save(self, staff: Staff, edit db: State, edit tx: Tx) {
    if @role is not :member { roles.check_at_least(staff.role, :admin) }
    member = mail_link(staff, edit db, edit tx, @email)
    members.set_role(edit tx, member.id, @role.rank(), members.as_staff(staff), database)
    db.names.put(member.id, @name)
  }
}

// Mails another link to someone who has been invited.
pub data NewLink { id: Text }

pub NewLink is backend.Change {
  fn save(self, staff: Staff, edit db: State, edit tx: Tx) {
    // It changes no name, gives no role, and only mails someone who is still waiting to accept.
    claim identical(db, State { ..old db, invitations: db.invitations })
    claim members.set_role never called
    claim before mail_link(_, _, _, email) {
      (old tx).members.get(@id) is some(invitee)
        and invitee.name == email
        and invitee.invited
        and not invitee.disabled
    }

    member = tx.members.get(@id) else fail calls.not_found("That invitation has been deleted.")
    if not member.invited {
      fail calls.invalid("They've already accepted their invitation.")
    }

    if member.disabled {
      fail calls.invalid("They're disabled, so enable them first.")
    }

    _ = mail_link(staff, edit db, edit tx, member.name)
  }
}

// Ends any earlier link, and fails for an account that's been accepted, is disabled, or isn't this
// clerk's to change. The link's week starts as its mail is first tried, so never before it does
// here.
pub fn mail_link(staff: Staff, edit db: State, edit tx: Tx, email: Str) -> Member {
  member = password_reset.invite(edit tx, email, members.as_staff(staff), database)
  db.invitations.put(member.id, :lasts_until(tx.now + lifetime))
  member
}

// Removes someone who hasn't accepted, which ends their link and frees their address.
pub fn withdraw(staff: Staff, edit db: State, edit tx: Tx, id: Str) {
  members.withdraw_invitation(edit tx, id, members.as_staff(staff), database)
  db.names.remove(id)
  db.invitations.remove(id)
}

// Call this before someone is disabled or enabled. Disabling ends an invitation for good, so a mail
// that's still waiting mustn't bring it back. Someone who was disabled before invitations were
// recorded gets their row as they're enabled.
pub fn end_if_disabled(edit db: State, edit tx: Tx, id: Str, will_be_disabled: Bool) {
  member = tx.members.get(id) else return
  if member.invited and (will_be_disabled or member.disabled) {
    db.invitations.put(id, :ended)
    members.ResetMails {}.remove_for(edit tx, id)
  }
}
