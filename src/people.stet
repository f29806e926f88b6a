// What officers and admins do to other people's accounts. Each can change those of a lower rank,
// and admins can also demote or disable each other. Nobody can change their own, so an admin is
// always left.
//
// Nothing here sets a password or an address, since whoever can do that can sign in as anyone, and
// read what's private to them. People choose their own passwords, by a link that's mailed to them.
import server/backend { After, Request, Staff, Tx }
import server/members { Members }
import server/password_reset
import ./access
import ./account
import ./account { UserName }
import ./account_mail
import ./roles
import ./roles { Role }
import ./state { database, State }
import ./vetting

// If the role went to whoever joined first, a stranger could take over a new server. If no admin
// can sign in, a new ADMIN_EMAIL adds another, who can then disable the old ones.
pub fn add_first_admin() {
  members.add_admin_from_env_with(
    "ADMIN_EMAIL",
    "ADMIN_PASSWORD",
    database,
    Role.admin.rank(),
    (draft, admin) => { draft.state.names.insert(admin.id, "Admin") },
  )
}

pub data Person {
  key id: Text,
  name: Text,
  email: Text,
  role: Role,
  is_invited: Bool,
  is_disabled: Bool,
  may_change: Bool,
}

export query list(staff: Staff, request: Request) -> List<Person> {
  accounts = database.members()
  access.read_as_officer(staff, request, db => people_in(staff, db, accounts))
}

fn people_in(staff: Staff, db: State, accounts: Members) -> List<Person> {
  accounts.list().items.map(member => Person {
    id: member.id,
    name: account.name_of(db, member.id),
    email: member.name,
    role: roles.with_rank(member.role),
    is_invited: member.invited,
    is_disabled: member.disabled,
    may_change: member.role < staff.role
      or (member.role == staff.role and staff.role >= Role.admin.rank() and member.id != staff.id),
  })
}

// Adds a member, and mails them a link. Until they've used it, inviting them again sends a new one.
// Checking the mail settings needs a port, which a transaction can't use. So this returns `After`,
// and Invitation's `save` is the transaction.
export mutation invite(_: Staff, name: UserName, email: Text, role: Role) -> After<Invitation, ()> {
  account_mail.check_can_send()
  After(Invitation { name, email, role })
}

data Invitation { name: UserName, email: Text, role: Role }

Invitation is backend.Change {
  fn save(self, staff: Staff, edit db: State, edit tx: Tx) {
    if @role is not :dispatcher { roles.check_at_least(staff.role, :admin) }
    member = password_reset.invite(edit tx, @email, members.as_staff(staff), database)
    give_role(staff, edit db, edit tx, member.id, @role)
    db.names.put(member.id, @name)
  }
}

// Removes someone who hasn't accepted, which ends their link and frees their address.
export mutation withdraw(staff: Staff, edit db: State, edit tx: Tx, id: Text) {
  members.withdraw_invitation(edit tx, id, members.as_staff(staff), database)
  db.names.remove(id)
  db.former_officers.remove(id)
}

export mutation set_role(staff: Staff, edit db: State, edit tx: Tx, id: Text, role: Role) {
  claim if succeeds and role is not :dispatcher { vetting.has_no_standing_offers(db, id, tx.now) }

  roles.check_at_least(staff.role, :admin)
  give_role(staff, edit db, edit tx, id, role)
  if role is not :dispatcher {
    vetting.set_aside_all_of(edit db, staff, tx, id, "Its dispatcher became an officer.")
  }
}

// main.stet lets nothing else change a role, so no demotion goes unrecorded.
pub fn give_role(staff: Staff, edit db: State, edit tx: Tx, id: Str, role: Role) {
  claim if succeeds and role is :dispatcher and has_officers_rank(old tx, id) {
    every sailing_id: Text {
      db.saw_prices(id, sailing_id)
        == (db.sailings.row(sailing_id) is some(sailing) and sailing.outcome is none)
    }
  }

  was_officer = has_officers_rank(tx, id)
  members.set_role(edit tx, id, role.rank(), members.as_staff(staff), database)
  if role is not :dispatcher {
    db.former_officers.remove(id)
  } else if was_officer {
    undecided = db.sailings.all().to_list().filter(((_, sailing)) => sailing.outcome is none)
    db.former_officers.put(id, undecided.map(((sailing_id, _)) => sailing_id))
  }
}

fn has_officers_rank(tx: Tx, id: Str) -> Bool {
  tx.members.get(id) is some(member) and member.role >= Role.officer.rank()
}

// For someone who has left. They're signed out and can't sign in, and their rows stay.
export mutation set_disabled(
  staff: Staff,
  edit db: State,
  edit tx: Tx,
  id: Text,
  is_disabled: Bool,
) {
  claim if succeeds and is_disabled { vetting.has_no_standing_offers(db, id, tx.now) }

  if is_disabled {
    members.disable(edit tx, id, members.as_staff(staff), database)
    vetting.set_aside_all_of(edit db, staff, tx, id, "Its dispatcher's account was disabled.")
  } else {
    members.enable(edit tx, id, members.as_staff(staff), database)
  }
}
