// What admins do to other people's accounts. They can demote or disable each other too. Nobody can
// change their own, so an admin is always left.
//
// Nothing here sets a password or an address, since whoever can do that can sign in as anyone, and
// read what's private to them. People choose their own passwords, by a link that's mailed to them.
import calls { Edit }
import fields
import unicode
import server/backend { After, Staff, Tx }
import server/members
import server/password_reset
import ./account { UserName }
import ./account_mail
import ./roles
import ./roles { Role }
import ./state { database, Profile, State }

// If the role went to whoever joined first, a stranger could take over a new server. If no admin
// can sign in, a new ADMIN_EMAIL adds another, who can then disable the old ones.
pub fn add_first_admin() {
  members.add_admin_from_env_with(
    "ADMIN_EMAIL",
    "ADMIN_PASSWORD",
    database,
    Role.admin.rank(),
    (draft, admin) => {
      draft.state.people.insert(admin.id, Profile { name: "Admin" })
    },
  )
}

pub data Person {
  key id: Text,
  name: UserName,
  email: Text,
  role: Role,
  is_invited: Bool,
  is_disabled: Bool,
  may_change: Bool,
}

pub Person is fields.Fields

export query list(staff: Staff) -> List<Person> {
  database.members().list().items.filter_map(member => Person {
    id: member.id,
    name: (try database.state().people.get(member.id)).name,  // They may have just been withdrawn.
    email: member.name,
    role: roles.with_rank(member.role),
    is_invited: member.invited,
    is_disabled: member.disabled,
    may_change: member.id != staff.id,
  })
}

// Adds a member, and mails them a link. Until they've used it, inviting them again sends a new one.
// Checking the mail settings needs a port, which a transaction can't use. So this returns `After`,
// and Invitation's `save` is the transaction.
export mutation invite(_: Staff, name: UserName, email: Text, role: Role) -> After<Invitation, ()> {
  account_mail.check_can_send()
  After(Invitation { name, email, role })
}

data Invitation { name: UserName, email: Text, role: Role }

Invitation is backend.Change {
  fn save(self, staff: Staff, edit db: State, edit tx: Tx) {
    // Records are shown under a profile's name, so a new one would hand them to someone else.
    claim if succeeds {
      every id: Text {
        if (old db).people.row(id) is some(profile) { db.people.row(id) == profile }
      }
    }

    member = password_reset.invite(edit tx, @email, members.as_staff(staff), database)
    members.set_role(edit tx, member.id, @role.rank(), members.as_staff(staff), database)
    match db.people.get(member.id) {
      none => db.people.insert(member.id, Profile { name: @name })
      some(invited) => check_is_same_person(invited, @name)
    }
  }
}

fn check_is_same_person(invited: Profile, name: Str) {
  if unicode.name_key(invited.name) != unicode.name_key(name) {
    fail calls.invalid(
      `That address belongs to {name}. Each person needs their own.`,
      field: "email",
    ).with_value("name", invited.name)
  }
}

// Removes someone who hasn't accepted, which ends their link and frees their address.
export mutation withdraw(staff: Staff, edit db: State, edit tx: Tx, id: Text) {
  if db.entries.count_under(id) > 0 {
    fail calls.invalid("This person has a training record, so disable them instead.")
  }

  members.withdraw_invitation(edit tx, id, members.as_staff(staff), database)
  db.people.remove(id)
  _ = db.assignments.remove_range(:under(id))
}

export mutation rename(_: Staff, edit db: State, id: Text, change: Edit<UserName>) -> UserName {
  profile = db.people.get(id) else fail calls.not_found("There's no such person.")
  name = change.over(profile.name)
  db.people.put(id, Profile { ..profile, name })
  name
}

export mutation set_role(staff: Staff, edit _db: State, edit tx: Tx, id: Text, role: Role) {
  members.set_role(edit tx, id, role.rank(), members.as_staff(staff), database)
}

// For someone who has left. They're signed out and can't sign in, and their rows stay.
export mutation set_disabled(
  staff: Staff,
  edit db: State,
  edit tx: Tx,
  id: Text,
  is_disabled: Bool,
) {
  if is_disabled {
    members.disable(edit tx, id, members.as_staff(staff), database)
  } else {
    members.enable(edit tx, id, members.as_staff(staff), database)
  }

  _ = db.people.update(id, profile => { profile.has_left = is_disabled })
}
