// Saving people's names. A name is all that members see of an account, so no two of theirs may be
// the same. Someone who is waiting holds no name, and is never told whether one is taken.
import calls { Edit }
import server/members { Members }
import ./legibility
import ./roles
import ./state { State, UserName }

pub fn set(edit db: State, accounts: Members, id: Str, name: UserName) {
  legibility.check_name(name)
  is_kept = db.names.get(id) is some(was) and legibility.key_of(was) == legibility.key_of(name)
  if roles.is_at_least(accounts, id, :member) and not is_kept { check_free(db, accounts, id, name) }
  db.names.put(id, name)
}

// This is for an account that's being created, whose caller has already made sure of the name.
pub fn add(edit db: State, accounts: Members, id: Str, name: UserName) {
  if db.names.has(id) { panic("a new account has no name yet") }
  set(edit db, accounts, id, name) catch _ { panic("a new account may have its first name") }
}

pub fn change(edit db: State, accounts: Members, id: Str, typed: Edit<UserName>) -> UserName {
  name = typed.over(db.names.get(id) else fail calls.not_found())
  set(edit db, accounts, id, name)
  name
}

pub fn check_free(db: State, accounts: Members, id: Str, name: Str) {
  if namesake(db, accounts, id, name) is some(theirs) {
    fail calls.invalid(
      "Another member is already called {theirs}, so this person needs a different name."
    )
  }
}

// If a member other than `id` has this name, returns it as they write it.
pub fn namesake(db: State, accounts: Members, id: Str, name: Str) -> UserName? {
  key = legibility.key_of(name)
  found = db.names.all().to_list().first_where(((other, theirs)) => {
    other != id and roles.is_at_least(accounts, other, :member) and legibility.key_of(theirs) == key
  })

  found?.1
}
