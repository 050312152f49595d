// What the server saves. Rows are held in memory, and each change is synced to a log on disk before
// the reply is sent. rules.stet has the rules that every change has to follow.
part rules

import server/members
import server/saved_state
import server/store
import ./roles { Role }

// A form shows the message that follows each `where`.
pub type Name = Text
  where not it.is_blank() and it.char_count() <= 100, "Enter a name of up to 100 characters."

pub type Address = Text where it.char_count() <= 2_000, "Keep the address to 2,000 characters."

pub type Notes = Text where it.char_count() <= 5_000, "Keep this to 5,000 characters."

// What a lead says about an audit or a section. Its auditors read this above their notebooks.
pub data Scope { name: Name, address: Address = "", instructions: Notes = "" }

// The audit of one website.
pub data Audit { scope: Scope }

// A part of that website.
pub data Section { audit_id: Text, scope: Scope }

pub data SectionIndexes { audit: store.Index<Text> }

pub SectionIndexes is store.Indexes<Text, Section> {
  fn add_keys(edit self, _id: Text, section: Section) { @audit.add(section.audit_id) }
}

pub type State {
  // By user id. Show these to others, and not email addresses.
  pub names: store.Table<Text, Name> = store.Table(),
  pub audits: store.Table<Text, Audit> = store.Table(),  // by id
  pub sections: store.Table<Text, Section, store.InMemory, SectionIndexes> = store.Table(),
}

pub State is store.Tables

pub const database = saved_state.Database<State>.new()

// Users sign in with an email address that they've shown is theirs. Their session is in a cookie.
pub const store_options: saved_state.Options = saved_state.Options {
  members: members.Options {
    token_transport: :cookie,
    names: :confirmed_emails,
    top_role: Role.admin.rank(),  // so that an admin who leaves can be removed by another
  },
}
