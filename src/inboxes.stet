// One inbox is one member, since a tip's verdict counts members.
import unicode
import server/members { Members }

// Two addresses are the same inbox if they have the same key.
pub fn key(address: Str) -> Text {
  (mailbox, domain) = address.cut('@')
  unicode.fold_simple("{mailbox.cut('+').0}@{domain else ""}")
}

// Any other domain has many spellings, and which of them reach one inbox is up to the mail relay.
pub fn has_ascii_domain(address: Str) -> Bool { (address.cut('@').1 else "").is_ascii() }

// Whether another account or invitation has this member's inbox. Disabled accounts count.
pub fn is_shared(accounts: Members, member_id: Str) -> Bool {
  member = accounts.get(member_id) else return false
  own = key(member.name)
  accounts.list().items.any(other => other.id != member_id and key(other.name) == own)
}
