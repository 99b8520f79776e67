// A folder's POSIX ACL, and which of its lines apply to a user.
import ./permission { User }
import ./tree { Stat }

pub const attribute = "system.posix_acl_access"

// One line of an ACL. Its bits are like one digit of a mode.
data Rule { whom: Whom, bits: u16 }
type Whom = owner | user(Int) | owning_group | group(Int) | mask | others

pub type Acl { rules: List<Rule> }

// Reads the attribute. Returns none if it isn't in Linux's format.
pub fn parse(bytes: [u8]) -> Acl? {
  if bytes.le32(0) != 2 { return none }

  var rules = List<Rule>()
  for field in bytes[4..].chunks(8) {
    id = Int(try field.le32(4))
    whom: Whom = match try field.le16(0) {
      0x01 => :owner
      0x02 => :user(id)
      0x04 => :owning_group
      0x08 => :group(id)
      0x10 => :mask
      0x20 => :others
      else => return none
    }

    rules.push(Rule { whom, bits: try field.le16(2) })
  }

  Acl { rules }
}

// Returns the bits of the lines that apply to a user other than the owner. Linux never adds them
// up.
pub fn Acl.grants(self, user: User, folder: Stat) -> List<u16> {
  // With an empty mask, which the mode shows as its group's bits, Linux goes by the mode alone.
  if (folder.mode & 0o070) == 0 { return grants_by_mode(user, folder) }

  by_name = @rules.filter(rule => rule.whom == :user(user.id))
  by_group = @rules.filter(rule => match rule.whom {
    :owning_group => user.groups.has(folder.group)
    :group(id) => user.groups.has(id)
    :owner | :user(_) | :mask | :others => false
  })

  own = if by_name.is_empty() { by_group } else { by_name }
  if own.is_empty() {
    return @rules.filter(rule => rule.whom is :others).map(rule => rule.bits)
  }

  mask = @rules.first_where(rule => rule.whom is :mask)?.bits else 0o7
  own.map(rule => rule.bits & mask)
}

// The same for a folder with no ACL.
pub fn grants_by_mode(user: User, folder: Stat) -> List<u16> {
  bits = if user.groups.has(folder.group) { folder.mode >> 3 } else { folder.mode }
  [bits & 0o7]
}
