// A folder's POSIX ACL, as far as it's needed to tell which of a user's rights come together.
import ./chance { Chance }
import ./permission { User }
import ./tree { Stat }

pub const attribute = "system.posix_acl_access"

// One line of an ACL. Its bits are like one digit of a mode.
data Rule { whom: Whom, bits: u16 }
type Whom = owner | user(Int) | owning_group | group(Int) | mask | others

pub type Acl { rules: List<Rule> }

// Reads the attribute. Returns none if it isn't in Linux's format.
pub fn parse(bytes: [u8]) -> Acl? {
  if bytes.le32(0) != 2 { return none }

  var rules = List<Rule>()
  for field in bytes[4..].chunks(8) {
    id = Int(try field.le32(4))
    whom: Whom = match try field.le16(0) {
      0x01 => :owner
      0x02 => :user(id)
      0x04 => :owning_group
      0x08 => :group(id)
      0x10 => :mask
      0x20 => :others
      else => return none
    }

    rules.push(Rule { whom, bits: try field.le16(2) })
  }

  Acl { rules }
}

// The ACL that a mode amounts to, for all but the owner.
pub fn of_mode(mode: u16) -> Acl {
  Acl { rules: [Rule { whom: :owning_group, bits: mode >> 3 }, Rule { whom: :others, bits: mode }] }
}

const write: u16 = 2
const write_and_search: u16 = 3

// Answers `Access.is_split` for someone else's folder, which the kernel lets the user write to. If
// no line accounts for that, there are rules here that the survey doesn't know.
pub fn Acl.is_split(self, user: User, folder: Stat) -> Chance {
  // With an empty mask, which the mode shows as its group's bits, Linux goes by the mode alone.
  has_mask = (folder.mode & 0o070) != 0
  grants = if has_mask { @grants(user, folder) } else { of_mode(folder.mode).grants(user, folder) }

  if grants.any(bits => (bits & write_and_search) == write_and_search) { return :no }
  if grants.any(bits => (bits & write) != 0) { :yes } else { :maybe }
}

// Returns the bits of the lines that apply to a user other than the owner. Linux never adds them
// up.
fn Acl.grants(self, user: User, folder: Stat) -> List<u16> {
  by_name = @rules.filter(rule => rule.whom == :user(user.id))
  by_group = @rules.filter(rule => match rule.whom {
    :owning_group => user.groups.has(folder.group)
    :group(id) => user.groups.has(id)
    :owner | :user(_) | :mask | :others => false
  })

  own = if by_name.is_empty() { by_group } else { by_name }
  if own.is_empty() {
    return @rules.filter(rule => rule.whom is :others).map(rule => rule.bits)
  }

  mask = @rules.first_where(rule => rule.whom is :mask)?.bits else 0o7
  own.map(rule => rule.bits & mask)
}
