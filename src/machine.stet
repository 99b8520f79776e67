// Who is asking and from where, as Linux tells it.
import io
import unix { Process }
import ./mounts { Mounts }
import ./permission { User }
import ./probe

const cap_dac_override = 1
const cap_dac_read_search = 2
const cap_fowner = 3

pub data Machine {
  working_path: Text,
  user: User,
  mounts: Mounts? = none,  // none without /proc
}

// Returns none if the working folder has no path, as when it has been removed or covered by a
// mount.
pub fn current() -> Machine? {
  Machine {
    working_path: try probe.working_folder(),
    user: current_user(),
    mounts: if read_proc("/proc/self/mountinfo") is some(text) { mounts.parse(text) } else { none },
  }
}

fn current_user() -> User {
  id = Process.user()
  :ok(other_groups) = Process.groups() else panic("Linux tells any process its groups")

  // Without /proc, root is taken to have its usual powers.
  capabilities = effective_capabilities(read_proc("/proc/self/status") else [])
    else if id == 0 { u64.max_value() } else { 0 }
  User {
    id,
    groups: other_groups + [Process.group()],
    enters_any_folder: ((capabilities >> cap_dac_read_search) & 1) == 1,
    ignores_modes: ((capabilities >> cap_dac_override) & 1) == 1,
    acts_as_any_owner: ((capabilities >> cap_fowner) & 1) == 1,
  }
}

fn read_proc(path: Path) -> List<u8>? {
  io.read(path) catch _ { none }
}

fn effective_capabilities(status: [u8]) -> u64? {
  for line in status.split('\n') {
    if line.strip_prefix("CapEff:") is some(digits) {
      return u64.of(try digits.trim().parse_digits(16))
    }
  }

  none
}

expect effective_capabilities("CapPrm:\t01ff\nCapEff:\t0000000000000018\n") == 0x18
expect effective_capabilities("Name:\tx\n") is none
