// What Linux says in /proc about this process.
import io
import unix { Process }
import ./permission { User }

const cap_fowner = 3

pub fn current_user() -> User {
  id = Process.user()

  // Without /proc, root is taken to have its usual powers.
  capabilities = effective_capabilities(read_proc("/proc/self/status") else [])
    else if id == 0 { u64.max_value() } else { 0 }
  User { id, ignores_sticky: ((capabilities >> cap_fowner) & 1) == 1 }
}

fn read_proc(path: Path) -> List<u8>? {
  io.read(path) catch _ { none }
}

fn effective_capabilities(status: [u8]) -> u64? {
  for line in status.split('\n') {
    if line.strip_prefix("CapEff:") is some(digits) {
      return u64.of(try digits.trim().parse_digits(16))
    }
  }

  none
}

expect effective_capabilities("CapPrm:\t01ff\nCapEff:\t0000000000000018\n") == 0x18
expect effective_capabilities("Name:\tx\n") is none
