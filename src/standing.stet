// What the rules about jobs need to know of an account. A query that reads jobs can't read the
// accounts, so the State keeps a copy of this for each.
import server/members { Member }
import ./roles { Role }

// This domain is reserved, so it can't be a real person's.
pub const sample_domain = "@sample.example"

// `is_on_staff` is true of a plumber or a boss who isn't disabled.
pub data Standing { is_sample: Bool, is_on_staff: Bool = false }

pub fn of(member: Member) -> Standing {
  Standing {
    is_sample: member.name.ends_with(sample_domain),
    is_on_staff: not member.disabled and member.role >= Role.plumber.rank(),
  }
}
