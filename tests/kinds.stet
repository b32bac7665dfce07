// Lets a test, or a script in test/, run with any kind of revocation.
import mapdb { MapDb, Range, Refusal, Revocation, Space }

pub type Kind = revoke | release | protect

pub fn Kind.start(self, edit db: MapDb, space: Space, range: Range) -> Revocation fails Refusal {
  match self {
    :revoke => db.start_revoke(space, range)
    :release => db.start_release(space, range)
    :protect => db.start_protect(space, range)
  }
}
