// How much one customer may store. They're given to the server, so that a test can reach small
// ones.
import settings

pub data Quotas {
  installations: Int = 100_000,
  builds: Int = 500,

  // Released uses count too. They're kept for good, and a release is never refused for lack of
  // room.
  uses: Int = 1_000_000,
}

pub fn given() -> Quotas { settings.Given<Quotas>.get().value }
