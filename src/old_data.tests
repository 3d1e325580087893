// Scenes on the data in test/old_data, which the release with saved/0001 wrote on 8 January 2027.
// Today's rules wouldn't let it be saved, so keep those files as they are.
// - Ann and Amy are volunteers, Ada is invited, and all three are named Ann. Cy and Di are
//   checkers.
// - Ann mended WC-1, which Cy passed as Quick fix and Di regraded as Rebuild. It's in use.
// - Ann mended WC-2 three times as Tricky, and the first two came back that day. It's in use.
// - Ann booked in WC1, "---" and "#?", which need repair.
import server/scenarios { TestClient, anonymous, checkpoint }
import ./account { mailed_code, signed_in }
import ./main { play }
import ./reset
import ./standings { Score }

const log_start: [u8] = embed "../test/old_data/state.0"
const log_rest: [u8] = embed "../test/old_data/state.1"
const log_end: [u8] = embed "../test/old_data/state.end"

pub fn play_on_old_data(scene: fn()) {
  files: [(Str, [u8])] = [
    ("data/state.0", log_start),
    ("data/state.1", log_rest),
    ("data/state.end", log_end),
  ]
  play(files: files, scene)
}

// A scene can't check a real password's hash, so they choose their password again.
pub fn old_member(name: Str) -> TestClient {
  since = checkpoint()
  anonymous().send(Server.reset.send_link("{name}@example.com"))
  anonymous().send(Server.reset.set_password(mailed_code(name, since), "a-password"))
  signed_in(name)
}

test "saved repairs are scored by their runs, secure ones included" with scenarios {
  play_on_old_data(() => {
    expect old_member("ann").send(Server.standings.league()).total
      == Score { secure: 40 + 20, lasted_count: 2, failed_count: 2 }
  })
}
