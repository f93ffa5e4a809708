// The one file that's kept between runs.
import bytes { Bytes }
import io
import ./ledger { Ledger }
import ./limits { Limits }
import ./preferences { Preferences }
import ./refusal { Refusal }

pub data Saved { preferences: Preferences, ledger: Ledger }

Saved is Bytes { is_saved = true }

// What's saved reads back the same.
claim every saved: Saved { bytes.try_decode<Saved>(bytes.encode(saved)) == saved }

// Every command gets the office's bump limit from here.
pub fn Saved.limits(self) -> Limits {
  claim identical(result.ledger(), @ledger) and result.office_limit == @preferences.bump_limit

  Limits(@ledger, @preferences.bump_limit)
}

fn decode(contents: [u8]) -> Saved {
  bytes.try_decode<Saved>(contents) else fail Refusal {
    message: "the ledger is damaged, or isn't a ledger. It has been left as it is",
  }
}

pub fn not_set_up() -> Refusal {
  Refusal { message: "there's no ledger here yet. Start with: bumped setup --executive EMAIL" }
}

pub fn load(path: Path) -> Saved {
  decode(io.read(path) catch io.Error { reason: :missing, .. } { fail not_set_up() })
}

// Applies a command and saves its work, or saves nothing if it fails. Runs take turns. `first`
// makes the state if there's no file yet. Returns the lines that the command has to say.
pub fn change(
  path: Path,
  first: pure fn() -> Saved fails Refusal,
  command: pure fn(edit Saved) -> List<Text> fails Refusal,
) -> List<Text> {
  claim never uses files except [io.update]

  var lines = List<Text>()
  io.update(path, contents => {
    var saved = if contents is some(found) { decode(found) } else { first() }
    lines = command(edit saved)
    bytes.encode(saved)
  })

  lines
}
