// Saves a script and its file of secrets, but never over a file of the user's.
import error
import file_details
import io
import system
import ./fix_script
import ./narrow_script
import ./script { Holder, Script }
import ./secrets { Secrets }

// Says whether each file that a save would replace or remove was found to be this program's, or
// missing.
pub spec fn was_checked(file: Path) -> Bool {
  check_script_file(file) returned _ and check_script_file(secrets_file(file)) returned _
}

// This comes before the search, which may be long.
pub fn check_place(file: Path) {
  claim if succeeds { was_checked(file) }

  check_script_file(file)
  check_script_file(secrets_file(file))
}

// Says whether this program wrote a file, as a script or as a script's secrets.
pub fn is_own(contents: [u8]) -> Bool {
  contents.starts_with(narrow_script.header)
    or contents.starts_with(fix_script.header)
    or Holder.all.any(holder => contents.starts_with(holder.line_start()))
}

type Abandoned {}

fn check_script_file(file: Path) {
  may_replace = is_own(io.read(file)) catch io.Error { reason: :missing, .. } { true }
  if not may_replace {
    fail error.other("{file} isn't a script of this program's, so name another with --script")
  }

  // An update that's abandoned changes nothing, but it can't begin unless a save could.
  io.update_private(file, _ => fail Abandoned {}) catch Abandoned(_) {}
}

pub fn save_script(file: Path, written: Script, secrets: Secrets) {
  // The secret values go only in the second file.
  claim never uses files except [io.save_private, io.remove, make_executable]
  claim before io.save_private(path, contents) {
    (path == file and contents == system.raw_name_bytes(written.text))
      or (path == secrets_file(file) and contents == system.raw_name_bytes(written.secrets))
  }

  claim before io.remove(path, _) { path == secrets_file(file) }
  claim before io.write_stdout(_) { io.save_private(file) returned _ }

  if written.secrets.is_empty() {
    io.remove(secrets_file(file))
  } else {
    io.save_private(secrets_file(file), system.raw_name_bytes(written.secrets))
  }

  io.save_private(file, system.raw_name_bytes(written.text))
  make_executable(file)
  shown = secrets.mask("{file.display()}").text()
  io.write_stdout("\n{written.advice} {shown}\n")
  if not written.secrets.is_empty() {
    io.write_stdout("It reads secret values from {shown}.secrets, so keep that private.\n")
  }
}

// This follows a link, as a save does and chmod doesn't.
fn make_executable(file: Path) {
  claim never uses files except [io.open_to_write, file_details.set_metadata]

  file_details.set_metadata(io.open_to_write(file, create: false), mode: 0o700)
}

fn secrets_file(script_file: Path) -> Path { "{script_file}.secrets" }
