// Refuses a run whose outputs can't all be used, and leaves every file as it was. A run calls
// `keep_apart` before it reads the recipe, `check_writable` before it dyes the cloth, and
// `save_cloth` before it writes anything else.
import file_details
import io
import unix { FileInfo }

// The files that a run uses.
pub data Files {
  recipe: Path?,  // This is none for standard input.
  cloth: Path,
  steps: Path,
  prints_facets: Bool,
}

// An output is the same file as the recipe or another output.
pub data Clash { message: Text }

// Fails if one file has two jobs. A device such as /dev/null keeps nothing, so it may have several.
pub fn Files.keep_apart(self) {
  jobs = [
    ("recipe", @stat_recipe()),
    ("cloth", io.stat(@cloth)),
    ("steps", io.stat(@steps)),
    ("facets", if @prints_facets { io.stat("/dev/stdout") } else { none }),
  ]
  for at, (job, stat) in jobs {
    file = stat else continue
    if file.kind == :char_device { continue }
    for (other_job, other) in jobs[..at] {
      if other is some(taken) and taken.is_same_file(file) {
        fail Clash { message: "the {job} would be saved over the {other_job}" }
      }
    }
  }
}

fn Files.stat_recipe(self) -> io.Stat? {
  if @recipe is some(named) { return io.stat(named) }
  if Stdin.stat_file() is :ok(redirected) { redirected } else { none }
}

// Fails as writing the outputs would, unless that would only fail partway through.
pub fn Files.check_writable(self) {
  check_path(@cloth)
  check_path(@steps)
  if @prints_facets { check_stdout() }
}

// Stops a trial save before it writes anything.
type Abandoned {}

fn check_path(path: Path) {
  if path.text() is "/dev/stdout" | "/dev/fd/1" {
    check_stdout()
  } else if io.stat(path)?.kind == :pipe {
    // Opening a named pipe would wait for its reader, and closing it would send the reader away.
    if FileInfo.check_access(path, :write) is :failed(reason) { fail io.error(path, reason) }
  } else {
    io.save_or_print(path, _ => fail Abandoned {}) catch Abandoned(_) {}
  }
}

// Linux shows an open stream as a link, whose mode says whether it's open for writing.
fn check_stdout() {
  stream = file_details.metadata("/dev/fd/1", follow: false) else return
  if stream.kind == :link and (stream.mode & 0o200) == 0 { fail io.error("/dev/stdout", :denied) }
}

// Saves the cloth, and takes it back if its new file turns out to be the steps' too. Two new files
// can only be compared once one of them exists, since a disk may ignore case.
//
// This takes the bytes, and not a closure that adds them, so that a caller can claim what's saved.
pub fn Files.save_cloth(self, ppm: [u8]) {
  is_new = io.stat(@cloth) is none
  io.save_or_print(@cloth, add => add(ppm))
  @keep_apart() catch Clash(clash) {
    if is_new { io.remove(file_details.resolve_link(@cloth)) }
    fail clash
  }
}
