// Finds out whether an output can be written, and leaves it as it was.
import file_details
import io
import unix { FileInfo }

// Stops a trial save before it writes anything.
type Abandoned {}

// Fails as saving to this path would, unless that would only fail partway through.
pub fn check(path: Path) {
  if path.text() is "/dev/stdout" | "/dev/fd/1" {
    check_stdout()
  } else if io.stat(path)?.kind == :pipe {
    // Opening a named pipe would wait for its reader, and closing it would send the reader away.
    if FileInfo.check_access(path, :write) is :failed(reason) { fail io.error(path, reason) }
  } else {
    io.save_or_print(path, _ => fail Abandoned {}) catch Abandoned(_) {}
  }
}

// Linux shows an open stream as a link, whose mode says whether it's open for writing.
pub fn check_stdout() {
  stream = file_details.metadata("/dev/fd/1", follow: false) else return
  if stream.kind == :link and (stream.mode & 0o200) == 0 { fail io.error("/dev/stdout", :denied) }
}
