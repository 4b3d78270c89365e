// Puts an order in the file that --out names.
import file_details
import io

// Anyone may read and write, less the umask, as for a file that `io.save` creates. Appending needs
// a mode in case the file is missing, though a descriptor's file is already there.
const new_file_mode = 0o666

// Replaces an ordinary file, and adds to one that the shell has opened.
pub fn write(path: Path, order: Str) {
  if is_descriptor(path) { return file_details.append(path, order, new_file_mode) }
  io.save(path, order)
}

// Whether the path is /dev/fd/N or /dev/stdin, with or without extra slashes and "." names. Those
// stand for a file that the shell has opened, which `io.save` would empty. The other names for such
// a file are safe to leave to `io.save`, which adds to /dev/stdout and /dev/stderr, and refuses to
// reach a descriptor through a link, a ".." or /proc.
pub fn is_descriptor(path: Path) -> Bool {
  text = path.display()
  names = text.split('/').filter(name => name != "" and name != ".")
  text.starts_with("/") and names is ["dev", "fd", _] | ["dev", "stdin"]
}
