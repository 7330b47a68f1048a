// Writes the printout to its file, unless that could cost someone a plan, a catalog or a degree.
import file_details
import io
import json

pub data Paths { catalog: Path, degree: Path, plan: Path, printout: Path }

// Returns a notice that says how it went.
pub fn write(paths: Paths, text: Str) -> Text {
  claim never uses files except [files.read, io.save]
  claim before io.save(target, _) {
    would_replace(target, paths.plan) returned false
      and would_replace(target, paths.catalog) returned false
      and would_replace(target, paths.degree) returned false
      and holds_json_object(target) returned false
  }

  name = paths.printout.display()
  {
    if would_replace(paths.printout, paths.plan)
        or would_replace(paths.printout, paths.catalog)
        or would_replace(paths.printout, paths.degree) {
      return "Not printed: {name} is one of the inputs."
    }

    if holds_json_object(paths.printout) {
      return "Not printed: {name} holds a JSON object, so it may be a plan."
    }

    if is_dangling_link(paths.printout) {
      return "Not printed: {name} is a link that leads to no file."
    }

    io.save(paths.printout, text)
  } catch e {
    return "Not printed: {e}"
  }

  "Printed to {name}."
}

// A new plan has no file to compare with, so the full path of where it will be saved is compared
// instead. Its name may be a link, which a save would follow.
//
// `resolve_link` is an opt-out, since whoever controls a link chooses the path that it returns.
// That's safe here: the adviser named `source` on the command line, and the path that comes back is
// only compared, and never read or written.
fn would_replace(output: Path, source: Path) -> Bool {
  claim if succeeds and not result {
    io.is_same_file(output, source) returned false
      and (io.stat(source) returned some(_)
        or any file_details.resolve_link(link) returned destination {
          link == source and io.is_within(output, destination) returned false
        })
  }

  io.is_same_file(output, source)
    or (io.stat(source) is none and io.is_within(output, file_details.resolve_link(source)))
}

// A pipe or a device isn't read, since that may never end.
fn holds_json_object(path: Path) -> Bool {
  if io.stat(path)?.kind != :file { return false }

  // Most files can be told from their start, however large they are.
  var reader = io.reader(path)
  start = reader.next() else return false
  first = (start.strip_prefix("\u{feff}") else start).trim_start().first()
  if first is some(byte) and byte != '{' { return false }

  // A plan is worth keeping even if it repeats a field, or was saved in Latin-1.
  text = io.read(path, max_bytes: json.max_size).utf8_lossy()
  options = json.Options { allow_duplicates: true, keep_deeper_raw: true }
  document = json.parse_with(text, options) catch _ { return false }
  document.root().value() is :object(_)
}

// `exists` looks at the name itself, so it's true of any link. `stat` follows a link, so it's none
// if that leads nowhere. A printout would make the file that's missing, which may be where another
// run is about to save a new plan.
fn is_dangling_link(path: Path) -> Bool { io.stat(path) is none and io.exists(path) }
