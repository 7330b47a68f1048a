// Keeps the plan's file up to date, without overwriting what someone else has saved there.
import file_changes { Snapshot }
import ./catalog { Catalog }
import ./plan { Plan }
import ./plan_file

// What the file held when this program last read or wrote it.
pub type Stored {
  pub readonly plan: Frozen<Plan>,
  snapshot: Frozen<Snapshot>,
  // A save can fail after it has replaced the file, so the file may hold this instead.
  unconfirmed: Frozen<Snapshot>? = none,
}

spec fn Stored.knows(self, contents: Snapshot) -> Bool {
  contents.bytes == @snapshot.bytes
    or (@unconfirmed is some(tried) and contents.bytes == tried.bytes)
}

// A file that's missing holds an empty plan.
pub fn load(path: Path, courses: Catalog) -> Stored {
  claim if succeeds { plan.is_sound(result.plan.value) }
  claim if succeeds { result.unconfirmed is none }

  snapshot = file_changes.snapshot(path)
  loaded = if snapshot.bytes is some(source) { plan_file.read(source, courses) } else { Plan {} }
  Stored { plan: Frozen.of(loaded), snapshot: Frozen.of(snapshot) }
}

pub fn Stored.save(edit self, path: Path, current: Frozen<Plan>) {
  // It writes only by replacing the whole file, and only if that's as this program last knew it.
  claim never uses files except [files.read, Snapshot.replace_if_unchanged]
  claim before Snapshot.replace_if_unchanged(expected, _, _) { (old self).knows(expected) }

  // What it writes is the plan that it was given.
  claim before Snapshot.replace_if_unchanged(_, _, contents) {
    contents == plan_file.write(current.value).bytes
  }

  // It never takes someone else's save for its own, which would let the next try overwrite it.
  claim every contents: Snapshot {
    if @knows(contents) {
      (old self).knows(contents)
        or (contents.bytes is some(known) and known == plan_file.write(current.value).bytes)
    }
  }

  // A plan counts as saved only if it was.
  claim if succeeds {
    @plan == current and Snapshot.replace_if_unchanged returned _
  } else {
    @plan == old @plan
  }

  if @unconfirmed is some(tried) and file_changes.snapshot(path).bytes == tried.bytes {
    @snapshot = tried
  }

  text = plan_file.write(current.value)
  written = Frozen.of(Snapshot { bytes: copy text.bytes })
  @unconfirmed = written
  @snapshot.value.replace_if_unchanged(path, text)

  @plan = current
  @snapshot = written
  @unconfirmed = none
}
