// Keeps the plan's file up to date, without overwriting what someone else has saved there.
import file_changes { Snapshot }
import ./catalog { Catalog }
import ./plan { Plan }
import ./plan_file

// What the file held when this program last read or wrote it.
pub type Stored { pub readonly plan: Frozen<Plan>, snapshot: Frozen<Snapshot> }

// A file that's missing holds an empty plan.
pub fn load(path: Path, courses: Catalog) -> Stored {
  claim if succeeds { plan.has_no_doubles(result.plan.entries) }

  snapshot = file_changes.snapshot(path)
  loaded = if snapshot.bytes is some(source) { plan_file.read(source, courses) } else { Plan {} }
  Stored { plan: Frozen.of(loaded), snapshot: Frozen.of(snapshot) }
}

pub fn Stored.save(edit self, path: Path, current: Frozen<Plan>) {
  // It writes only by replacing the whole file, and only if that's as this program last knew it.
  claim never uses files except [files.read, Snapshot.replace_if_unchanged]
  claim before Snapshot.replace_if_unchanged(expected, _, _) {
    expected.bytes == (old @snapshot).bytes
  }

  // It never takes someone else's save for its own, which would let the next try overwrite it.
  claim @snapshot.bytes == (old @snapshot).bytes
    or (@snapshot.bytes is some(known) and known == plan_file.write(current.value).bytes)

  // A plan counts as saved only if it was.
  claim if succeeds {
    @plan == current and Snapshot.replace_if_unchanged returned _
  } else {
    @plan == old @plan
  }

  text = plan_file.write(current.value)
  written = Snapshot { bytes: copy text.bytes }
  @snapshot.value.replace_if_unchanged(path, text) catch e {
    // A save can fail after it has replaced the file. The next try mustn't take that for someone
    // else's change.
    if file_changes.snapshot(path).bytes == written.bytes { @snapshot = Frozen.of(written) }
    fail e
  }

  @plan = current
  @snapshot = Frozen.of(written)
}
