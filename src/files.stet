// Reads and writes the planner's files.
import io
import ./archive { Archive, Saved }
import ./comparison { Scored }
import ./mix { Mix }

// `folder` holds the saved layouts and their comparison.
pub data Files { mix: Path, folder: Path }

pub data FileProblem { message: Text }

fn problem(error: io.Error) -> FileProblem { FileProblem { message: "{error.unquoted()}" } }

// The screen is frozen while a save or a deletion waits for another planner's.
const usual_lock_wait = 10s

fn Files.archive_path(self) -> Path { "{@folder}/layouts.json" }
fn Files.comparison_path(self) -> Path { "{@folder}/comparison.csv" }

pub fn Files.read_mix(self) -> Mix {
  text = io.read_text(@mix) catch e {
    fail FileProblem { message: "can't read the product mix: {e.unquoted()}" }
  }

  mix.parse(text) catch e {
    fail FileProblem { message: "{@mix.display()}: {e.message}" }
  }
}

pub fn Files.read_archive(self) -> Archive {
  // Only a file that isn't there counts as empty. Any other is read whole, or not at all.
  claim if succeeds {
    (io.read failed io.Error { reason: :missing, .. } and result.layouts.is_empty())
      or any archive.from_json(_) returned parsed { identical(result, parsed) }
  }

  bytes = io.read(@archive_path()) catch e {
    if e.reason is :missing { return Archive.new() }
    fail FileProblem { message: "can't read the saved layouts: {e.unquoted()}" }
  }

  archive.from_json(bytes) catch e {
    fail FileProblem { message: "{@archive_path().display()}: {e.message}" }
  }
}

// What became of the comparison after a save or a deletion, which stands either way.
pub type ComparisonResult = written | not_written(reason: Text)

pub type SaveResult = saved(ComparisonResult) | name_taken

// Saves a layout beside the others, and writes the comparison of them all. The archive is read
// again under a lock, since another planner may have saved since this one started.
pub fn Files.save(
  self,
  saved: Saved,
  mix: Mix,
  may_replace: Bool,
  lock_wait: Duration = usual_lock_wait,
) -> SaveResult {
  // What's written is what was just read under the lock, with this one layout added or replaced. So
  // a file that can't be read is never overwritten.
  claim before Files.read_archive(_) { io.lock returned _ }
  claim before Files.write_archive(_, written) {
    last Files.read_archive(_) returned read_back
      and identical(
        written.layouts,
        read_back.layouts.filter(other => other.name != saved.name) + [saved],
      )
      and (may_replace or read_back.layouts.all(other => other.name != saved.name))
  }

  claim if succeeds {
    (result is not :name_taken) == (Files.write_archive returned _)
  }

  // It's only turned down for its name if a layout has that name, and mayn't be replaced.
  claim if succeeds and result is :name_taken {
    not may_replace
      and any Files.read_archive(_) returned read_back {
        read_back.layouts.any(other => other.name == saved.name)
      }
  }

  io.make_folders(@folder) catch e { fail problem(e) }
  _lock = @lock(lock_wait)
  var archive = @read_archive()
  if archive.has(saved.name) and not may_replace { return :name_taken }

  // Unlike a deletion, this isn't undone if the write fails after it has replaced the file. That
  // leaves just what the planner asked for, and undoing it could remove a rescue's only copy.
  archive.put(saved)
  @write_archive(archive)
  (outcome, _) = @update_comparison(archive, mix)
  :saved(outcome)
}

pub type DeleteResult =
  | deleted(ComparisonResult)
  | already_gone
  | replaced  // Another layout has been saved under its name.

// Deletes a layout, and writes the comparison of the others. Also returns the layouts that are
// saved now, which another planner may have changed since this one was chosen.
pub fn Files.delete(self, chosen: Saved, mix: Mix) -> (DeleteResult, List<Scored>) {
  // What's written is what was read under the lock, without the chosen layout. Or it's all of what
  // was read, to undo a write that failed.
  claim before Files.read_archive(_) { io.lock returned _ }
  claim before Files.write_archive(_, written) {
    if Files.write_archive failed {
      any Files.read_archive(_) returned read_back {
        read_back.layouts.has(chosen) and identical(written, read_back)
      }
    } else {
      last Files.read_archive(_) returned read_back
        and read_back.layouts.has(chosen)
        and identical(written.layouts, read_back.layouts.filter(other => other.name != chosen.name))
    }
  }

  // It's reported as deleted just when the layouts have been written without it.
  claim if succeeds {
    Files.write_archive never failed
      and (result.0 is :deleted(_)) == (Files.write_archive returned _)
  }

  claim if succeeds and result.0 is :deleted(_) {
    result.1.all(other => other.saved.name != chosen.name)
  }

  // It's only turned down if it's no longer saved as it was when it was chosen.
  claim if succeeds and result.0 is :already_gone | :replaced {
    any Files.read_archive(_) returned read_back { not read_back.layouts.has(chosen) }
  }

  _lock = @lock(usual_lock_wait)
  archive = @read_archive()
  if not archive.layouts.has(chosen) {
    refusal: DeleteResult = if archive.has(chosen.name) { :replaced } else { :already_gone }
    return (refusal, comparison.score_all(archive, mix))
  }

  others = archive.without(chosen.name)
  @write_archive(others) catch e {
    // A write can fail at its last sync, when the file has already been replaced. "Not deleted"
    // tells the planner that the layout is still there, so it's put back.
    if not @read_archive().has(chosen.name) { @write_archive(archive) }
    fail e
  }

  (outcome, layouts) = @update_comparison(others, mix)
  (:deleted(outcome), layouts)
}

// Keeps other planners from saving or deleting until the result is dropped.
fn Files.lock(self, wait: Duration) -> io.Lock {
  io.lock("{@folder}/", wait: wait) catch e { fail problem(e) }
}

fn Files.write_archive(self, archive: Archive) {
  claim if succeeds { io.save returned _ }

  io.save(@archive_path(), archive.to_json()) catch e { fail problem(e) }
}

// The last step of a save or a deletion. Also returns the layouts that it has measured.
fn Files.update_comparison(self, archive: Archive, mix: Mix) -> (ComparisonResult, List<Scored>) {
  layouts = comparison.score_all(archive, mix)
  @save_comparison(layouts, mix) catch e { return (:not_written(e.message), layouts) }
  (:written, layouts)
}

fn Files.save_comparison(self, layouts: [Scored], mix: Mix) {
  // Whatever links there are, the file that's written is neither the mix nor the saved layouts.
  claim never uses files except [files.read, io.save]
  claim before io.save(written, _, _) {
    io.is_same_file(written, @mix) returned false
      and io.is_same_file(written, @archive_path()) returned false
  }

  text = comparison.to_csv(layouts, mix)
  {
    if io.is_same_file(@comparison_path(), @mix) {
      fail FileProblem { message: "it would overwrite the product mix" }
    }

    if io.is_same_file(@comparison_path(), @archive_path()) {
      fail FileProblem { message: "it would overwrite the saved layouts" }
    }

    io.save(@comparison_path(), text)
  } catch io.Error(e) {
    fail problem(e)
  }
}
