// The checks that keep a save from destroying the photo, the table or the other result. `run`, in
// main.stet, claims that they come before every write.
import cli
import file_trees
import io
import ./command_line { Options }

// Refuses names with which a save would destroy the photo, the table or the other result.
pub fn check_names(options: Options) {
  refuse_overlap(options)
  refuse_draft(options.photo, "picture")
  refuse_draft(options.cleaned, "picture")
  refuse_draft(options.removed, "picture")
  if options.grain is some(table) { refuse_draft(table, "table") }
}

fn refuse_overlap(options: Options) {
  claim if succeeds {
    were_apart(options.photo.path(), options.cleaned.path())
      and were_apart(options.photo.path(), options.removed.path())
      and were_apart(options.cleaned.path(), options.removed.path())
      and was_apart_from_table(options, options.cleaned.path())
      and was_apart_from_table(options, options.removed.path())
  }

  // It refuses just when two of the names are one file.
  claim (fails cli.Error) == (is_same returned true)

  if is_same(options.photo, options.cleaned) or is_same(options.photo, options.removed) {
    fail cli.invalid("degrain", "a result would overwrite the photo")
  }

  if options.grain is some(table)
      and (is_same(table, options.cleaned) or is_same(table, options.removed)) {
    fail cli.invalid("degrain", "a result would overwrite the table")
  }

  if is_same(options.cleaned, options.removed) {
    fail cli.invalid("degrain", "one result would overwrite the other")
  }
}

// Whether two names lead to the same file, even one that doesn't exist yet.
fn is_same(first: cli.File, second: cli.File) -> Bool {
  (a, b) = (first.path(), second.path())
  io.is_same_file(a, b) or (io.is_within(a, b) and io.is_within(b, a))
}

// A save removes the drafts that a killed run left beside it, so no file may be named like one.
fn refuse_draft(file: cli.File, kind: LogLine) {
  // A pipe or a result that isn't saved yet only has the name that it was given.
  path = io.real_path(file.path()) catch io.Error { reason: :missing, .. } { Text(file.text()) }
  (before, after) = path.cut_last('/')
  if file_trees.is_unfinished(after else before) {
    fail cli.invalid("degrain", "a {kind} can't be named like an unfinished save")
  }
}

// Nothing can tell what feeds a pipe, so any file that's there already may be the photo.
pub fn refuse_old_results(options: Options) {
  claim if succeeds and not options.replace {
    cannot_feed_photo(options, options.cleaned.path())
      and cannot_feed_photo(options, options.removed.path())
  }

  if options.replace or not is_pipe(options.photo) { return }
  if is_taken(options.cleaned) or is_taken(options.removed) {
    fail cli.invalid(
      "degrain",
      "a result exists already, and may be the piped photo: add --replace to overwrite it",
    )
  }
}

fn is_pipe(file: cli.File) -> Bool { io.stat(file.path())?.kind == :pipe }

fn is_taken(result_file: cli.File) -> Bool {
  path = result_file.path()
  io.stat(path) is not none and io.real_path(path) != "/dev/null"
}

// The rest of this file defines the terms that the claims use.

pub spec fn were_checked(options: Options) -> Bool {
  refuse_overlap returned _
    and refuse_draft(file: options.photo) returned _
    and refuse_draft(file: options.cleaned) returned _
    and refuse_draft(file: options.removed) returned _
    and if options.grain is some(table) { refuse_draft(file: table) returned _ } else { true }
}

pub spec fn may_replace(options: Options, path: Path) -> Bool {
  were_apart(options.photo.path(), path)
    and was_apart_from_table(options, path)
    and not is_same returned true
    and (options.replace or cannot_feed_photo(options, path))
}

// The system has said that these aren't one file, and don't lead to one name.
spec fn were_apart(a: Path, b: Path) -> Bool {
  io.is_same_file(a, b) returned false
    and (io.is_within(a, b) returned false or io.is_within(b, a) returned false)
}

spec fn was_apart_from_table(options: Options, path: Path) -> Bool {
  if options.grain is some(table) { were_apart(table.path(), path) } else { true }
}

// The system has said that the photo isn't a pipe, or that there's nothing to lose at this path.
spec fn cannot_feed_photo(options: Options, path: Path) -> Bool {
  (any io.stat(asked) returned found { asked == options.photo.path() and found?.kind != :pipe })
    or io.stat(path) returned none
    or io.real_path(path) returned "/dev/null"
}
