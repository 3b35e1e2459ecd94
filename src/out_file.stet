// Saves the tables, and sees that --out never destroys anything but earlier tables.
part of main

// Refuses --out before any work is done.
fn check_out(options: Options) {
  out = options.out.path()
  if io.is_same_file(options.plan.path(), out)
      or options.scores.any(file => io.is_same_file(file.path(), out)) {
    fail refusal(options.out, "is an input")
  }

  check_replaceable(options.out)
}

fn save_tables(options: Options, sheet: Str) {
  check_replaceable(options.out)  // Something else may have been saved there since `check_out`.
  io.save_or_print(options.out.path(), add => add(sheet))
}

// These lead to an ordinary file if the shell sends the stream there, but they never replace it.
const standard_streams: List<Text> = [
  "/dev/stdout", "/dev/stderr", "/dev/fd/1", "/dev/fd/2", "/proc/self/fd/1", "/proc/self/fd/2",
]

// Only an ordinary file is replaced, and it has to be empty or begin as tables do.
fn check_replaceable(out: cli.File) {
  if standard_streams.has("{out}") or io.stat(out.path())?.kind != :file { return }

  var start = List.filled(table_file.signature_bytes, u8(0))
  size = io.open(out.path()).read_at(0, edit start) catch e {
    fail refusal(out, "can't be checked: {e}")
  }

  if size > 0 and not table_file.begins_as_tables(start[..size]) {
    fail refusal(out, "doesn't hold earlier tables")
  }
}

fn refusal(out: cli.File, reason: Str) -> Failure {
  Failure { message: "--out would overwrite {out}, which {reason}" }
}
