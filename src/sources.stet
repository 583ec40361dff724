// Finds and reads the Python files that the command line names.
import io
import ./outline { Source }

// `failures` has a message for each file or folder that couldn't be read.
pub data Sources { files: List<Source> = [], failures: List<Text> = [], seen: Set<Text> = Set() }

pub spec fn was_all_read() -> Bool {
  io.stat never failed and io.walk never failed and io.read never failed
}

// Reads a file, or every .py file below a folder.
pub fn Sources.add(edit self, path: Path, name: Str) {
  claim if @failures.is_empty() { (old @failures).is_empty() and was_all_read() }

  is_folder = (io.stat(path) catch e { return @failures.push("{e}") })?.kind == :folder
  real_path: Text? = io.real_path(path) catch _ { none }
  if not is_folder { return @add_file(path, name, real_path) }

  var failures = List<Text>()
  entries = io.walk(path, is_own_code, on_failure: (_, e) => failures.push("{e}")) catch e {
    return @failures.push("{e}")
  }

  @failures.append(failures)
  for entry in entries {
    if entry.name.ends_with(".py") and entry.stat.kind != :folder {
      @add_file(entry.path, below(name, entry.name), real_path.map(top => below(top, entry.name)))
    }
  }
}

fn below(folder: Str, name: Str) -> Text { "{folder.trim_suffix("/")}/{name}" }

fn Sources.add_file(edit self, path: Path, name: Str, real_path: Text?) {
  claim if @failures.is_empty() { (old @failures).is_empty() and was_all_read() }

  shown = name.trim_prefix("./")
  if not @seen.add(shown) { return }
  code = io.read(path) catch e { return @failures.push("{e}") }
  @files.push(Source { path: shown, real_path, code })
}

// Hidden folders and installed packages hold other people's code.
fn is_own_code(folder: Str) -> Bool {
  name = folder.split('/').last() else folder
  not name.starts_with(".") and name != "site-packages"
}
