import sim
import system { FakeStdout }
import tasks
import ./trial { files, trial_disk }

with Fs, Disk, FileInfo, FileControl = trial_disk(), Stdout, Console = FakeStdout.new()

// Returns an editor in which this has been typed before a report of "old".
fn after_typing(typed: Str) -> App {
  Fs.files["report.txt"] = copy "old".bytes
  var app = open(files())
  app.editor.insert(typed)
  app
}

test "work that would overwrite someone else's is rescued beside it" {
  var app = after_typing("my ")
  Fs.files["report.txt"] = copy "theirs".bytes
  expect rescue(files(), edit app) fails Failure { .. }
  expect Fs.files["report.txt"] == "theirs" and Fs.files[rescue_name] == "my old"
}

test "of two saves at the same time, one is kept and the other asks" {
  apps = [after_typing("a "), after_typing("b ")]
  were_saved = tasks.map(apps, opened => {
    var app = copy opened
    save(files(), edit app)
    not app.is_modified()
  })

  expect were_saved.count(is_saved => is_saved) == 1
  expect Fs.files["report.txt"] == if were_saved[0] { "a old" } else { "b old" }
}

test "whatever the disk does, the report is whole, and is new if it counts as saved" {
  var app = after_typing("new ")
  simulate(() => save(files(), edit app))
  Disk.restart(Sim.below(9))
  expect Fs.files["report.txt"] == "new old"
    or (app.is_modified() and Fs.files["report.txt"] == "old")
}

test "a second rescue keeps its work, and the first one's" {
  Fs.files[rescue_name] = copy "earlier".bytes
  var app = after_typing("my ")
  Fs.files["report.txt"] = copy "theirs".bytes
  expect rescue(files(), edit app) fails Failure { .. }
  expect Fs.files[rescue_name].starts_with("earlier") and Fs.files[rescue_name].ends_with("my old")
}

// What's printed doesn't count, since the terminal may have closed.
test "while the disk works, every interrupted session leaves its work in a file" (
  conflicts: [Bool; 4],
) {
  var rescued = List<Text>()
  for at, has_conflict in conflicts {
    var app = after_typing("draft {at} ")
    if has_conflict {
      Fs.files["report.txt"] = copy "theirs".bytes
      rescued.push(app.editor.report.text)
    }

    rescue(files(), edit app) catch _ {}
    expect Fs.files["report.txt"] == if has_conflict { "theirs" } else { "draft {at} old" }
    for text in rescued { expect Fs.files[rescue_name].contains(text) }
  }
}

test "editors that are closed at the same time all keep their work" {
  apps = ["a ", "b ", "c "].map(typed => after_typing(typed))
  _ = tasks.map(apps, opened => {
    var app = copy opened
    rescue(files(), edit app) catch _ {}
  })

  kept = concat([Fs.files["report.txt"], Fs.files[rescue_name]])
  expect apps.all(app => kept.contains(app.editor.report.text))
}
