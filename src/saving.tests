// These tests call `save` on a fake disk. scenes/saving.tests has those that run the command.
import file_details
import sim
import system { FakeDisk }

const all_new = Contents { puzzle_svg: "new", key_svg: "new", answers_txt: "new" }

const each_new = Contents {
  puzzle_svg: "new puzzle",
  key_svg: "new key",
  answers_txt: "new answers",
}

fn disk_with_old_puzzle() -> FakeDisk {
  var disk = FakeDisk.new()
  for output in SavedFile.all { disk.files["out/{output.file}"] = copy "old".bytes }
  disk
}

test "whatever fails, a key or answers.txt is never left beside another puzzle"
    with Fs, Disk, FileInfo, FileControl = disk_with_old_puzzle() {
  always(
    () => ["out/key.svg", "out/answers.txt"].all(name => {
      not Fs.files.has(name) or Fs.files.get(name) == Fs.files.get("out/puzzle.svg")
    }),
    () => {
      simulate(() => sim.with_crashes(() => {
        save("out", all_new) catch _ {}
      }))

      Disk.restart(Sim.below(9))
    },
  )
}

test "a full disk leaves the old puzzle with its key and answers"
    with Fs, Disk, FileInfo, FileControl = disk_with_old_puzzle() {
  Fs.free_bytes = 0
  expect save("out", each_new) fails io.Error { reason: :full, .. }
  expect Fs.files == disk_with_old_puzzle().files
}

type FreeBytes = Int where 0 <= it <= 31
type Obstacle = nothing | read_only | folder | link_to_other

fn obstruct(name: Str, other: Path, obstacle: Obstacle) {
  if obstacle is :folder | :link_to_other { io.remove("out/{name}") }
  match obstacle {
    :nothing => {}
    :read_only => file_details.chmod("out/{name}", 0o444)
    :folder => io.make_folders("out/{name}")
    :link_to_other => file_details.make_symlink(other, "out/{name}")
  }
}

test "whatever is in the way, a save replaces all three files or changes nothing" (
  room: FreeBytes,
  obstacle: Obstacle,
  blocked: SavedFile,
) with Fs, Disk, FileInfo, FileControl = disk_with_old_puzzle() {
  obstruct(blocked.file, other: if blocked is :puzzle { "key.svg" } else { "puzzle.svg" }, obstacle)
  Fs.free_bytes = room
  before = copy Fs.files
  save("out", each_new) catch _ {
    expect Fs.files == before
    expect obstacle is not :nothing
      or room < "new puzzle".size + "new key".size + "new answers".size
    return
  }

  expect io.list_names("out") == ["answers.txt", "key.svg", "puzzle.svg"]
  for output in SavedFile.all {
    expect io.read_text("out/{output.file}") == "new {output.name}"
  }
}

test "a file that was made private stays private"
    with Fs, Disk, FileInfo, FileControl = disk_with_old_puzzle() {
  name = each(SavedFile.all).file
  file_details.chmod("out/{name}", 0o600)
  save("out", all_new)
  expect file_details.metadata("out/{name}", follow: true)?.mode == 0o600
}
