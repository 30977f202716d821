import system { FakeDisk }

with Fs, Disk, FileInfo, FileControl = FakeDisk.new()

fn add_file(path: Str) { Fs.write_file("store/{path}", "pixels") }

// Returns the names of each image, joined by "=", and what was skipped.
fn walk_store() -> (List<Text>, List<Skipped>) {
  var names = Map<ImageId, List<Text>>()
  leftovers = walk("store", (path, image) => names.get_or_insert(image, []).push(path))
  (names.map((_, paths) => paths.join("=")), leftovers.skipped)
}

test "images are found at any depth, and other files are only counted" {
  for path in ["a.JPG", "1987/box/b.tif", "notes.txt", "jpg"] { add_file(path) }
  expect walk_store() == (["1987/box/b.tif", "a.JPG"], [])
  expect walk("store", (_, _) => {}).other_file_count == 2
}

test "hard links, symbolic links and chains of them are one image" {
  for path in ["a.jpg", "copy.jpg"] { add_file(path) }
  file_details.make_hard_link("store/a.jpg", "store/b.jpg")
  file_details.make_symlink("b.jpg", "store/c.jpg")
  file_details.make_symlink("c.jpg", "store/d.jpg")
  expect walk_store() == (["a.jpg=b.jpg=c.jpg=d.jpg", "copy.jpg"], [])
}

test "trash and resource forks aren't photographs" {
  add_file("._a.jpg")
  for folder in [".Trash-1000", "$RECYCLE.BIN", "lost+found", "#recycle", "@eaDir"] {
    add_file("{folder}/a.jpg")
  }

  expect walk_store() == ([], [])
}

test "an empty file or a broken link isn't a photograph" {
  Fs.write_file("store/a.jpg", "")
  file_details.make_symlink("gone.jpg", "store/b.jpg")
  expect walk_store()
    == (
      [],
      [Skipped { path: "a.jpg", reason: :empty }, Skipped { path: "b.jpg", reason: :broken_link }],
    )
}

test "a folder is surveyed once, under its own name" {
  add_file("1990/a.jpg")
  file_details.make_symlink("1990", "store/1987")
  file_details.make_symlink("..", "store/1990/up")
  expect walk_store()
    == (
      ["1990/a.jpg"],
      [
        Skipped { path: "1987", reason: :folder_seen_already },
        Skipped { path: "1990/up", reason: :folder_seen_already },
      ],
    )
}

test "a link is followed to a folder that the walk wouldn't reach" {
  add_file(".disk/a.jpg")
  file_details.make_symlink(".disk", "store/1987")
  expect walk_store() == (["1987/a.jpg"], [])
}

test "the walk reports a folder that it can't read, and goes on" {
  for path in ["locked/a.jpg", "open/b.jpg"] { add_file(path) }
  Fs.denied = ["store/locked"]
  expect walk_store()
    == (["open/b.jpg"], [Skipped { path: "locked", reason: :unreadable(:denied) }])
}

test "a missing store is a failure" { expect walk_store() fails io.Error { reason: :missing, .. } }

test "whichever call fails, no image goes missing in silence" {
  for path in ["a.jpg", "box/b.jpg", ".disk/c.jpg"] { add_file(path) }
  file_details.make_symlink(".disk", "store/linked")
  file_details.make_symlink("a.jpg", "store/z.jpg")
  failing_call = each(0..40)
  Fs.failing_calls = [failing_call]
  var found = 0
  leftovers = walk("store", (_, _) => found += 1) catch _ { return }
  if failing_call == 39 { expect found == 4 }  // The walk makes fewer calls than that.
  expect (found == 4) == (leftovers.unreadable_count() == 0)
}

test "a loop of links can't be read, unlike a broken link" {
  add_file("a.jpg")
  file_details.make_symlink("gone.jpg", "store/b.jpg")
  expect walk("store", (_, _) => {}).unreadable_count() == 0
  file_details.make_symlink("c.jpg", "store/c.jpg")
  expect walk("store", (_, _) => {}).unreadable_count() == 1
}

test "a link is an image by its own name, and not by its target's" {
  for path in ["a.jpg", "scan"] { add_file(path) }
  file_details.make_symlink("a.jpg", "store/b.txt")
  file_details.make_symlink("scan", "store/c.jpg")
  expect walk_store() == (["a.jpg", "c.jpg"], [])
  expect walk("store", (_, _) => {}).other_file_count == 2
}

test "an image that's removed during the walk is no longer in the store" {
  for path in ["a.jpg", "b.jpg", "c.jpg"] { add_file(path) }
  var found = List<Text>()
  leftovers = walk("store", (path, _) => {
    found.push(path)
    io.remove("store/b.jpg") catch _ { panic("it can be removed") }
  })

  expect (found, leftovers) == (["a.jpg", "c.jpg"], Leftovers {})
}

test "a folder isn't surveyed again through a link to the folder above it" {
  add_file(".disk/box/a.jpg")
  file_details.make_symlink(".disk/box", "store/1987")
  file_details.make_symlink(".disk", "store/all")
  expect walk_store()
    == (["1987/a.jpg"], [Skipped { path: "all/box", reason: :folder_seen_already }])
}

test "whichever call fails, the path that's reported leads to what was missed" {
  images = ["a.jpg", "box/b.jpg", "linked/c.jpg"]
  for path in ["a.jpg", "box/b.jpg", ".disk/c.jpg"] { add_file(path) }
  file_details.make_symlink(".disk", "store/linked")
  Fs.failing_calls = [each(0..40)]
  (found, skipped) = walk_store() catch _ { return }
  for image in images {
    is_reported = skipped.any(each => image == each.path or image.starts_with("{each.path}/"))
    expect found.has(image) != is_reported
  }
}

test "a scan or a camera's raw file is an image, however small" {
  name = "a.{each("jpeg", "tiff", "png", "jp2", "psd", "heic", "dng", "cr2", "NEF")}"
  Fs.write_file("store/{name}", "p")
  expect walk_store() == ([name], [])
}

test "a link to a disk that isn't mounted couldn't be read" {
  add_file("a.jpg")
  name = each("masters", "b.jpg")
  file_details.make_symlink("/mnt/disk2/masters", "store/{name}")
  expect walk_store() == (["a.jpg"], [Skipped { path: name, reason: :unreadable(:missing) }])
}

// The folders that links are put in or lead to. The store has a link to the one on the other disk.
table Place  | path: Str        | from_store: Str {
  top        | "store"          | ""
  subfolder  | "store/1987/web" | "1987/web/"
  other_disk | "disk2/box"      | "box/"
  lookalike  | "store2"         | "../store2/"
}

type Spelling = absolute | relative | roundabout | by_way_of_store

// Makes a link in `from` that leads to a name in `to`.
fn add_link(from: Place, name: Str, to: Place, target: Str, spelling: Spelling) {
  up = "../".repeat(from.path.count("/") + 1)
  written = match spelling {
    :absolute => "/here/{to.path}/{target}"
    :relative => if from == to { "{target}" } else { "{up}{to.path}/{target}" }
    :roundabout => "./{up}store/1987//../../{to.path}/{target}"
    :by_way_of_store => "{up}store/{to.from_store}{target}"
  }

  file_details.make_symlink(system.any_path(written), system.any_path("{from.path}/{name}"))
}

test "a link to nothing is only broken just when what's missing would be in the store" {
  for place in Place.all { Fs.write_file("{place.path}/notes.txt", "x") }
  file_details.make_symlink("../disk2/box", "store/box")
  (from, to) = (each(Place.top, :subfolder, :other_disk), each(Place.all))
  (name, spelling) = (each("masters", "a.jpg"), each(Spelling.all))
  missing = each("gone", "gone/box/a.jpg", "notes.txt/a.jpg")
  if each(false, true) {
    add_link(from, name, to, missing, spelling)
  } else {
    add_link(from, name, :subfolder, ".next", spelling)
    add_link(:subfolder, ".next", to, missing, spelling)
  }

  reason: Reason = if to is :top | :subfolder { :broken_link } else { :unreadable(:missing) }
  expect walk_store() == ([], [Skipped { path: "{from.from_store}{name}", reason }])
}

test "a link couldn't be read if the survey can't tell where it ends" {
  add_file("box/notes.txt")
  file_details.make_symlink("store", "alias")
  target = each("gone/../../disk2/a.jpg", "/here/alias/gone.jpg")
  file_details.make_symlink(system.any_path(target), "store/a.jpg")
  expect walk_store() == ([], [Skipped { path: "a.jpg", reason: :unreadable(:missing) }])
}

test "a broken link may name the store as the command line does" {
  add_file("notes.txt")
  file_details.make_symlink("store", "alias")
  file_details.make_symlink("/here/alias/gone.jpg", "store/a.jpg")
  top = system.any_path(each("/here/alias", "/here/alias/"))
  expect walk(top, (_, _) => {}).skipped == [Skipped { path: "a.jpg", reason: :broken_link }]
}

test "whichever call fails, a disk that isn't mounted is never just a broken link" {
  add_file("box/notes.txt")
  file_details.make_symlink("/mnt/disk2", "store/.disk")
  file_details.make_symlink("../.disk/masters", "store/box/masters")
  Fs.failing_calls = [each(0..40)]
  (_, skipped) = walk_store() catch _ { return }
  expect not skipped.is_empty() and skipped.all(each => each.reason is :unreadable(_))
}

test "each link to an empty folder couldn't be read, just when that's outside the store" {
  for place in Place.all { Fs.write_file("{place.path}/notes.txt", "x") }
  file_details.make_symlink("../disk2/box", "store/box")
  (from, to) = (each(Place.top, :subfolder, :other_disk), each(Place.all))
  io.make_folders(system.any_path("{to.path}/mount"))
  for name in ["masters", "scans"] { add_link(from, name, to, "mount", each(Spelling.all)) }
  reason: Reason = if to is :top | :subfolder {
    :folder_seen_already
  } else {
    :empty_folder_outside
  }

  expect walk_store()
    == ([], ["masters", "scans"].map(name => Skipped { path: "{from.from_store}{name}", reason }))
}

test "a disk is there if it has anything on it, even an empty or a hidden folder" {
  add_file("a.jpg")
  io.make_folders("disk2/{each("lost+found", ".snapshots", "1987")}")
  file_details.make_symlink("../disk2", "store/masters")
  expect walk_store() == (["a.jpg"], [])
}

test "whichever call fails, an empty mount point makes the survey incomplete" {
  for folder in ["store", "disk2"] { io.make_folders("./{folder}") }
  file_details.make_symlink("../disk2", "store/masters")
  Fs.failing_calls = [each(0..40)]
  leftovers = walk("store", (_, _) => {}) catch _ { return }
  expect leftovers.unreadable_count() == 1
}
