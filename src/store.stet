// Walks the image store. It looks at names and metadata, and opens no file.
import file_details
import file_trees
import io
import system
import unix { Metadata }
import ./links
import ./views { ImageId }

const image_extensions = [
  "jpg", "jpeg", "jpe", "jp2", "jpx", "jxl", "tif", "tiff", "png", "gif", "bmp", "webp", "heic",
  "heif", "avif", "psd", "psb", "pcd", "dng", "cr2", "cr3", "crw", "nef", "arw", "raf", "orf",
  "rw2", "pef", "iiq", "3fr", "fff", "raw",
]

pub type Reason =
  | empty
  | not_a_file
  | broken_link
  | folder_seen_already
  | empty_folder_outside
  | unreadable(system.FsError)

// Whether photographs may have been missed there.
pub fn Reason.is_unreadable(self) -> Bool { self is :unreadable(_) | :empty_folder_outside }

pub data Skipped { path: Text, reason: Reason }

// What a walk met besides images.
pub data Leftovers { skipped: List<Skipped> = [], other_file_count: Int = 0 }

pub spec fn Leftovers.has_unreadable(self) -> Bool {
  any each in @skipped { each.reason.is_unreadable() }
}

pub fn Leftovers.unreadable_count(self) -> Int {
  claim (result > 0) == @has_unreadable() and result >= 0

  @skipped.count(each => each.reason.is_unreadable())
}

type Walk {
  leftovers: Leftovers = Leftovers {},
  seen_folders: Set<ImageId> = Set(),
  folder_links: Deque<Text> = Deque(),
  present_targets: Set<ImageId> = Set(),  // So that many links to a large folder list it only once.
}

// Whether a look at a file or a folder has failed, a folder couldn't be listed, or a link leads to
// something missing that may be outside the store, or to an empty folder that is.
pub spec fn has_failed_to_read() -> Bool {
  io.Folder.open_to_read failed _
    or file_trees.walk_in failed _
    or file_trees.metadata_of failed _
    or file_details.metadata failed _
    or file_details.metadata_of failed _
    or Walk.skip_unlisted_folder called
    or links.ends_in_store failed _
    or links.ends_in_store returned false
    or links.ends_in_empty_folder_outside failed _
    or links.ends_in_empty_folder_outside returned true
}

// Calls `on_image` for each name of each image, with its path below `top`. It only fails if `top`
// itself can't be read.
pub fn walk(top: Path, on_image: fn(Str, ImageId)) -> Leftovers {
  claim if succeeds { result.has_unreadable() == has_failed_to_read() }

  var state = Walk {}
  state.visit_tree(top, io.Folder.open_to_read(top), "", on_image)

  // Links to folders go last, so that a folder in the store is surveyed under its own name. Under
  // a link's name, its images could take their year from the wrong folder.
  while state.folder_links.pop_front() is some(link) {
    invariant if has_failed_to_read() { state.leftovers.has_unreadable() }
    invariant if state.leftovers.has_unreadable() { has_failed_to_read() }

    state.visit_link(top, link, on_image) catch e { state.skip(link, :unreadable(e.reason)) }
  }

  state.leftovers
}

fn Walk.visit_link(edit self, top: Path, link: Str, on_image: fn(Str, ImageId)) {
  claim if (old @leftovers).has_unreadable() { @leftovers.has_unreadable() }
  claim if succeeds and has_failed_to_read() { @leftovers.has_unreadable() }
  claim not @leftovers.has_unreadable() or (old @leftovers).has_unreadable() or has_failed_to_read()
  claim if fails { has_failed_to_read() }

  folder = io.Folder.open_to_read(links.through(top, link))
  target = identity(file_details.metadata_of(folder))
  if not @present_targets.has(target) and links.ends_in_empty_folder_outside(top, link) {
    return @skip(link, :empty_folder_outside)
  }

  @present_targets.add(target)
  @visit_tree(top, folder, link, on_image)
}

fn Walk.visit_tree(
  edit self,
  top: Path,
  folder: io.Folder,
  prefix: Str,
  on_image: fn(Str, ImageId),
) {
  claim if (old @leftovers).has_unreadable() { @leftovers.has_unreadable() }
  claim if succeeds and has_failed_to_read() { @leftovers.has_unreadable() }
  claim not @leftovers.has_unreadable() or (old @leftovers).has_unreadable() or has_failed_to_read()

  if not @claim_folder(prefix, file_details.metadata_of(folder)) { return }
  file_trees.walk_in(folder, entry => @take_or_pass_over(top, entry, prefix, on_image))
}

fn Walk.take_or_pass_over(
  edit self,
  top: Path,
  entry: file_trees.WalkEntry,
  prefix: Str,
  on_image: fn(Str, ImageId),
) -> file_trees.WalkAction {
  claim @leftovers.has_unreadable() == ((old @leftovers).has_unreadable() or has_failed_to_read())

  below = system.decode_file_name(entry.relative_path)
  path = if prefix.is_empty() { below } else { "{prefix}/{below}" }
  if is_housekeeping(file_name(path)) { :skip } else { @take_entry(top, entry, path, on_image) }
}

fn Walk.take_entry(
  edit self,
  top: Path,
  entry: file_trees.WalkEntry,
  path: Str,
  on_image: fn(Str, ImageId),
) -> file_trees.WalkAction {
  // A folder that can't be listed comes as an event, and not as a failure.
  claim (entry.event is :failed(_)) == Walk.skip_unlisted_folder called
  claim @leftovers.has_unreadable() == ((old @leftovers).has_unreadable() or has_failed_to_read())

  match entry.event {
    :found(kind) => {
      return @visit(top, entry, kind, path, on_image) catch e {
        @skip(path, :unreadable(e.reason))
        :skip
      }
    }
    :failed(reason) => @skip_unlisted_folder(path, reason)
    :leaving(..) => {}
  }

  :enter
}

fn Walk.visit(
  edit self,
  top: Path,
  entry: file_trees.WalkEntry,
  kind: system.FileKind,
  path: Str,
  on_image: fn(Str, ImageId),
) -> file_trees.WalkAction {
  claim if fails { has_failed_to_read() }
  claim if succeeds {
    @leftovers.has_unreadable() == ((old @leftovers).has_unreadable() or has_failed_to_read())
  }

  name = file_name(path)
  if kind is :file and not is_image_name(name) {
    @leftovers.other_file_count += 1
    return :skip
  }

  // What has been removed since the folder was listed is no longer in the store.
  found = file_trees.metadata_of(entry) else return :skip
  if found.kind is :folder {
    return if @claim_folder(path, found) { :enter } else { :skip }
  }

  target = if found.kind is :link {
    file_details.metadata(links.through(top, path), follow: true)
  } else {
    found
  }

  match target {
    none if links.ends_in_store(top, path) => @skip(path, :broken_link)
    // It may lead to a disk that isn't mounted, and to any number of photographs.
    none => @skip(path, :unreadable(:missing))
    some(file) if file.kind is :folder => @folder_links.push_back(path)
    some(_) if not is_image_name(name) => @leftovers.other_file_count += 1
    some(file) if file.kind is not :file => @skip(path, :not_a_file)
    some(file) if file.size == 0 => @skip(path, :empty)
    some(file) => on_image(path, identity(file))
  }

  :skip
}

// Whether the store has something of this name, or may have if it can't be looked up.
pub fn may_have(top: Path, path: Str) -> Bool {
  top.inside(path) is some(inside) and (io.exists(inside.any_links()) catch _ { true })
}

fn identity(file: Metadata) -> ImageId { ImageId { device: file.device, inode: file.inode } }

// No test has two disks that use the same inode, so only this keeps their files apart.
pub proof fn same_file_is_same_device_and_inode(one: Metadata, other: Metadata) {
  claim (identity(one) == identity(other))
    == (one.device == other.device and one.inode == other.inode)
}

// Returns true the first time that a folder is met. Visiting each once also ends loops of links.
fn Walk.claim_folder(edit self, path: Str, folder: Metadata) -> Bool {
  is_new = @seen_folders.add(identity(folder))
  if not is_new { @skip(path, :folder_seen_already) }
  is_new
}

fn Walk.skip(edit self, path: Str, reason: Reason) {
  @leftovers.skipped.push(Skipped { path, reason })
}

fn Walk.skip_unlisted_folder(edit self, path: Str, cause: system.FsError) {
  @skip(path, :unreadable(cause))
}

fn file_name(path: Str) -> Str { path.cut_last('/').1 else path }

// Trash, snapshots, thumbnails and a Mac's ._ files have the names of photographs, but aren't any.
fn is_housekeeping(name: Str) -> Bool {
  name.starts_with(".") or name is "lost+found" | "$RECYCLE.BIN" | "#recycle" | "@eaDir"
}

fn is_image_name(name: Str) -> Bool {
  extension = name.cut_last('.').1 else return false
  image_extensions.any(known => known.equals_no_case_ascii(extension))
}
