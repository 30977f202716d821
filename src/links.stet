// Follows the links in the store. Each `path` is below `top`, the top of the store.
import file_details
import io
import system

// Linux follows no more links than this for one path.
const max_links = 40

// The limits in package.stet still keep links within the store and $MORE_IMAGES.
pub fn through(top: Path, path: Str) -> Path {
  (top.inside(path) else panic("a walk finds only names below its top")).any_links()
}

// For a link that leads to nothing, whether what's missing would surely be in the store. The system
// doesn't say where such a link ends, so this follows it a name at a time, as far as the store
// goes.
pub fn ends_in_store(top: Path, path: Str) -> Bool {
  claim if file_details.metadata failed _ { fails }

  home = names_in(io.real_path(top))
  var place = match path.cut_last('/') {
    (folder, some(_)) => names_in(io.real_path(through(top, folder)))
    else => copy home
  }

  var link: Text = path, ahead = List<Text>()
  for _ in 0..max_links {
    target = target_of(top, link)
    if target.starts_with("/") { place.clear() }
    ahead = names_in(target) + ahead
    loop {
      if ahead.is_empty() { return false }
      name = ahead.remove(0)
      if name == ".." { _ = place.pop() } else { place.push(name) }

      // The folders above the store have no links among them, and anywhere else may have some.
      if name == ".." or home.starts_with(place) { continue }
      if not place.starts_with(home) { return false }
      below = place[home.size..].join("/")
      match file_details.metadata(through(top, below), follow: false)?.kind {
        some(:folder) => {}
        some(:link) => {
          link = below
          _ = place.pop()
          break
        }
        else => return not ahead.has("..")
      }
    }
  }

  false
}

// For a link to a folder, whether that's empty and outside the store, as the mount point of a disk
// is while the disk is away.
pub fn ends_in_empty_folder_outside(top: Path, path: Str) -> Bool {
  folder = through(top, path)
  not io.is_within(folder, top) and io.list_names(folder).is_empty()
}

// If the store was named by way of a link, as its own links may name it, this gives its real name.
fn target_of(top: Path, link: Str) -> Text {
  target = system.decode_file_name(file_details.link_target(through(top, link)))
  given = "{top.display().trim_suffix("/")}/"
  rest = target.strip_prefix(given) else return target
  if given.starts_with("/") { "{io.real_path(top)}/{rest}" } else { target }
}

fn names_in(path: Str) -> List<Text> {
  path.split('/').filter(name => name is not "" | ".").map(name => "{name}")
}
