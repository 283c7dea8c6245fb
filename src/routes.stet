// Follows a path a name at a time, as the system does, to find what it depends on.
import file_details
import io
import system

// Linux gives up on a path after this many links.
const max_links = 40

// A name that's looked up in `folder`. If it's a symbolic link, `link` describes that.
data Step { folder: Path, link: io.Stat? }

// Whether removing `doomed` and all that's in it would remove `file`, or a link on the way to it.
pub fn is_lost_with(file: Path, doomed: Path) -> Bool {
  claim if succeeds and not result {
    any io.stat_no_follow(seen) returned found {
      seen.display() == doomed.display() and (found is none or found?.kind == :link)
    }
      or any io.is_within(inner, outer) returned false {
        inner.display() == file.display() and outer.display() == doomed.display()
      }
  }

  found = io.stat_no_follow(doomed) else return false
  if found.kind is :link {
    return steps_to(file).any(step => step.link is some(link) and link.is_same_file(found))
  }

  io.is_within(file, doomed)
    or steps_to(file).any(step => step.link is not none and io.is_within(step.folder, doomed))
}

// A path that leads where this one does, and still will once `doomed` has been removed.
pub fn avoiding(path: Path, doomed: Path) -> Path {
  goes_through = steps_to(path).any(step => io.is_within(step.folder, doomed))
  if goes_through { system.any_path(io.real_path(path)) } else { path }
}

// The paths here are made from links' targets, and are only ever looked at.
fn steps_to(path: Path) -> List<Step> {
  var steps = List<Step>(), ahead = names_in(path.display()), folder = "."
  while ahead.pop() is some(name) {
    if name == "/" {
      folder = "/"
      continue
    }

    next = "{folder}/{name}"
    stat = io.stat_no_follow(system.any_path(next))
    link = if stat?.kind == :link { stat } else { none }
    steps.push(Step { folder: system.any_path(folder), link })
    if link is not none and target_of(system.any_path(next)) is some(target) {
      if steps.count(step => step.link is not none) > max_links { fail io.error(path, :invalid) }
      ahead.append(names_in(target))
    } else {
      folder = next
    }
  }

  steps
}

// A link in /proc, such as /dev/stdin leads to, can't be read. It goes through no others.
fn target_of(link: Path) -> Text? {
  target = file_details.link_target(link) catch io.Error { reason: :denied, .. } { return none }
  system.decode_file_name(target)
}

// From the last to the first, which is "/" if the path is absolute.
fn names_in(path: Str) -> List<Text> {
  var names = path.split('/').filter(name => name is not "" | ".").map(name => Text(name))
  if path.starts_with("/") { names.insert(0, "/") }
  names.reversed()
}
