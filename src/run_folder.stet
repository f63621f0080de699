// A run's folder, which is held open so that all its files come from that one folder. Its path may
// come to lead to another run, as when a link is repointed or folders are renamed.
part spectrum_file

import cli
import file_details
import io
import system
import ./notation { is_sound, is_spectrum_of, with_points }
import ./proofs/tables
import ./reader { Damage, DecimalMark, Reader }
import ./spectrum { Spectrum }

const max_links = 40  // as in Linux

pub type RunFolder {
  path: Path,
  typed_name: Text,  // as it was on the command line, which a Path would tidy
  held: io.Folder,
}

pub fn RunFolder.new(given: cli.File) -> RunFolder {
  path = given.path()
  held = io.Folder.open_to_read(path) catch e { fail io.error("{path}/run.txt", e.reason) }
  RunFolder { path, typed_name: given.text(), held }
}

pub fn RunFolder.sheet_name(self) -> Text { "{@typed_name}/run.txt" }

pub fn RunFolder.name_of(self, name: Str) -> Text { @held.name_of(name) }

pub fn RunFolder.list_names(self) -> List<Text> { @held.list_names() }

pub fn RunFolder.open(self, name: Str) -> io.File {
  claim if succeeds { result.name == @name_of(name) }

  // The file is opened in the folder that's held, and never by a path.
  claim never uses files except [
    io.Folder.open,
    io.Folder.stat,
    io.stat,
    file_details.link_target_in,
    Path.relative_path_of,
  ]

  @held.open(name) catch io.Error { reason: :link, .. } {
    linked = @held.open(@follow_links(name)) catch e { fail @held.error(name, e.reason) }
    io.File.of(linked.into_handle(), @name_of(name))
  }
}

// An io.Folder follows no links, and a path could follow those of another run. So this does it name
// by name, and returns a place in the folder that has none on the way.
fn RunFolder.follow_links(self, link: Str) -> Text {
  var reached = List<Text>(), ahead: List<Text> = [link], links = 0
  while ahead.pop() is some(name) {
    if name is "" | "." { continue }
    if name == ".." {
      _ = reached.pop() else fail @held.error(link, :denied)
      continue
    }

    reached.push(name)
    place = reached.join("/")
    found = @held.stat(place) else fail @held.error(link, :missing)
    if found.kind is :link {
      links += 1
      if links > max_links { fail @held.error(link, :invalid) }
      _ = reached.pop()
      var target = system.decode_file_name(file_details.link_target_in(@held, place))
      if target.starts_with("/") {
        target = @after_full_path(target)
          else @after_given_path(target, place)
          else fail @held.error(link, :denied)
        reached.clear()
      }

      ahead.append(target.split('/').map(part => copy part).reversed())
    } else if found.kind is not :folder and not ahead.is_empty() {
      fail @held.error(link, :not_folder)
    }
  }

  if reached.is_empty() { fail @held.error(link, :is_folder) }
  reached.join("/")
}

// The rest of an absolute target, if it begins with the folder's path. What a .. or a final slash
// means depends on the names before it, so those are left in.
fn RunFolder.after_full_path(self, target: Str) -> Text? {
  names = target.split('/').list()
  end = names.find("..") else names.size - Int(names.last() is some("" | "."))
  start = @path.relative_path_of(names[..end].join("/")) catch _ { return none }
  ([start[..]] + names[end..]).join("/")
}

// The same, if it begins with the working folder and then the path as it was given. This program
// may not ask where the working folder is, so it asks whether the link at `place` may be followed.
fn RunFolder.after_given_path(self, target: Str, place: Str) -> Text? {
  _ = io.stat(try @path.inside(place))
  given = "/{@path.display().split('/').filter(name => name is not "" | ".").join("/")}/"
  at = try target.find_bytes(given)
  if target.find_last_bytes(given) == at { copy target[at + given.size..] } else { none }
}

pub fn RunFolder.read_sheet(self) -> Text {
  file = @open("run.txt") catch io.Error { reason: :denied | :not_file, .. } { @open_odd_sheet() }
  file.read_all().into_text() else fail file.error(:not_utf8)
}

// run.txt may also be a pipe, or a link that leaves the folder and comes back. Only a path can open
// those, so the file has to prove to be one of this folder's.
fn RunFolder.open_odd_sheet(self) -> io.File {
  path: Path = "{@path}/run.txt"
  file = io.open(path)
  place = @path.relative_path_of(io.real_path(path)) catch system.OutsideError(_) {
    fail file.error(:changed)
  }

  if @held.stat(place) is some(found) and found.is_same_file(file.stat()) { return file }
  fail file.error(:changed)
}

// A run that was replaced may also have been deleted, and then its spectra would seem to be
// missing.
pub fn RunFolder.fail_if_replaced(self) {
  if io.stat(@path) is some(now) and @held.stat() is some(was) and now.is_same_file(was) { return }
  fail io.error(@path, :changed)
}
