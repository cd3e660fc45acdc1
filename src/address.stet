// Where a file is: its name, and the folder that it's in, however that folder is reached.
//
// What the system calls the file itself is no part of this. It gives a removed file's number to the
// next one that's made, which may be a backup.
import grants
import io

// `name` leads from the handle's folder, `top`, to the file, and `parent` is the last folder on the
// way. That's none if it's missing, if the handle may not look at it, or if it's behind a link that
// `parent_of` can't follow.
pub type Address { top: io.Stat?, pub readonly name: Text, parent: io.Stat? }

pub fn Address.of(folder: grants.Readable, name: Str) -> Address fails io.Error {
  parent = parent_of(folder, name) catch cause {
    // A handle can allow a file and not the folders above it.
    if cause.reason is not :denied { fail io.Error { ..cause, path: name } }
    none
  }

  Address { top: folder.stat("."), name, parent }
}

pub fn Address.is_same(self, other: Address) -> Bool {
  if @parent is not none and other.parent is not none {
    return are_same(@parent, other.parent) and split(@name).1 == split(other.name).1
  }

  // One of the folders can't be told, so only the same name from the same handle's folder will do.
  are_same(@top, other.top) and @name == other.name
}

// Returns a name's folder, and its name in that folder.
pub fn split(name: Str) -> (Str, Str) {
  if name.cut_last('/') is (parent, some(last)) { (parent, last) } else { (".", name) }
}

fn parent_of(folder: grants.Readable, name: Str) -> io.Stat? fails io.Error {
  (parent, last) = split(name)
  found = try folder.stat(parent)
  if found.kind != :link { return found }

  // A handle won't say where a link leads, except that it stays below the handle. So the folder is
  // found by the file that's in it, unless a hard link puts that in two.
  file = folder.stat(name)
  entries = folder.walk(_ => true)
  [only] = entries.filter(entry => split(entry.name).1 == last and are_same(entry.stat, file))
    else return none
  folder.stat(split(only.name).0)
}

fn are_same(first: io.Stat?, second: io.Stat?) -> Bool {
  first is some(a) and second is some(b) and a.is_same_file(b)
}
