// The plain version: each recording is an array. It's written from the spec, and uses none of the
// package's code.
import ../splice { Refusal }

pub type Step =
  | create(Text)
  | delete(Text)
  | insert(Text, Int, List<u8>)
  | overwrite(Text, Int, List<u8>)
  | cut(Text, Int, Int)
  | split(Text, Int, Text)
  | join(Text, Text)
  | move(Text, Int, Int, Int)
  | add_label(Text, Int)
  | remove_label(Int)

// A byte carries its labels with it, so no edit has to think about them. Here a label is a number,
// which counts the labels that were made up to and including it.
pub data Cell { byte: u8, labels: List<Int> = [] }
pub data Place { label: Int, recording: Text, position: Int }

pub data Model { recordings: Map<Text, List<Cell>> = Map(), labels_made: Int = 0 }

pub fn Model.bytes(self, name: Str) -> List<u8> { @cells(name).map(cell => cell.byte) }

// Returns every label, in order of recording, then of position, then of age.
pub fn Model.places(self) -> List<Place> {
  var places = List<Place>()
  for recording in @recordings.keys().sorted() {
    for position, cell in @cells(recording) {
      for label in cell.labels { places.push(Place { label, recording, position }) }
    }
  }

  places
}

fn Model.cells(self, name: Str) -> List<Cell> fails Refusal {
  @recordings.get(name) else fail :no_such_recording(name)
}

pub fn Model.apply(edit self, step: Step) fails Refusal {
  match step {
    :create(name) => {
      if @recordings.has(name) { fail :name_taken(name) }
      @recordings[name] = []
    }
    :delete(name) => {
      _ = @cells(name)
      _ = @recordings.swap_remove(name)
    }
    :insert(name, at, bytes) => {
      cells = @cells(name)
      if at < 0 or at > cells.size { fail :out_of_range }
      @recordings[name] = cells[..at] + bytes.map(byte => Cell { byte }) + cells[at..]
    }
    :overwrite(name, at, bytes) => {
      edit cells = @recordings.get(name) else fail :no_such_recording(name)
      if at < 0 or at > cells.size or at + bytes.size > cells.size { fail :out_of_range }
      for offset, byte in bytes { cells[at + offset].byte = byte }
    }
    :cut(name, start, end) => {
      cells = @cells(name)
      if start < 0 or start > end or end > cells.size { fail :out_of_range }
      @recordings[name] = cells[..start] + cells[end..]
    }
    :move(name, start, end, to) => {
      cells = @cells(name)
      if start < 0 or start > end or end > cells.size { fail :out_of_range }
      if to < 0 or to > cells.size { fail :out_of_range }
      if to > start and to < end { fail :into_itself }
      others = cells[..start] + cells[end..]
      at = if to <= start { to } else { to - (end - start) }
      @recordings[name] = others[..at] + cells[start..end] + others[at..]
    }
    :split(name, at, new_name) => {
      cells = @cells(name)
      if at < 0 or at > cells.size { fail :out_of_range }
      if @recordings.has(new_name) { fail :name_taken(new_name) }
      @recordings[name] = copy cells[..at]
      @recordings[new_name] = copy cells[at..]
    }
    :join(name, other) => {
      joined = @cells(name) + @cells(other)
      if name == other { fail :into_itself }
      @recordings[name] = joined
      _ = @recordings.swap_remove(other)
    }
    :add_label(name, at) => {
      edit cells = @recordings.get(name) else fail :no_such_recording(name)
      edit cell = cells.get(at) else fail :out_of_range
      @labels_made += 1
      cell.labels.push(@labels_made)
    }
    :remove_label(label) => for _, edit cells in @recordings {
      for edit cell in cells { cell.labels.retain(other => other != label) }
    }
  }
}
