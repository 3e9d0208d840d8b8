// Finds an item or an option by its id or its name.

// The two ways to ask for one thing.
pub data Handle { id: Text, name: Text }

pub type Match = nothing | one(Size) | several

pub type Directory { matches: Map<Text, Match> }

pub fn Directory.new(handles: [Handle]) -> Directory {
  var matches = Map<Text, Match>()
  for at, handle in handles {
    add(edit matches, handle.id, at)
    if handle.name != handle.id { add(edit matches, handle.name, at) }
  }

  Directory { matches }
}

fn add(edit matches: Map<Text, Match>, text: Str, at: Size) {
  matches[text] = if matches.has(text) { :several } else { :one(at) }
}

// A single match is given by its position among the handles.
pub fn Directory.find(self, text: Str) -> Match { @matches.get(text) else :nothing }

test "a text that fits two things is never taken for either" {
  directory = Directory([
    Handle { id: "i-1", name: "Soup" },
    Handle { id: "i-2", name: "Soup" },
    Handle { id: "i-3", name: "i-1" },
    Handle { id: "i-4", name: "i-4" },
  ])
  expect directory.find("Soup") == :several and directory.find("i-1") == :several
  expect directory.find("i-2") == :one(1) and directory.find("i-4") == :one(3)
  expect directory.find("soup") == :nothing
}
