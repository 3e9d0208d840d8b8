// Finds an item or an option by its id or its name.

// The two ways to ask for one thing.
pub data Handle { id: Text, name: Text }

// Things are given by their positions among the handles. Of several, only two are.
pub type Match = nothing | one(Size) | several(Size, Size)

pub type Lookup { matches: Map<Text, Match>, pub readonly handles: ProofOnly<List<Handle>> }
  claim every text: Text { is_match(@handles, text, @matches.get(text) else :nothing) }

pub spec fn fits(handle: Handle, text: [u8]) -> Bool { text == handle.id or text == handle.name }

pub spec fn is_only_fit(handles: [Handle], text: [u8], at: Int) -> Bool {
  0 <= at < handles.size and every other, handle in handles { fits(handle, text) == (other == at) }
}

pub spec fn is_match(handles: [Handle], text: [u8], found: Match) -> Bool {
  match found {
    :nothing => every handle in handles { not fits(handle, text) }
    :one(at) => is_only_fit(handles, text, at)
    :several(first, second) =>
      first < second < handles.size and fits(handles[first], text) and fits(handles[second], text)
  }
}

pub fn Lookup.new(handles: [Handle]) -> Lookup {
  claim result.handles == handles

  var matches = Map<Text, Match>()
  for at, handle in handles {
    invariant every text: Text {
      is_match(handles[..at], text, matches.get(text) else :nothing)
    }

    add(edit matches, handle.id, at)
    if handle.name != handle.id { add(edit matches, handle.name, at) }
  }

  Lookup { matches, handles: proof_only(handles) }
}

fn add(edit matches: Map<Text, Match>, text: Str, at: Size) {
  matches[text] = match matches.get(text) else :nothing {
    :nothing => :one(at)
    :one(first) | :several(first, _) => :several(first, at)
  }
}

pub fn Lookup.find(self, text: Str) -> Match {
  claim is_match(@handles, text, result)

  @matches.get(text) else :nothing
}

test "a text that fits two things is never taken for either" {
  lookup = Lookup([
    Handle { id: "i-1", name: "Soup" },
    Handle { id: "i-2", name: "Soup" },
    Handle { id: "i-3", name: "i-1" },
    Handle { id: "i-4", name: "i-4" },
  ])
  expect lookup.find("Soup") == :several(0, 1) and lookup.find("i-1") == :several(0, 2)
  expect lookup.find("i-2") == :one(1) and lookup.find("i-4") == :one(3)
  expect lookup.find("soup") == :nothing
}
