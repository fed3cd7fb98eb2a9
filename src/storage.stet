// Keeps a survey in a file.
import io
import json
import ./survey { Survey }

// What this run knows about the file.
pub type Storage {
  // This is none after a save has failed.
  saved: Survey?,
  // What the file may hold, if nobody else has touched it. A save that fails may still have been
  // made, so there can be several.
  known_contents: List<List<u8>>,
}

pub data ChangedElsewhere {}

pub ChangedElsewhere is Shown {
  fn text(self) -> LogLine { "something else has changed the file since it was opened" }
}

// A missing file is an empty survey. It isn't created until there's something to save.
pub fn open(path: Path) -> (Survey, Storage) {
  claim never uses files except [files.read]

  contents = io.read(path) catch io.Error { reason: :missing, .. } {
    return (Survey {}, Storage { saved: Survey {}, known_contents: [] })
  }

  survey = json.decode_saved<Survey>(contents)
  (survey, Storage { saved: survey, known_contents: [contents] })
}

pub fn to_json(survey: Survey) -> Text { json.pretty(json.encode(survey)) + "\n" }

pub fn Storage.holds(self, survey: Survey) -> Bool { @saved == survey }

// Never overwrites what another program, or another copy of this one, has written.
pub fn Storage.save(edit self, path: Path, survey: Survey) {
  // Work counts as saved only once it has been written, and to this file.
  claim if succeeds { @saved == survey } else { @saved is none }
  claim if succeeds {
    any io.update(written, _, _, _) returned _ { written == path }
  }

  claim never uses files except [io.update]

  contents = to_json(survey).into_bytes()
  @known_contents.push_unique(contents)
  @saved = none
  io.update(path, wait: 1s, found => {
    if found is some(bytes) and not @known_contents.any(known => known == bytes) {
      fail ChangedElsewhere {}
    }

    contents
  })

  self = Storage { saved: survey, known_contents: [contents] }
}
