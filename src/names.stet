// What folders and sources are called when they're shown, and the order of those names.
import printf
import ./folders
import ./room

// The top of a disk stands for whatever isn't traced to a folder below it.
pub fn source_name(path: Str) -> Text {
  if path == room.unlisted { return "(not in the listing)" }
  if path == folders.top { "(elsewhere)" } else { folder(path) }
}

// Sources that tie are put in order by this. It has no slash, so that a comes before a-z.
pub fn sort_key(path: Str) -> Text { source_name(path).trim_suffix("/") }

pub fn folder(path: Str) -> Text { "{safe(path)}/" }

// Anyone who can write to a disk chooses its names, and they mustn't control the terminal.
pub fn safe(name: Str) -> Text { printf.replace_control_chars(name) }
