// Builds for tests, written as short texts.
import ./builds { Build, Declaration, Entry, Module }
import ./patches { Saved }
import ./plans { Loaded }
import ./sources

// Each module is written as "name; declaration; ...; code". The code `!` stands for a module that
// doesn't compile, and `?` for one that's still compiling.
pub fn build_of(modules: [Str]) -> Build {
  Map.of(modules, module => {
    parts = module.split(';').map(part => part.trim())
    code = parts[parts.size - 1]
    header = sources.parse_header(parts[0], "{parts[1..parts.size - 1].join("\n")}\n---")
    declaration = Declaration { version: code, imports: header.ties.imports, fields: header.fields }
    entry: Entry = if code == "!" {
      :unready(header.ties, :failed_to_compile)
    } else if code == "?" {
      :unready(header.ties, :compiling)
    } else {
      :compiled(Module {
        declaration,
        code: code.bytes,
        carries: header.ties.carries,
        drops: header.drops,
      })
    }

    (copy parts[0], entry)
  })
}

pub fn loaded_of(modules: [Str]) -> Loaded {
  var loaded = Loaded()
  for name, entry in build_of(modules) {
    if entry is :compiled(module) { loaded[name] = module.declaration }
  }

  loaded
}

pub fn saved_of(module: Str, values: List<(Text, Text)>) -> Saved {
  Map.of_pairs([(module, Map.of_pairs(values))])
}
