// One module, from its file to its entry in a build.
import codec
import sha256
import ./builds { Declaration, Entry, Module }
import ./sources { Header, Ties }

// What reading one module's file gave.
pub type Source = contents(List<u8>) | read_failed(reason: Text)

pub type Compiled = code(List<u8>) | failed(reason: Text)

// `is_parsed` says whether all of the declarations could be read, even if the module has failed for
// another reason. There's no `result` while it's waiting for the compiler.
pub data Unit { source: Source, header: Header, is_parsed: Bool, result: Compiled? }

// If there's a `mistake`, the header only has the ties that could be read.
data Parsed { header: Header, mistake: Text? }

// A module with a mistake that we can see for ourselves isn't sent to the compiler.
pub fn read(name: Text, files: Map<Text, Source>) -> Unit {
  claim files.get(name) == result.source and is_faithful(name, result)
  claim result.result is not some(:code(_))

  source = files[name]
  Parsed { header, mistake } = parse(name, source)
  var unit = Unit { source, header, is_parsed: mistake is none, result: none }
  if not sources.is_name(name) {
    // This may be a module that was renamed, so its sources have to be kept.
    unit.header = Header { ties: Ties { carries: unit.header.ties.carries } }
    unit.result = :failed("a module's name may only have letters, digits, _ and -")
  } else if mistake is some(reason) {
    unit.result = :failed(reason)
  } else if unit.header.ties.imports.first_where(target => not files.has(target)) is some(missing) {
    unit.result = :failed("it imports {missing}, which doesn't exist")
  }

  unit
}

fn parse(name: Text, source: Source) -> Parsed {
  match source {
    :read_failed(reason) => Parsed { header: Header {}, mistake: reason }
    :contents(bytes) => {
      header = sources.parse_header(name, bytes) catch e {
        return Parsed { header: Header { ties: e.ties }, mistake: e.reason }
      }

      Parsed { header, mistake: none }
    }
  }
}

pub fn Unit.entry(self) -> Entry {
  claim every name: Text {
    if is_faithful(name, self) {
      is_entry_of(result, name, self)
        and result.has_unreadable_declarations() == not can_parse(name, @source)
    }
  }

  Header { ties, fields, drops } = @header
  match @result {
    some(:code(code)) => {
      declaration = Declaration { version: version_of(code), imports: ties.imports, fields }
      :compiled(Module { declaration, code, carries: ties.carries, drops })
    }
    some(:failed(_)) =>
      :unready(ties, if @is_parsed { :failed_to_compile } else { :unreadable_declarations })
    none => :unready(ties, :compiling)
  }
}

fn version_of(code: [u8]) -> Text { codec.hex(sha256.sha256(code)) }

// The rest only serves the claims.

// Whether the unit's declarations are its file's, or it has failed because they can't be used.
pub spec fn is_faithful(name: Text, unit: Unit) -> Bool {
  unit.header.ties == ties_of(name, unit.source)
    and unit.is_parsed == can_parse(name, unit.source)
    and match declared(name, unit.source) {
      some(header) => identical(unit.header, header)
      none => unit.result is some(:failed(_))
    }
}

// Whether the entry has the compiler's verdict and code, and the declarations of the file.
pub spec fn is_entry_of(entry: Entry, name: Text, unit: Unit) -> Bool {
  match entry {
    :compiled(module) => unit.result is some(:code(code))
      and module.code == code
      and module.declaration.version == version_of(code)
      and declared(name, unit.source) is some(header)
      and module.declaration.imports == header.ties.imports
      and identical(module.declaration.fields, header.fields)
      and module.carries == header.ties.carries
      and module.drops == header.drops
    :unready(ties, :compiling) => unit.result is none and ties == ties_of(name, unit.source)
    :unready(ties, _) => unit.result is some(:failed(_)) and ties == ties_of(name, unit.source)
  }
}

// Whether a file's declarations can be read in full, which doesn't depend on its name being
// allowed.
pub spec fn can_parse(name: Text, source: Source) -> Bool { parse(name, source).mistake is none }

// What a file declares, or none if that or its name has a mistake.
spec fn declared(name: Text, source: Source) -> Header? {
  if sources.is_name(name) and can_parse(name, source) { parse(name, source).header } else { none }
}

// What a file imports and carries, even if its other declarations can't be read. One whose name
// isn't allowed imports nothing.
spec fn ties_of(name: Text, source: Source) -> Ties {
  ties = parse(name, source).header.ties
  if sources.is_name(name) { ties } else { Ties { carries: ties.carries } }
}
