// Site codes, and the names of their files. A code comes from the export, so it's never trusted to
// be a file name until it has been made a `Code`. Nor is a register's name until it's a `Name`.
import system

const suffix = ".csv"
const max_name_bytes = 251  // Linux allows 255 bytes in a name, and the suffix takes four.

pub type Code = Text where is_safe(it)

// What a site's file is called, without the suffix. Every code is one.
pub type Name = Text where is_safe_name(it)

// A file that records are added to.
pub type Target = rejects | site(Name)

fn is_letter_or_digit(byte: u8) -> Bool { byte is 'a'..='z' | 'A'..='Z' | '0'..='9' }

pub fn is_safe(code: [u8]) -> Bool {
  // A safe code can't lead to another folder, hide its file, pass for an option or upset a shell.
  claim if result {
    every byte in code { byte != '/' and byte != '\\' and ' ' < byte < 127 }
  }

  claim if result { 1 <= code.size <= 251 and code[0] != '.' and code[0] != '-' }

  claim if result {
    every byte in code { byte.is_letter() or byte.is_digit() or "-_.".has(byte) }
  }

  // An ordinary code is never refused.
  claim if 1 <= code.size <= 251 and code.all(byte => byte.is_letter() or byte.is_digit()) {
    result
  }

  1 <= code.size <= max_name_bytes
    and is_letter_or_digit(code[0])
    and code.all(byte => is_letter_or_digit(byte) or byte is '-' | '_' | '.')
}

pub fn parse(bytes: [u8]) -> Code? { Code.of(try bytes.utf8()) }

pub fn is_safe_name(name: [u8]) -> Bool {
  // A safe name can't lead to another folder, be cut short, break a line or hide its file.
  claim if result {
    every byte in name { byte != '/' and byte >= ' ' and byte != 127 }
  }

  claim if result { name.size > 0 and not name.starts_with(".") }

  // Any site can keep its code.
  claim if is_safe(name) { result }

  not name.is_empty() and name[0] != '.' and name.all(byte => byte is not '/' | 0..=31 | 127)
}

pub fn is_too_long(name: [u8]) -> Bool { name.size > max_name_bytes }

// The file gets just these bytes for its name, even if they aren't UTF-8.
pub fn parse_name(bytes: [u8]) -> Name? { Name.of(system.decode_file_name(bytes)) }

pub fn file_name(name: Name) -> Text { "{name}{suffix}" }

// Returns true if the file is called by a code, or by one of these names.
pub fn is_file_name(file: Str, names: Set<Text>) -> Bool {
  // A rollback overlooks no site's file, and takes nothing else for one.
  claim every code: Code { result or file != code.bytes + ".csv".bytes }
  claim every name in names { result or file != name.bytes + ".csv".bytes }
  claim if result {
    file.strip_suffix(".csv") is some(name) and (is_safe(name) or names.has(name))
  }

  file.strip_suffix(suffix) is some(name) and (is_safe(name) or names.has(name))
}
