// How the store's calls can fail, and what a user is told.

part of ringstore

pub type Unrecognized = label.Unrecognized
pub type Unrecoverable = recovery.Unrecoverable

pub type Problem =
  | bad_page_size(Size)
  | too_many_keys(Size)
  | too_few_blocks
  | no_such_key(Int)
  | repeated_key(Int)
  | value_too_large(Size)
  | too_many_writes(Size)
  | damaged_page(Int)
  | needs_recovery
  | retired

Problem is Shown {
  fn text(self) -> Text {
    match self {
      :bad_page_size(size) => "a page needs {page.header_size} to {max_page_size} bytes, not {size}"
      :too_many_keys(limit) => "this flash has room for at most {limit} keys, less any names"
      :too_few_blocks => "even a store with no keys needs two blocks"
      :no_such_key(key) => "the store has no key {key}"
      :repeated_key(key) => "key {key} is written twice in one transaction"
      :value_too_large(limit) => "a value can have at most {limit} bytes"
      :too_many_writes(limit) => {
        "a transaction can have at most {limit} writes, and names removed by a prefix count: "
          + "if it has one, use longer prefixes in several transactions"
      }
      :damaged_page(key) if slots.looks_like_slot(key) => "the name's page is damaged"
      :damaged_page(key) => "the page of key {key} is damaged"
      :needs_recovery => "a commit was interrupted, so the store has to be opened again"
      :retired => {
        "the flash has been opened or formatted again since, or the store belongs to another "
          + "flash, so use the newest store that was opened on this one"
      }
    }
  }
}

// Only the calls that take names fail with these.
pub type NameProblem =
  | bad_name_size(Size)
  | record_too_large(Size)
  | repeated_name(List<u8>)
  | full(Size)

NameProblem is Shown {
  fn text(self) -> Text {
    match self {
      :bad_name_size(size) => "a name needs 1 to {max_name_size} bytes, not {size}"
      :record_too_large(limit) => "a name and its value can have at most {limit} bytes together"
      :repeated_name(name) => "the name \"{name.utf8_lossy()}\" appears twice in one transaction"
      :full(room) => "the store is full: it was opened with room for {room} names"
    }
  }
}
