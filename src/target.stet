// What a path in the update leads to.
import ./usage { FileId }

pub data File { id: FileId, size: Int, link_count: Int = 1, is_symbolic_link: Bool = false }

// Where a new file would go: the nearest folder that exists, and the names below it.
pub data Place { folder: FileId, names: List<Text> }

pub type Target = existing(File) | missing(Place) | unusable(reason: Text)

// Two paths have the same Identity if they name one file, now or once it has been created.
pub type Identity = file(FileId) | place(Place)

pub fn Target.identity(self) -> Identity? {
  match self {
    :existing(file) => :file(file.id)
    :missing(place) => :place(place)
    :unusable(_) => none
  }
}
