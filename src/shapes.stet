// The built-in drawings.

pub type Shape = ocarina | fingered | soprano | bottle | pipe | fourhole

const files = embed "../shapes/"

pub fn Shape.drawn(self) -> Text {
  (_, bytes) =
    files.first_where(((name, _)) => name == "{@name}.txt") else panic("each shape has a file")
  bytes.utf8_lossy()
}
