// An entry is one name and one value of a line, once its groups and lists are flattened.

import ./name_path { NamePath }
import ./personal { Personal }

// `name` is what's written, such as `Copies.0.to`. `path` is what's matched against the names that
// are declared personal.
internal data Entry { name: LogLine, path: NamePath, value: Value }

internal type Plain = text(Text) | number(Int) | excerpt(Text)
internal type Value = wrapped(Personal) | plain(Plain)

internal fn Plain.to_text(self) -> Text {
  match self {
    :text(text) | :excerpt(text) => text
    :number(number) => "{number}"
  }
}

// What a reader of the log would see, if the value were written as it is.
internal spec fn Plain.as_read(self) -> [u8] {
  match self {
    :text(text) | :excerpt(text) => text.bytes
    :number(number) => signed_decimal(number)
  }
}
