// Where an entry or a mistake is.
import printf

pub data Place {
  file_name: Text? = none,  // none where the line's number is enough
  line_number: Int,
}

Place is Shown {
  fn text(self) -> Text {
    name = @file_name else return "line {@line_number}"
    "{printf.replace_control_chars(name)} line {@line_number}"
  }
}
