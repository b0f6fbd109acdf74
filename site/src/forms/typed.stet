// Numbers as she types them. A field that's tied to a plain Decimal takes a comma only if the
// browser's language has one, but a German transcript prints one whatever her browser is set to.
import decimal
import unicode
import ../rules/attempts { Grade, Tenths }
import ../rules/program { Credits, Factor, StatedCredits, Weight }

pub data TypedGrade { value: Grade }

pub TypedGrade is Shown {
  fn text(self) -> Text { "{@value}" }
}

pub TypedGrade is FromText {
  fn read(text: Str) -> TypedGrade? { TypedGrade { value: try Grade.of(try number<Tenths>(text)) } }
}

pub data TypedCredits { value: StatedCredits }

pub TypedCredits is Shown {
  fn text(self) -> Text { "{@value}" }
}

pub TypedCredits is FromText {
  fn read(text: Str) -> TypedCredits? {
    TypedCredits { value: try StatedCredits.of(try number<Credits>(text)) }
  }
}

pub data TypedWeight { value: Weight }

pub TypedWeight is Shown {
  fn text(self) -> Text { "{@value}" }
}

pub TypedWeight is FromText {
  fn read(text: Str) -> TypedWeight? {
    TypedWeight { value: try Weight.of(try number<Factor>(text)) }
  }
}

pub fn whole_number(typed: Str) -> Int? { respelled(typed).to_int() }

fn number<D: Decimal>(typed: Str) -> D? {
  D.units(try decimal.read_entered(respelled(typed), D.places))
}

// As in a plain field, her own script's digits and the Arabic decimal mark will do too.
fn respelled(typed: Str) -> Text {
  var plain = ""
  for char in typed.chars {
    if unicode.digit_value(char) is some(digit) {
      plain.add("{digit}")
    } else {
      plain.push_char(if char is ',' | '٫' { '.' } else { char })
    }
  }

  plain
}
